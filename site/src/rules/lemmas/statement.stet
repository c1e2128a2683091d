part of statement

// The running total of the first `end` lines is the true one, rounded.
spec fn is_rounded_up_to(end: Int, amounts: [Int], ledger: Ledger, precision: Precision) -> Bool {
  error = amounts[..end].sum() * precision.step - ledger.amounts[..end].sum()
  -precision.step < 2 * error <= precision.step
}

// Where a group's lines end, which relies on `Part` having them in the order of the groups.
spec fn end_of(group: Group) -> Int { Part.all.count(part => Int(part.group) <= Int(group)) }

// A group's lines are next to each other, so it's the difference between two running totals.
proof fn groups_are_within_a_step(statement: Statement, ledger: Ledger) {
  require every group: Group {
    is_rounded_up_to(end_of(group), statement.amounts, ledger, statement.precision)
  }

  claim every group: Group {
    is_within_a_step(statement.subtotal(group), ledger.subtotal(group), statement.precision)
  }
}
