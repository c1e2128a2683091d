// A ledger in rounded kilowatt-hours, as it's shown.
import ./advice { setting_to_check }
import ./energy { is_nearest }
import ./ledger { Group, Ledger, Part, part_count }
import ./precision { Precision }

part lemmas/statement

// Its figures count steps of its precision, so 2.57 kWh is 257 hundredths. Those that a reader sees
// add up exactly too.
pub type Statement {
  pub readonly precision: Precision,
  pub readonly metered: Int,
  amounts: [Int; part_count],
}
  claim @amounts.sum() == @metered

// Rounding each line by itself could leave the sum a few off. So this rounds the running total, and
// gives each line the difference between two of those. `Part` has each group's lines together, and
// the excess's first, so their sums are such differences too.
pub fn Statement.new(ledger: Ledger) -> Statement {
  claim result.precision == Precision.for_breakdown(ledger.metered.electricity)
  claim is_nearest(result.metered, ledger.metered.electricity, result.precision.step)
  claim every part: Part {
    is_within_a_step(result.amount(part), ledger.amount(part), result.precision)
  }

  // The sum's terms and the excess are added up from those lines, and are no further off.
  claim every group: Group {
    is_within_a_step(result.subtotal(group), ledger.subtotal(group), result.precision)
  }

  claim is_within_a_step(result.excess(), ledger.excess(), result.precision)

  // No setting is ever advised beside a cost that shows as zero.
  claim if setting_to_check(ledger) is some(setting) { result.amount(setting.part) > 0 }

  precision = Precision.for_breakdown(ledger.metered.electricity)
  var amounts = [0; part_count], running = 0
  for i in 0..part_count {
    invariant every end in 0..=i { is_rounded_up_to(end, amounts, ledger, precision) }

    before = precision.round(running)
    running += ledger.amounts[i]
    amounts[i] = precision.round(running) - before
  }

  statement = Statement { precision, metered: precision.round(ledger.metered.electricity), amounts }
  proof groups_are_within_a_step(statement, ledger)
  statement
}

spec fn is_within_a_step(shown: Int, watt_hours: Int, precision: Precision) -> Bool {
  (shown * precision.step - watt_hours).abs() < precision.step
}

pub fn Statement.amount(self, part: Part) -> Int { @amounts[Int(part)] }

pub fn Statement.subtotal(self, group: Group) -> Int {
  Part.all.sum(part => if part.group == group { @amount(part) } else { 0 })
}

pub fn Statement.excess(self) -> Int {
  claim if @subtotal(:expected) returns expected { result + expected == @metered }

  @subtotal(:settings) + @subtotal(:weather) + @subtotal(:other)
}
