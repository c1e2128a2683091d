import ./energy { Energy }

test "lines that would each round down still add up, at any number of decimals" {
  for precision in [Precision.whole, :tenths, :hundredths] {
    line = 1004 * precision.step / 10
    var ledger = Ledger(Energy { electricity: 3 * line })
    for part in [Part.overheated_water, :cold_backup, :expected_rooms] {
      ledger.explain(part, line)
    }

    statement = Statement(ledger)
    expect statement.precision == precision
    expect Group.all.map(group => statement.subtotal(group)) == [100, 101, 0, 100]
    expect statement.excess() == 201 and statement.metered == 301
  }
}

test "the loss to settings and the excess are each the nearest figure" (
  amounts: [i16; part_count],
) {
  var ledger = Ledger(Energy { electricity: amounts.sum(it => Int(it)) })
  for i, part in Part.all { ledger.explain(part, amounts[i]) }

  statement = Statement(ledger)
  expect statement.subtotal(:settings) == statement.precision.round(ledger.subtotal(:settings))
  expect statement.excess() == statement.precision.round(ledger.excess())
}
