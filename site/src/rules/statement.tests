import ./energy { Energy }

test "lines that would each round down still add up" {
  var ledger = Ledger(Energy { electricity: 4200 })
  for part in [Part.overheated_water, :cold_backup, :expected_rooms] { ledger.explain(part, 1400) }

  statement = Statement(ledger)
  expect Group.all.map(group => statement.subtotal(group)) == [1, 2, 0, 1]
  expect statement.excess() == 3 and statement.metered == 4
}

test "the loss to settings and the excess are each the nearest kWh" (amounts: [i16; part_count]) {
  var ledger = Ledger(Energy { electricity: amounts.sum(it => Int(it)) })
  for i, part in Part.all { ledger.explain(part, amounts[i]) }

  expect Statement(ledger).subtotal(:settings) == kilowatt_hours(ledger.subtotal(:settings))
  expect Statement(ledger).excess() == kilowatt_hours(ledger.excess())
}
