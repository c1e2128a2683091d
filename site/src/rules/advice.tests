import ./energy { Energy }

fn advice_for(amounts: [(Part, Int)]) -> Setting? {
  var ledger = Ledger(Energy { heat: 2500, electricity: 1000 })
  for (part, amount) in amounts { ledger.explain(part, amount) }
  setting_to_check(ledger)
}

test "the costliest setting is chosen, however much more the weather cost" {
  expect advice_for([(:cold_backup, 400), (:short_runs, 50), (:early_backup, 40)]) == :start_gap
  expect advice_for([(:cold_backup, 400), (:frost_defrost, 100)]) is none
}

test "a setting has to cost 3% of the bill" {
  expect advice_for([(:tank_boost, 30)]) == :tank_boost
  expect advice_for([(:tank_boost, 29), (:short_runs, 29)]) is none
}

test "a tie goes to the setting that's listed first" {
  expect advice_for([(:short_runs, 80), (:overheated_water, 80)]) == :heating_curve
}

expect setting_to_check(Ledger()) is none
