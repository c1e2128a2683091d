import ../sample/fleet
import ./energy { Energy }

test "a breakdown goes by its metered use before rounding" {
  metered = [100_000, 99_999, 10_000, 9999, 1000, 999, 0]
  expect metered.map(it => Precision.for_breakdown(it).decimals) == [0, 1, 1, 2, 2, 3, 3]
}

fn losing(watt_hours: Int) -> Ledger {
  var ledger = Ledger(Energy { electricity: 90_000 })
  ledger.explain(:short_runs, watt_hours)
  ledger.explain(:cold_backup, 50_000)
  ledger
}

fn decimals_for(losses: [Int]) -> Int {
  home = fleet.home_of(0)
  Precision.for_ranking(losses.map(it => HomeTotal {
    home,
    ledger: losing(it),
    outdoor: 0,
  })).decimals
}

test "a ranking goes by its largest loss to settings, before rounding" {
  largest = [10_000, 9999, 1000, 999, 100, 99, 0]
  expect largest.map(it => decimals_for([0, it, 0])) == [0, 1, 1, 2, 2, 3, 3]
  expect decimals_for([]) == 3
}

test "a loss is a trace from one watt-hour up to half a step" {
  expect [0, 1, 49, 50].map(it => loss_to_settings(losing(it), :tenths))
    == [Loss.nothing, :trace, :trace, :steps(1)]
  expect loss_to_settings(losing(1), :thousandths) == :steps(1)
}
