import ./backup { BackupHeat }
import ./cycles { Span }

const span = Span { start: 0, end: 9 }

const steady = Cycle {
  job: :rooms,
  span,
  outdoor: 0,
  water: 300,
  total: Energy { heat: 4000, electricity: 1000 },
}

const melt = Energy { heat: -100, electricity: 50 }

fn judged(cycle: Cycle) -> Judged { Judged(0, cycle, :timber) }

test "a run with both backup heat and defrosts is counted once" {
  expect kind_of(steady) == :steady
  expect kind_of(Cycle { ..steady, needless_defrost: melt }) == :defrosting
  expect kind_of(Cycle { ..steady, frost_defrost: melt, backup: BackupHeat { needed: 1 } })
    == :backed_up
  expect kind_of(Cycle { ..steady, job: :hot_water, backup: BackupHeat { uncalled_for: 500 } })
    == :hot_water
}

test "each kind of backup heat is enough by itself, unless the run is short" {
  for cycle in [
    Cycle { ..steady, backup: BackupHeat { uncalled_for: 1 } },
    Cycle { ..steady, backup: BackupHeat { catch_up: 1 }, needless_defrost: melt },
    Cycle { ..steady, backup: BackupHeat { needed: 1 } },
  ] {
    expect kind_of(cycle) == :backed_up
    expect kind_of(Cycle { ..cycle, is_short_run: true }) == :short
  }
}

fn run_using(heat: Int, electricity: Int) -> Judged {
  judged(Cycle { ..steady, total: Energy { heat, electricity } })
}

test "a few scraps of runs aren't taken for typical" {
  scraps = [run_using(100, 100), run_using(120, 100), run_using(140, 100)]
  runs = [run_using(9000, 3000), run_using(2000, 1000), run_using(10_000, 4000)]
  expect typical(scraps[..] + runs)?.cycle.total.heat == 10_000
}

test "at most half of the electricity is on each side of the typical cycle" (
  uses: List<(u16, u8)>,
) {
  cycles = uses.map(((heat, electricity)) => run_using(heat, Int(electricity) + 1))
  middle = typical(cycles)?.cycle.total.efficiency() else return
  totals = cycles.map(it => it.cycle.total)
  worse = totals.filter(it => (it.efficiency() else 0) < middle).sum(it => it.electricity)
  better = totals.filter(it => (it.efficiency() else 0) > middle).sum(it => it.electricity)
  expect 2 * max(worse, better) <= totals.sum(it => it.electricity)
}

test "the most telling kind is where the fault shows, however little it ran" {
  total = Energy { heat: 100, electricity: 90 }
  cycles = [judged(steady), judged(Cycle { ..steady, is_short_run: true, total })]
  expect most_telling(cycles, :start_gap) == :short
  expect most_telling(cycles, none) == :steady
  expect most_telling([judged(Cycle { ..steady, job: :standby })], none) is none
}
