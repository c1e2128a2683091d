import ./cycles { Span }
import ./datasheet { supplied }
import ./judge { judge }

const span = Span { start: 0, end: 9 }

const steady = Cycle {
  job: :rooms,
  span,
  outdoor: 0,
  water: 300,
  total: Energy { heat: 4000, electricity: 1000 },
}

const melt = Energy { heat: -100, electricity: 50 }

fn judged(cycle: Cycle) -> Judged {
  Judged { day: 0, cycle, ledger: judge(cycle, :timber, supplied) }
}

test "a run with both backup heat and defrosts is counted once" {
  expect kind_of(steady) == :steady
  expect kind_of(Cycle { ..steady, needless_defrost: melt }) == :defrosting
  expect kind_of(Cycle { ..steady, frost_defrost: melt, needed_backup: 1 }) == :backed_up
  expect kind_of(Cycle { ..steady, job: :hot_water, spare_backup: 500 }) == :hot_water
}

test "the typical cycle has the middle efficiency, and not the middle size" {
  totals = [(900, 100), (600, 300), (9000, 3000), (100, 100), (2000, 500)]
  cycles = totals.map(((heat, electricity)) => judged(Cycle {
    ..steady,
    total: Energy { heat, electricity },
  }))

  expect typical(cycles)?.cycle.total.heat == 9000
}

test "the most telling kind is where the fault shows, however little it ran" {
  total = Energy { heat: 100, electricity: 90 }
  cycles = [judged(steady), judged(Cycle { ..steady, is_short_run: true, total })]
  expect most_telling(cycles, :start_gap) == :short
  expect most_telling(cycles, none) == :steady
  expect most_telling([judged(Cycle { ..steady, job: :standby })], none) is none
}
