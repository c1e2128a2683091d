import ./backup { BackupHeat }
import ./cycles { Span }
import ./energy { Energy }

test "the tank's hot water and its heater aren't held against the radiators" {
  long = Cycle {
    job: :rooms,
    span: Span { start: 0, end: 6 },
    outdoor: -200,
    water: 500,
    total: Energy {},
    backup: BackupHeat { uncalled_for: 70 },
    needless_defrost: Energy { electricity: 30 },
    frost_defrost: Energy { electricity: 10 },
  }

  brief = Cycle {
    ..long,
    span: Span { start: 0, end: 2 },
    outdoor: 150,
    water: 300,
    is_short_run: true,
  }

  tank = Cycle { job: :hot_water, span: long.span, outdoor: 0, water: 600, total: Energy {} }

  expect Evidence(
    [long, brief, tank, Cycle { ..tank, backup: BackupHeat { uncalled_for: 900 } }],
    :terraced,
  )
    == Evidence {
      overheating: Overheating { outdoor: -112, water: 450, water_needed: 405 },
      has_cool_run: false,
      heating_runs: 2,
      short_runs: 1,
      uncalled_for_backup: 140,
      tank_runs: 2,
      boosted_tank_runs: 1,
      defrost_electricity: 80,
      needless_defrost_electricity: 60,
    }
}

test "a heater that runs in a pause is evidence against its setting" {
  span = Span { start: 0, end: 1 }
  pause = Cycle {
    job: :standby,
    span,
    outdoor: 0,
    water: 300,
    total: Energy {},
    backup: BackupHeat { uncalled_for: 250 },
  }

  expect Evidence([pause], :terraced).uncalled_for_backup == 250
}
