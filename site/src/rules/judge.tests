import ./cycles { Span }
import ./datasheet { supplied }

// At -5 °C a low-energy house needs 33.2 °C water. The room curve gives 3.34 there, and 2.60 at 45
// °C.
const hot_run = Cycle {
  job: :rooms,
  span: Span { start: 0, end: 24 },
  outdoor: -50,
  water: 450,
  total: Energy { heat: 13_000, electricity: 7000 },
  backup: BackupHeat { uncalled_for: 1300, needed: 650 },
  needless_defrost: Energy { heat: -520, electricity: 220 },
  frost_defrost: Energy { heat: -260, electricity: 110 },
}

fn named_amounts(cycle: Cycle, house: House) -> List<(Part, Int)> {
  ledger = judge(cycle, house, supplied)
  Part.all.map(part => (part, ledger.amount(part))).filter(((_, amount)) => amount != 0)
}

// The compressor's ordinary work was 11,830 Wh of heat.
test "a run of room heating is split as it is by hand" {
  expect named_amounts(hot_run, :modern) == [
    (:overheated_water, 4550 - 3542),
    (:early_backup, 1300 - 389),
    (:needless_defrost, 220 + 156),
    (:cold_backup, 650 - 195),
    (:frost_defrost, 110 + 78),
    (:unexplained, 170),
    (:expected_rooms, 3892),
  ]
}

test "a run of hot water is held to the hot water curve, which gives 2.30" {
  expect named_amounts(Cycle { ..hot_run, job: :hot_water }, :modern) == [
    (:tank_boost, 1300 - 565),
    (:needless_defrost, 220 + 226),
    (:cold_backup, 650 - 283),
    (:frost_defrost, 110 + 113),
    (:unexplained, -423),
    (:expected_tank, 5652),
  ]
}

test "a short run is charged with its shortfall, and gets no credit for beating the curve" {
  total = Energy { heat: 640, electricity: 260 }
  span = Span { start: 5, end: 7 }
  brief = Cycle { job: :rooms, span, outdoor: -50, water: 350, is_short_run: true, total }
  expect named_amounts(brief, :timber) == [(:short_runs, 60), (:expected_rooms, 200)]

  lucky = Cycle { ..brief, total: Energy { heat: 640, electricity: 190 } }
  expect named_amounts(lucky, :timber) == [(:unexplained, -10), (:expected_rooms, 200)]

  ordinary = Cycle { ..brief, is_short_run: false }
  expect named_amounts(ordinary, :timber) == [(:unexplained, 60), (:expected_rooms, 200)]
}

test "a pause with no heater or defrost is all standby" {
  total = Energy { electricity: 48 }
  pause = Cycle { job: :standby, span: hot_run.span, outdoor: -50, water: 450, total }
  expect named_amounts(pause, :brick) == [(:standby, 48)]
}

// The heater uses the same whatever the water is, so a lower curve would save nothing here.
test "a heater that runs in real cold isn't charged to the heating curve" {
  total = Energy { heat: 2600, electricity: 2600 }
  heater_only = Cycle {
    job: :rooms,
    span: hot_run.span,
    outdoor: -50,
    water: 450,
    total,
    backup: BackupHeat { needed: 2600 },
  }

  expect named_amounts(heater_only, :modern) == [(:cold_backup, 2600 - 778), (:expected_rooms, 778)]
}

// The compressor made 260 Wh, for 100 Wh where 78 would have done. Then a defrost took 520 back.
test "hot radiators are still a loss in a run whose defrost took more heat than it made" {
  scrap = Cycle {
    job: :rooms,
    span: Span { start: 0, end: 2 },
    outdoor: -50,
    water: 450,
    total: Energy { heat: -260, electricity: 200 },
    frost_defrost: Energy { heat: -520, electricity: 100 },
  }

  expect named_amounts(scrap, :modern)
    == [(:overheated_water, 100 - 78), (:frost_defrost, 100 + 156), (:expected_rooms, -78)]
}

// A defrost that's over in a minute leaves most of its reading for heating. The curve gives 3.20.
test "a reading with a defrost in it that beats the curve gives no credit to the setting" {
  total = Energy { heat: 320, electricity: 90 }
  span = Span { start: 0, end: 1 }
  brief = Cycle { job: :rooms, span, outdoor: -50, water: 350, total, needless_defrost: total }
  expect named_amounts(brief, :timber) == [(:unexplained, -10), (:expected_rooms, 100)]
}

// The hot water curve gives 2.80 here, and would need 89 Wh for the heater's 250.
test "a heater that runs in a pause is charged to the heater" {
  total = Energy { heat: 250, electricity: 252 }
  span = Span { start: 0, end: 1 }
  pause = Cycle {
    job: :standby,
    span,
    outdoor: -50,
    water: 350,
    total,
    backup: BackupHeat { uncalled_for: 250 },
  }

  expect named_amounts(pause, :timber)
    == [(:early_backup, 250 - 89), (:standby, 2), (:unexplained, 89)]
}
