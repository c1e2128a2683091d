// Checks the whole analysis, from readings to ledgers, against the plain model.
import ../sample/fleet
import ../sample/weather { date_of, days_logged }
import ./energy { Energy }
import ./ledger { Part }
import ./model { Account }
import ./readings { Defrost, Job, Reading }
import ./stretches { Slot, Timed, stretches_of }

pub fn account_of(judged: Judged) -> Account {
  Account {
    start: judged.cycle.span.start,
    end: judged.cycle.span.end,
    outdoor: judged.cycle.outdoor,
    water: judged.cycle.water,
    heat: judged.ledger.metered.heat,
    electricity: judged.ledger.metered.electricity,
    parts: Part.all.map(part => (part, judged.ledger.amount(part))).filter(it => it.1 != 0),
  }
}

fn without_gaps(day: [Reading]) -> List<Reading?> { day.map(it => some(it)) }

fn judge_day(day: [Reading], house: House) -> List<Judged> {
  judge_stretch(Stretch { day: 0, start: 0, readings: day }, house)
}

test "every cycle of the fleet has the model's figures, to the watt-hour" {
  days = List.filled_by(days_logged, day => date_of(day).day_number())
  for log in fleet.judged_fleet() {
    expect log.cycles.all(it => days.has(it.day))
    for day in 0..days_logged {
      expect log.cycles.filter(it => it.day == days[day]).map(account_of)
        == model.accounts(without_gaps(fleet.readings_of(log.home.id, day)), log.home.house)
    }
  }
}

// The fleet's pumps never defrost during hot water, run a heater on standby or leave the curves'
// grid. These do, and the temperatures reach past every limit in the datasheet.
type Outdoor = Int where -400 <= it <= 300
type Water = Int where 100 <= it <= 800

data Sample {
  outdoor: Outdoor,
  water: Water,
  heat: i16,
  electricity: u8,
  backup: u8,
  defrost: Defrost,
}

// Each stretch has one job, so that cycles of several readings are common.
fn day_of(stretches: [(Job, List<Sample>)]) -> List<Reading> {
  stretches.flat_map(((job, samples)) => samples.map(it => Reading {
    job,
    outdoor: it.outdoor,
    water: it.water,
    pump: Energy { heat: it.heat, electricity: it.electricity },
    backup: it.backup,
    defrost: it.defrost,
  }))
}

test "any day has the model's figures, to the watt-hour" (
  stretches: List<(Job, List<Sample>)>,
  house: House,
) {
  day = day_of(stretches)
  expect judge_day(day, house).map(account_of) == model.accounts(without_gaps(day), house)
}

test "each day of up to seven readings has the model's figures, whatever the order of its jobs" {
  pump = Energy { heat: 300, electricity: 150 }
  for size in 0..=7 {
    for order in 0..3.pow(size) {
      day = List.filled_by(size, i => Reading {
        job: Job.all[order / 3.pow(i) % 3],
        outdoor: 0,
        water: 400,
        pump,
      })

      expect judge_day(day, :brick).map(account_of) == model.accounts(without_gaps(day), :brick)
    }
  }
}

fn judge_with_gaps(day: [Reading?], house: House) -> List<Account> {
  var log = List<Timed>()
  for slot, logged in day {
    if logged is some(reading) { log.push(Timed { day: 0, slot, reading }) }
  }

  home = Home { ..fleet.home_of(0), house }
  HomeLog(home, stretches_of(log)).cycles.map(account_of)
}

test "any day with gaps has the model's figures" (
  stretches: List<(Job, List<Sample>)>,
  gaps: List<Slot>,
  house: House,
) {
  var day = without_gaps(day_of(stretches))
  day.truncate(288)
  if day.is_empty() { return }
  for gap in gaps { day[gap % day.size] = none }
  expect judge_with_gaps(day, house) == model.accounts(day, house)
}

test "each day of six places has the model's figures, whatever the order of its jobs and gaps" {
  pump = Energy { heat: 300, electricity: 150 }
  for order in 0..4.pow(6) {
    day = List.filled_by(6, i => {
      Job.all.get(order / 4.pow(i) % 4).map(job => Reading { job, outdoor: 0, water: 400, pump })
    })

    expect judge_with_gaps(day, :brick) == model.accounts(day, :brick)
  }
}

// Judges one reading at its own temperatures, in floating point, with no cycles and no ledgers.
fn model_parts(day: [Reading?], at: Int, house: House) -> List<(Part, F64)> {
  reading = day[at] else return []
  if reading.job == :standby { return [(:standby, F64(reading.pump.electricity))] }

  is_rooms = reading.job == :rooms
  rating = F64(model.rating(reading.job, reading.outdoor, reading.water)) / 100.0
  fair_water = model.fair_water(reading.job, house, reading.outdoor, reading.water)
  fair = F64(model.rating(reading.job, reading.outdoor, fair_water)) / 100.0
  heat = F64(reading.pump.heat + reading.backup)
  made = if reading.defrost == :off { F64(reading.pump.heat) } else { 0.0 }
  overheating = made / rating - made / fair
  uncalled_for = F64(model.uncalled_for_backup(day, at))
  catch_up = F64(model.catch_up_backup(day, at))
  pump_part: Part = match reading.defrost {
    :iced_coil => :frost_defrost
    :clear_coil => :needless_defrost
    :off => if model.is_in_short_run(day, at) { :short_runs } else { :unexplained }
  }

  [
    (if is_rooms { :expected_rooms } else { :expected_tank }, heat / fair),
    (:overheated_water, overheating),
    (if is_rooms { :early_backup } else { :tank_boost }, uncalled_for - uncalled_for / fair),
    (:needless_defrost, catch_up - catch_up / fair),
    (:cold_backup, (F64(reading.backup) - uncalled_for - catch_up) * (1.0 - 1.0 / fair)),
    (pump_part, F64(reading.pump.electricity) - F64(reading.pump.heat) / fair - overheating),
  ]
}

// How far a part may be from a reading at a time, as a share of itself. Overheating and what's
// unexplained are small differences of large sums, so they're only held to a share of the bill.
table leeway(part: Part) -> F64? {
  :standby                          => 0.0
  :early_backup or :short_runs      => 0.01
  :expected_rooms or :expected_tank => 0.02
  :tank_boost or :needless_defrost or :cold_backup or :frost_defrost => 0.08
  :overheated_water or :unexplained => none
}

// This shows what's lost by judging a cycle at its mean temperatures, so the two can't agree
// exactly.
test "judging a reading at a time would give every home much the same parts" {
  for log in fleet.judged_fleet() {
    var modeled = Map<Part, F64>()
    for day in 0..days_logged {
      readings = without_gaps(fleet.readings_of(log.home.id, day))
      for at in 0..readings.size {
        for (part, amount) in model_parts(readings, at, log.home.house) {
          modeled.get_or_insert(part, 0.0) += amount
        }
      }
    }

    bill = F64(log.cycles.sum(it => it.cycle.total.electricity))
    for part in Part.all {
      judged = F64(log.cycles.sum(it => it.ledger.amount(part)))
      by_reading = modeled.get(part) else 0.0
      expect judged.is_near(by_reading, 0.01 * bill)

      // Some parts are only a few watt-hours, and each cycle's are rounded to whole ones.
      if leeway(part) is some(share) { expect judged.is_near(by_reading, share * by_reading + 5.0) }
    }
  }
}

test "no cycle of the fleet has a negative loss" {
  losses = Part.all.filter(part => part.group is :settings | :weather)
  for log in fleet.judged_fleet() {
    expect log.cycles.all(it => losses.all(part => it.ledger.amount(part) >= 0))
  }
}

// The curve gives 5.60 here, so it would need 27 Wh for the 150 that the house got.
test "a heater that runs while a clear coil is defrosted is the timer's fault" {
  pump = Energy { heat: -100, electricity: 80 }
  reading = Reading {
    job: :rooms,
    outdoor: 50,
    water: 250,
    pump,
    backup: 250,
    defrost: :clear_coil,
  }

  expect judge_day([reading], :brick).map(it => account_of(it).parts)
    == [[(:needless_defrost, 330 - 27), (:expected_rooms, 27)]]
}
