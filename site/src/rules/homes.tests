// Checks the whole analysis against a plain model, which goes a reading at a time in floating
// point, and has no cycles and no ledgers.
import ../sample/fleet
import ../sample/weather { days_logged }
import ./datasheet { rated_output }
import ./ledger { Part }

fn model_rating(reading: Reading, water: Int) -> F64 {
  curve = if reading.job == :hot_water { supplied.hot_water } else { supplied.rooms }
  F64(curve.at(reading.outdoor, water)) / 100.0
}

fn is_in_short_run(day: [Reading], at: Int) -> Bool {
  var before = at, after = at
  while day.get(before)?.job == :rooms { before -= 1 }
  while day.get(after)?.job == :rooms { after += 1 }
  0 < after - before - 1 < 4
    and day.get(before)?.job == :standby
    and day.get(after)?.job == :standby
}

fn model_parts(day: [Reading], at: Int, house: House) -> List<(Part, F64)> {
  reading = day[at]
  if reading.job == :standby { return [(:standby, F64(reading.pump.electricity))] }

  is_rooms = reading.job == :rooms
  rating = model_rating(reading, reading.water)
  fair_water = if is_rooms {
    min(reading.water, house.water_needed(reading.outdoor))
  } else {
    reading.water
  }

  heat = F64(reading.pump.heat + reading.backup)
  expected = heat / model_rating(reading, fair_water)
  room_to_spare = max(0, rated_output(reading.outdoor) - reading.pump.heat)
  spare = F64(min(reading.backup, room_to_spare))
  pump_part: Part = match reading.defrost {
    :iced_coil => :frost_defrost
    :clear_coil => :needless_defrost
    :off => if is_in_short_run(day, at) { :short_runs } else { :unexplained }
  }

  [
    (if is_rooms { :expected_rooms } else { :expected_tank }, expected),
    (:overheated_water, heat / rating - expected),
    (if is_rooms { :early_backup } else { :tank_boost }, spare - spare / rating),
    (:cold_backup, (F64(reading.backup) - spare) * (1.0 - 1.0 / rating)),
    (pump_part, F64(reading.pump.electricity) - F64(reading.pump.heat) / rating),
  ]
}

// The two can't agree exactly, since a cycle is judged at its mean temperatures.
test "every home's parts are within 1% of its bill of a plain model's" {
  for log in fleet.judged_fleet() {
    var modeled = Map<Part, F64>()
    for day in 0..days_logged {
      readings = fleet.readings_of(log.home.id, day)
      for at in 0..readings.size {
        for (part, amount) in model_parts(readings, at, log.home.house) {
          modeled.get_or_insert(part, 0.0) += amount
        }
      }
    }

    bill = F64(log.cycles.sum(it => it.cycle.total.electricity))
    for part in Part.all {
      judged = F64(log.cycles.sum(it => it.ledger.amount(part)))
      expect judged.is_near(modeled.get(part) else 0.0, 0.01 * bill)
    }
  }
}

test "no cycle of the fleet has a negative loss" {
  losses = Part.all.filter(part => part.group is :settings | :weather)
  for log in fleet.judged_fleet() {
    expect log.cycles.all(it => losses.all(part => it.ledger.amount(part) >= 0))
  }
}
