// Splits a backup heater's heat among its own setting, the defrost timer and the cold.
import ./datasheet { rated_output }
import ./readings { Reading, Tenths }

pub const real_cold_below: Tenths = 0

// One reading's backup heat or a whole cycle's, in watt-hours, by what answers for it.
pub data BackupHeat {
  uncalled_for: Int = 0,  // The heater's own setting does, since nothing called for this.
  catch_up: Int = 0,      // The timer does, since this made up for defrosting a clear coil.
  needed: Int = 0,        // The cold does.
}

pub fn BackupHeat.total(self) -> Int { @uncalled_for + @catch_up + @needed }

fn BackupHeat.add(edit self, other: BackupHeat) {
  @uncalled_for += other.uncalled_for
  @catch_up += other.catch_up
  @needed += other.needed
}

// `readings` are those of one cycle.
pub fn backup_of_cycle(readings: [Reading]) -> BackupHeat {
  claim is_split_of(readings, result)

  // With no ice, and no call for more than the compressor can make, the cold needed no heater.
  claim if readings.all(is_within_compressor) { result.needed == 0 }

  // Nor did it need any that ran in mild weather.
  claim result.needed <= backup_in_cold(readings)

  // And a timer that never defrosted a clear coil answers for none.
  claim if readings.all(it => it.defrost != :clear_coil) { result.catch_up == 0 }

  owed = owed_per_reading(readings)
  var sum = BackupHeat {}
  for reading in readings {
    if reading.backup > 0 { sum.add(split(reading, owed)) }
  }

  sum
}

// The same split a reading at a time, for a chart to draw.
pub fn backup_of_each(readings: [Reading]) -> List<BackupHeat> {
  claim result.size == readings.size
  claim every i, backup in result {
    backup.uncalled_for == uncalled_for(readings[i], owed_by_each(readings))
      and backup.catch_up == made_up(readings[i], owed_by_each(readings))
      and backup.uncalled_for + backup.catch_up + backup.needed == readings[i].backup
  }

  owed = owed_per_reading(readings)
  readings.map(it => split(it, owed))
}

fn split(reading: Reading, owed: Int) -> BackupHeat {
  require owed >= 0
  claim result.uncalled_for == uncalled_for(reading, owed)
  claim result.catch_up == made_up(reading, owed)

  // Each watt-hour is in just one of the three.
  claim result.uncalled_for >= 0 and result.catch_up >= 0 and result.needed >= 0
  claim result.uncalled_for + result.catch_up + result.needed == reading.backup

  // The timer never answers for heat that a working compressor had room to make.
  claim result.catch_up <= reading.backup - min(reading.backup, room_to_spare(reading))

  // In real cold, a heater beside a compressor that's at its rated output isn't set badly.
  claim if reading.outdoor < 0 and reading.pump.heat >= rated_output(reading.outdoor) {
    result.uncalled_for == 0
  }

  // The compressor could have made this much of it, if it wasn't defrosting or needn't have been.
  within_room = (rated_output(reading.outdoor) - reading.pump.heat).clamp(0, reading.backup)
  (avoidable, catch_up) = match reading.defrost {
    :off => (within_room, min(reading.backup - within_room, owed))
    :clear_coil => (0, within_room)
    :iced_coil => (0, 0)
  }

  // The rest is the cold's, but mild weather calls for no heater, however busy the compressor is.
  rest = reading.backup - avoidable - catch_up
  if is_real_cold(reading) {
    BackupHeat { uncalled_for: avoidable, catch_up, needed: rest }
  } else {
    BackupHeat { uncalled_for: avoidable + rest, catch_up }
  }
}

// An iced coil is taken at its sensor's word in any weather.
fn is_real_cold(reading: Reading) -> Bool {
  reading.outdoor < real_cold_below or reading.defrost == :iced_coil
}

// While a clear coil is defrosted, the house misses the heat that the compressor could have made,
// and loses some more. Each of the cycle's working readings has an equal share of that to make up.
fn owed_per_reading(readings: [Reading]) -> Int {
  claim result == owed_by_each(readings) and result >= 0

  missed = readings.sum(reading => {
    if reading.defrost == :clear_coil {
      max(0, rated_output(reading.outdoor) - reading.total().heat)
    } else {
      0
    }
  })

  missed / max(1, readings.count(reading => reading.defrost == :off))
}

// What follows states the rules for the claims. It calls none of the code above, so that one slip
// can't be in both.
pub spec fn is_split_of(readings: [Reading], backup: BackupHeat) -> Bool {
  backup.uncalled_for == readings.sum(it => uncalled_for(it, owed_by_each(readings)))
    and backup.catch_up == readings.sum(it => made_up(it, owed_by_each(readings)))
    and backup.uncalled_for + backup.catch_up + backup.needed == readings.sum(it => Int(it.backup))
}

spec fn uncalled_for(reading: Reading, owed: Int) -> Int {
  if reading.outdoor >= 0 and reading.defrost != :iced_coil {
    reading.backup - made_up(reading, owed)
  } else {
    min(reading.backup, room_to_spare(reading))
  }
}

spec fn room_to_spare(reading: Reading) -> Int {
  if reading.defrost == :off {
    max(0, rated_output(reading.outdoor) - reading.pump.heat)
  } else {
    0
  }
}

spec fn made_up(reading: Reading, owed: Int) -> Int {
  room = max(0, rated_output(reading.outdoor) - reading.pump.heat)
  match reading.defrost {
    :clear_coil => min(reading.backup, room)
    :off => min(max(0, reading.backup - room), owed)
    :iced_coil => 0
  }
}

spec fn owed_by_each(readings: [Reading]) -> Int {
  missed = readings.sum(it => if it.defrost == :clear_coil {
    max(0, rated_output(it.outdoor) - it.pump.heat - it.backup)
  } else {
    0
  })

  missed / max(1, readings.count(it => it.defrost == :off))
}

pub spec fn backup_in_cold(readings: [Reading]) -> Int {
  readings.sum(it => if it.outdoor < 0 or it.defrost == :iced_coil { Int(it.backup) } else { 0 })
}

pub spec fn is_within_compressor(reading: Reading) -> Bool {
  reading.defrost != :iced_coil
    and reading.pump.heat + reading.backup <= rated_output(reading.outdoor)
}
