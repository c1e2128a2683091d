// What a heat pump logs.
import ./energy { Energy }

pub const minutes_per_reading = 5
pub const readings_per_hour = 12
pub const readings_per_day = 288

// A temperature in tenths of a degree Celsius.
pub type Tenths = Int

pub type Job = standby | rooms | hot_water

// A sensor on the outdoor coil says whether there was any ice to melt.
pub type Defrost = off | iced_coil | clear_coil

// Five minutes at one home. The backup heater has a meter of its own, so `pump` leaves it out.
pub data Reading {
  job: Job,
  outdoor: Tenths,
  water: Tenths,
  pump: Energy,
  backup: Size = 0,
  defrost: Defrost = :off,
}

// All that the home used and got. A backup heater turns each watt-hour into one of heat.
pub fn Reading.total(self) -> Energy {
  claim result.electricity == @pump.electricity + @backup
  claim result.heat == @pump.heat + @backup

  @pump.plus(heater_energy(@backup))
}

// The same for claims, where a sum of them can't overflow.
pub spec fn Reading.used(self) -> Int { @pump.electricity + @backup }

pub spec fn Reading.made(self) -> Int { @pump.heat + @backup }

pub fn heater_energy(watt_hours: Int) -> Energy {
  Energy { heat: watt_hours, electricity: watt_hours }
}

test "the backup heater counts as both heat and electricity" {
  pump = Energy { heat: 300, electricity: 100 }
  reading = Reading { job: :rooms, outdoor: 0, water: 400, pump, backup: 100 }
  expect reading.total().efficiency() == 200
}
