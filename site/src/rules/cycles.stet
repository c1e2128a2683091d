// Divides an unbroken stretch of readings into operating cycles, and sums up each one.
import ./backup { BackupHeat, backup_in_cold, backup_of_cycle, is_split_of, is_within_compressor }
import ./energy { Energy, divide_rounded, is_nearest }
import ./readings { Defrost, Job, Reading, Tenths, heater_energy, minutes_per_reading }

pub const short_run_minutes = 20

// The readings from `start` up to `end`, which isn't included.
pub data Span { start: Size, end: Size } where start < end

pub fn Span.minutes(self) -> Int { (@end - @start) * minutes_per_reading }

// An unbroken stretch of one job. The pauses between runs are cycles too, whose job is standby, so
// that no metered electricity is left out.
pub data Cycle {
  job: Job,
  span: Span,
  outdoor: Tenths,
  water: Tenths,
  is_short_run: Bool = false,
  total: Energy,

  // These are parts of the total. The rest of it is the compressor's ordinary work.
  backup: BackupHeat = BackupHeat {},
  needless_defrost: Energy = Energy {},
  frost_defrost: Energy = Energy {},
}

pub fn Cycle.ordinary_work(self) -> Energy {
  extras = heater_energy(@backup.total()).plus(@needless_defrost).plus(@frost_defrost)
  Energy { heat: @total.heat - extras.heat, electricity: @total.electricity - extras.electricity }
}

pub fn Cycle.later_by(self, readings: Size) -> Cycle {
  claim result.span.start == @span.start + readings and result.span.end == @span.end + readings
  claim Cycle { ..result, span: @span } == self

  Cycle { ..self, span: Span { start: @span.start + readings, end: @span.end + readings } }
}

pub fn divide(readings: [Reading]) -> List<Cycle> {
  // Every watt-hour that was metered is in the cycles.
  claim result.sum(cycle => cycle.total.electricity) == readings.sum(it => it.used())
  claim result.sum(cycle => cycle.total.heat) == readings.sum(it => it.made())

  // The cycles follow each other from the first reading to the last, and end where the job changes.
  claim (result.last()?.span.end else 0) == readings.size
  claim (result.first()?.span.start else 0) == 0
  claim every i in 1..result.size {
    result[i - 1].span.end == result[i].span.start and result[i - 1].job != result[i].job
  }

  // So a reading of hot water is never in a cycle of room heating.
  claim every cycle in result { is_one_job(readings, cycle.span, cycle.job) }

  // All that a cycle says comes from its own readings.
  claim every cycle in result { is_summary_of(readings, cycle) }

  // The cold is never blamed for a heater at 0 °C or warmer, unless ice was being melted.
  claim every cycle in result {
    cycle.backup.needed <= backup_in_cold(readings[cycle.span.start..cycle.span.end])
  }

  var cycles = List<Cycle>(), start: Size = 0
  while start < readings.size {
    span = span_from(readings, start)
    cycles.push(summarize(readings, span))
    start = span.end
  }

  cycles
}

spec fn is_one_job(readings: [Reading], span: Span, job: Job) -> Bool {
  span.end <= readings.size and every i in span.start..span.end { readings[i].job == job }
}

spec fn is_summary_of(stretch: [Reading], cycle: Cycle) -> Bool {
  if cycle.span.end > stretch.size { return false }
  own = stretch[cycle.span.start..cycle.span.end]
  has_energy_of(own, cycle)
    and has_temperatures_of(own, cycle)
    and is_split_of(own, cycle.backup)
    and is_pump_energy_of(own.filter(it => it.defrost == :clear_coil), cycle.needless_defrost)
    and is_pump_energy_of(own.filter(it => it.defrost == :iced_coil), cycle.frost_defrost)
    and cycle.is_short_run == is_brief_and_between_rests(stretch, cycle)
}

spec fn has_energy_of(readings: [Reading], cycle: Cycle) -> Bool {
  cycle.total.heat == readings.sum(it => it.pump.heat + it.backup)
    and cycle.total.electricity == readings.sum(it => it.pump.electricity + it.backup)
}

spec fn has_temperatures_of(readings: [Reading], cycle: Cycle) -> Bool {
  is_nearest(cycle.outdoor, readings.sum(it => it.outdoor), readings.size)
    and is_mean_water(readings, cycle.water)
}

spec fn is_mean_water(readings: [Reading], water: Tenths) -> Bool {
  working = readings.filter(it => it.defrost == :off)
  counted = if working.is_empty() { readings } else { working }
  is_nearest(water, counted.sum(it => it.water), counted.size)
}

spec fn is_pump_energy_of(readings: [Reading], energy: Energy) -> Bool {
  energy.heat == readings.sum(it => it.pump.heat)
    and energy.electricity == readings.sum(it => it.pump.electricity)
}

// Room heating for under 20 minutes, with standby in the readings just before and just after it.
spec fn is_brief_and_between_rests(stretch: [Reading], cycle: Cycle) -> Bool {
  Span { start, end } = cycle.span
  cycle.job == :rooms
    and 5 * (end - start) < 20
    and 0 < start
    and end < stretch.size
    and stretch[start - 1].job == :standby
    and stretch[end].job == :standby
}

fn span_from(readings: [Reading], start: Size) -> Span {
  require start < readings.size
  claim result.start == start and is_one_job(readings, result, readings[start].job)
  claim result.end == readings.size or readings[result.end].job != readings[start].job

  var end = start + 1
  while end < readings.size and readings[end].job == readings[start].job { end += 1 }
  Span { start, end }
}

fn summarize(stretch: [Reading], span: Span) -> Cycle {
  require span.end <= stretch.size
  claim result.span == span and result.job == stretch[span.start].job

  // The totals are given in the form that `divide` adds up over a whole stretch.
  claim result.total.electricity == stretch[span.start..span.end].sum(it => it.used())
  claim result.total.heat == stretch[span.start..span.end].sum(it => it.made())

  // The first three are parts of the fourth, and are steps towards it. Without them, proving it
  // takes a long search.
  claim has_energy_of(stretch[span.start..span.end], result)
  claim has_temperatures_of(stretch[span.start..span.end], result)
  claim is_split_of(stretch[span.start..span.end], result.backup)
  claim is_summary_of(stretch, result)

  // With no ice, and no call for more than the compressor can make, the cold needed no heater.
  claim if stretch[span.start..span.end].all(is_within_compressor) { result.backup.needed == 0 }

  // Nor did it need any that ran in mild weather.
  claim result.backup.needed <= backup_in_cold(stretch[span.start..span.end])

  // And a timer that never defrosted a clear coil answers for none.
  claim if stretch[span.start..span.end].all(it => it.defrost != :clear_coil) {
    result.backup.catch_up == 0
  }

  readings = stretch[span.start..span.end]
  Cycle {
    job: stretch[span.start].job,
    span,
    outdoor: divide_rounded(readings.sum(reading => reading.outdoor), readings.size),
    water: working_water(readings),
    is_short_run: is_short_run(stretch, span),
    total: Energy { heat: readings.sum(heat_of), electricity: readings.sum(electricity_of) },
    backup: backup_of_cycle(readings),
    needless_defrost: spent_defrosting(readings, :clear_coil),
    frost_defrost: spent_defrosting(readings, :iced_coil),
  }
}

fn electricity_of(reading: Reading) -> Int { reading.total().electricity }

fn heat_of(reading: Reading) -> Int { reading.total().heat }

fn spent_defrosting(readings: [Reading], kind: Defrost) -> Energy {
  claim is_pump_energy_of(readings.filter(it => it.defrost == kind), result)

  var spent = Energy {}
  for reading in readings {
    if reading.defrost == kind { spent = spent.plus(reading.pump) }
  }

  spent
}

// The mean water temperature. A defrost chills the water, which would hide that it's set too hot,
// so those readings are left out unless there are no others.
fn working_water(readings: [Reading]) -> Tenths {
  require readings.size > 0
  claim is_mean_water(readings, result)

  working = readings.count(reading => reading.defrost == :off)
  if working == 0 {
    return divide_rounded(readings.sum(reading => reading.water), readings.size)
  }

  total = readings.sum(reading => if reading.defrost == :off { reading.water } else { 0 })
  divide_rounded(total, working)
}

// A run only counts as short if it started from rest and stopped by itself. One that was cut off by
// midnight, by a gap or by a call for hot water says nothing about the settings.
fn is_short_run(stretch: [Reading], span: Span) -> Bool {
  is_brief = stretch[span.start].job == :rooms and span.minutes() < short_run_minutes
  is_brief
    and stretch.get(span.start - 1)?.job == :standby
    and stretch.get(span.end)?.job == :standby
}
