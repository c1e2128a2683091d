// The README's rules, worked out plainly. This has its own copy of every figure, and calls none of
// the analysis, so that one slip can't be in both.
import ./houses { House }
import ./ledger { Part }
import ./readings { Job, Reading }

const outdoor_points = [-250, -150, -50, 50, 150]
const water_points = [250, 350, 450, 550, 650]

// Each row is for one of the outdoor points, and each column for one of the water's.
const room_curve = [
  [235, 195, 165, 140, 115],
  [300, 250, 205, 170, 140],
  [400, 320, 260, 210, 170],
  [560, 440, 345, 270, 215],
  [760, 590, 455, 350, 270],
]

const tank_curve = [
  [210, 175, 150, 125, 105],
  [265, 220, 185, 155, 125],
  [345, 280, 230, 190, 155],
  [470, 380, 300, 240, 195],
  [620, 495, 390, 305, 240],
]

fn nearest(amount: Int, divisor: Int) -> Int {
  (F64(amount) / F64(divisor)).round_half_ceiling().to_int() else panic("it divides by zero")
}

fn read_line(points: [Int], values: [Int], at: Int) -> Int {
  if at <= points[0] { return values[0] }
  for i in 1..points.size {
    if at > points[i] { continue }
    between = values[i - 1] * (points[i] - at) + values[i] * (at - points[i - 1])
    return nearest(between, points[i] - points[i - 1])
  }

  values[values.size - 1]
}

// In hundredths.
pub fn rating(job: Job, outdoor: Int, water: Int) -> Int {
  curve = if job == :rooms { room_curve } else { tank_curve }
  read_line(outdoor_points, curve.map(row => read_line(water_points, row, water)), outdoor)
}

table water_at_minus_20(house: House) -> Int {
  :timber   => 530
  :brick    => 490
  :terraced => 450
  :modern   => 380
}

// The water that a reading or a cycle is expected to have had.
pub fn fair_water(job: Job, house: House, outdoor: Int, water: Int) -> Int {
  if job != :rooms { return water }
  if outdoor >= 150 { return min(water, 270) }
  min(water, (270 * (outdoor + 200) + water_at_minus_20(house) * (150 - outdoor)) / 350)
}

fn room_for(reading: Reading) -> Int {
  watts = 3600 + 13 * (min(max(reading.outdoor, -300), 100) + 300)
  max(0, watts / 12 - reading.pump.heat)
}

fn within_room(reading: Reading) -> Int {
  if reading.defrost != :off { return 0 }
  min(reading.backup, room_for(reading))
}

// A day has a place for each five minutes, which is empty where nothing was logged.
fn job_at(day: [Reading?], at: Int) -> Job? {
  reading = try day.get(at)
  reading?.job
}

// The part of one reading's backup heat that's down to the clear-coil defrosts in its cycle.
pub fn catch_up_backup(day: [Reading?], at: Int) -> Int {
  reading = day[at] else return 0
  if reading.backup == 0 or reading.defrost == :iced_coil { return 0 }
  if reading.defrost == :clear_coil { return min(reading.backup, room_for(reading)) }

  var next = at, missed = 0, working = 0
  while job_at(day, next - 1) == reading.job { next -= 1 }
  while job_at(day, next) == reading.job and day[next] is some(other) {
    if other.defrost == :off { working += 1 }
    if other.defrost == :clear_coil { missed += max(0, room_for(other) - other.backup) }
    next += 1
  }

  min(reading.backup - within_room(reading), missed / working)
}

// The part that's down to the heater's own setting.
pub fn uncalled_for_backup(day: [Reading?], at: Int) -> Int {
  reading = day[at] else return 0
  rest = reading.backup - within_room(reading) - catch_up_backup(day, at)
  within_room(reading) + if reading.outdoor < 0 or reading.defrost == :iced_coil { 0 } else { rest }
}

pub fn is_in_short_run(day: [Reading?], at: Int) -> Bool {
  var before = at, after = at
  while job_at(day, before) == :rooms { before -= 1 }
  while job_at(day, after) == :rooms { after += 1 }
  0 < after - before - 1 < 4 and job_at(day, before) == :standby and job_at(day, after) == :standby
}

// A cycle's place in its day, what's shown of it, and its parts that aren't zero.
pub data Account {
  start: Int,
  end: Int,
  outdoor: Int,
  water: Int,
  heat: Int,
  electricity: Int,
  parts: List<(Part, Int)>,
}

pub fn accounts(day: [Reading?], house: House) -> List<Account> {
  var found = List<Account>(), start = 0
  for i, reading in day {
    if job_at(day, i + 1) == reading?.job { continue }
    if reading is not none { found.push(account(day, start, i + 1, house)) }
    start = i + 1
  }

  found
}

fn account(day: [Reading?], start: Int, end: Int, house: House) -> Account {
  readings = day[start..end].filter_map(it => it)
  job = readings[0].job
  heat = readings.sum(it => it.pump.heat + it.backup)
  electricity = readings.sum(it => it.pump.electricity + it.backup)
  outdoor = nearest(readings.sum(it => it.outdoor), readings.size)
  is_all_defrost = readings.all(it => it.defrost != :off)
  waters = readings.filter(it => is_all_defrost or it.defrost == :off).map(it => it.water)
  water = nearest(waters.sum(), waters.size)

  var amounts = Map<Part, Int>()
  fair = rating(job, outdoor, fair_water(job, house, outdoor, water))
  ordinary = readings.filter(it => it.defrost == :off)
  match job {
    :standby => amounts[:standby] = ordinary.sum(it => it.pump.electricity)
    :rooms => amounts[:expected_rooms] = nearest(100 * heat, fair)
    :hot_water => amounts[:expected_tank] = nearest(100 * heat, fair)
  }

  made = ordinary.sum(it => it.pump.heat)
  if made > 0 {
    amounts[:overheated_water] =
      nearest(100 * made, rating(job, outdoor, water)) - nearest(100 * made, fair)
  }

  uncalled_for = List.filled_by(end - start, i => uncalled_for_backup(day, start + i)).sum()
  catch_up = List.filled_by(end - start, i => catch_up_backup(day, start + i)).sum()
  needed = readings.sum(it => Int(it.backup)) - uncalled_for - catch_up
  amounts[if job == :hot_water { :tank_boost } else { :early_backup }] =
    uncalled_for - nearest(100 * uncalled_for, fair)
  amounts[:cold_backup] = needed - nearest(100 * needed, fair)
  amounts[:needless_defrost] =
    defrost_cost(readings.filter(it => it.defrost == :clear_coil), catch_up, fair)
  amounts[:frost_defrost] = defrost_cost(readings.filter(it => it.defrost == :iced_coil), 0, fair)

  left = electricity - amounts.values().sum()
  amounts[if left > 0 and is_in_short_run(day, start) { :short_runs } else { :unexplained }] = left

  parts = Part.all.map(part => (part, amounts.get(part) else 0)).filter(it => it.1 != 0)
  Account { start, end, outdoor, water, heat, electricity, parts }
}

fn defrost_cost(readings: [Reading], heater: Int, fair: Int) -> Int {
  by_curve = nearest(100 * (readings.sum(it => it.pump.heat) + heater), fair)
  max(0, readings.sum(it => it.pump.electricity) + heater - by_curve)
}
