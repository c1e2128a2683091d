// A rough model of a heat pump and its house, which makes up a day of readings.
import random

import ../rules/datasheet { rated_output, supplied }
import ../rules/energy { Energy }
import ../rules/houses { House }
import ../rules/readings { Defrost, Job, Reading, Tenths, readings_per_day, readings_per_hour }
import ./weather { Weather }

// How the installer left a unit. The defaults are good settings.
pub data Settings {
  extra_water: Tenths = 0,
  backup_below: Tenths? = none,
  boosts_tank: Bool = false,
  defrost_every: Size? = none,  // This is a number of readings.
  start_gap: F64 = 2200.0,      // The compressor starts when the house is this many Wh short.
}

// `heat_loss` is in watts a degree, and `quality` is the unit's efficiency over the datasheet's.
pub data Site { house: House, heat_loss: F64, quality: F64, settings: Settings }

const balance_point = 16.0   // A house needs no heating when it's this warm outside.
const lowest_output = 230.0  // This and the next two are in Wh a reading.
const starting_output = 470.0
const heater_output = 250
const tank_starts = [76, 232]

type Pump {
  site: Site,
  weather: Weather,
  noise: random.Rng,
  job: Job = :standby,
  readings_run: Int = 0,
  since_defrost: Int = 0,
  shortfall: F64 = 0.0,
  frost: F64 = 0.0,
  water: Tenths = 300,
  tank_readings_left: Int = 0,
}

pub fn simulate_day(site: Site, weather: Weather, take noise: random.Rng) -> List<Reading> {
  var pump = Pump { site, weather, noise }
  pump.frost = pump.noise.float()
  pump.shortfall = site.settings.start_gap * pump.noise.float()
  lateness = pump.noise.below(24)

  var readings = List<Reading>()
  for i in 0..readings_per_day {
    if tank_starts.has(i - lateness) { pump.tank_readings_left = 7 + pump.noise.below(3) }
    readings.push(pump.step(weather.outdoor_at(i)))
  }

  readings
}

fn Pump.step(edit self, degrees: F64) -> Reading {
  outdoor = whole(degrees * 10.0)
  demand = @site.heat_loss * max(0.0, balance_point - degrees) / F64(readings_per_hour)
  @shortfall += demand
  @job = @next_job()
  @readings_run = if @job == :standby { 0 } else { @readings_run + 1 }

  reading = match @job {
    :standby => @rest(outdoor)
    :hot_water => @heat_tank(outdoor)
    :rooms => @defrost(outdoor) else @heat_rooms(outdoor, demand)
  }

  if @job == :rooms { @shortfall -= F64(reading.total().heat) }
  reading
}

fn Pump.next_job(self) -> Job {
  if @tank_readings_left > 0 { return :hot_water }
  is_finishing = @job == :rooms and (@shortfall > 0.0 or @readings_run < 2)
  if is_finishing or @shortfall > @site.settings.start_gap { :rooms } else { :standby }
}

fn Pump.rest(edit self, outdoor: Tenths) -> Reading {
  @water -= (@water - 240) / 10
  Reading { job: :standby, outdoor, water: @water, pump: Energy { electricity: 2 } }
}

// With the boost on, the heater takes over for the last three readings.
fn Pump.heat_tank(edit self, outdoor: Tenths) -> Reading {
  @tank_readings_left -= 1
  water = 540 - 17 * @tank_readings_left
  if @site.settings.boosts_tank and @tank_readings_left < 3 {
    return Reading { job: :hot_water, outdoor, water, pump: Energy {}, backup: 2 * heater_output }
  }

  pump = @compress(400.0, supplied.hot_water.at(outdoor, water))
  Reading { job: :hot_water, outdoor, water, pump }
}

fn Pump.heat_rooms(edit self, outdoor: Tenths, demand: F64) -> Reading {
  target = @site.house.water_needed(outdoor) + @site.settings.extra_water
  @water += (target - @water) * 3 / 4 + @noise.between(-3, 3)

  is_starting = @readings_run <= 3
  wanted =
    max(demand + @shortfall / 12.0, if is_starting { starting_output } else { lowest_output })
  is_helped = not is_starting and outdoor < (@site.settings.backup_below else Int.min_value())
  help = if is_helped { 0.3 * wanted } else { 0.0 }
  output = min(wanted - help, 1.03 * F64(rated_output(outdoor)))
  backup = if is_starting { 0 } else { whole(wanted - output).clamp(0, 3 * heater_output) }

  @frost += frost_rate(outdoor) * @weather.dampness * output / 400.0
  @since_defrost += 1
  pump = @compress(output, supplied.rooms.at(outdoor, @water))
  Reading { job: :rooms, outdoor, water: @water, pump, backup }
}

// A compressor that has just started gives less heat for its electricity.
fn Pump.compress(edit self, output: F64, rating: Int) -> Energy {
  warmth = match @readings_run {
    1 => 0.62
    2 => 0.92
    else => 1.0
  }

  efficiency = F64(rating) / 100.0 * @site.quality * (0.98 + 0.04 * @noise.float())
  Energy { heat: whole(output * warmth), electricity: whole(output / efficiency) }
}

fn Pump.defrost(edit self, outdoor: Tenths) -> Reading? {
  defrost = try @defrost_due(outdoor)
  if defrost == :iced_coil { @frost = 0.0 }
  @since_defrost = 0
  @water -= 60
  pump = Energy { heat: -@noise.between(130, 190), electricity: @noise.between(70, 100) }
  Reading { job: :rooms, outdoor, water: @water, pump, defrost }
}

fn Pump.defrost_due(self, outdoor: Tenths) -> Defrost? {
  if @readings_run <= 3 { return none }
  if @frost >= 1.0 { return :iced_coil }
  interval = try @site.settings.defrost_every
  if outdoor < 70 and @since_defrost >= interval { :clear_coil } else { none }
}

// Frost grows fastest just below freezing. Colder air is too dry to make much.
fn frost_rate(outdoor: Tenths) -> F64 {
  if outdoor > 60 { return 0.0 }
  0.015 + 0.06 * max(0.0, 1.0 - F64((outdoor + 10).abs()) / 70.0)
}

fn whole(number: F64) -> Int { number.round().to_int() else panic("the model stays finite") }
