// The facts about a home's cycles that back up each piece of advice.
import ./cycles { Cycle }
import ./energy { divide_rounded }
import ./houses { House }
import ./readings { Tenths }

// A run's water may be this much cooler than the house needs before it counts as too cool.
const cool_leeway: Tenths = 20

// The mean temperatures of the heating runs whose water was too hot.
pub type Overheating {
  pub readonly outdoor: Tenths,
  pub readonly water: Tenths,
  pub readonly water_needed: Tenths,
}
  // The water that's quoted is always hotter than the water that would do.
  claim @water > @water_needed

pub data Evidence {
  overheating: Overheating?,
  has_cool_run: Bool,
  heating_runs: Int,
  short_runs: Int,
  uncalled_for_backup: Int,
  tank_runs: Int,
  boosted_tank_runs: Int,
  defrost_electricity: Int,
  needless_defrost_electricity: Int,
}

pub fn Evidence.new(cycles: [Cycle], house: House) -> Evidence {
  claim result.overheating == overheating_in(cycles, house)
  claim result.has_cool_run
    == cycles.any(it => it.job == :rooms and house.water_needed(it.outdoor) - it.water > 20)

  rooms = cycles.filter(it => it.job == :rooms)
  tank = cycles.filter(it => it.job == :hot_water)
  needless = cycles.sum(it => it.needless_defrost.electricity)
  Evidence {
    overheating: overheating_in(cycles, house),
    has_cool_run: rooms.any(it => it.water < house.water_needed(it.outdoor) - cool_leeway),
    heating_runs: rooms.size,
    short_runs: rooms.count(it => it.is_short_run),
    uncalled_for_backup: cycles
      .filter(it => it.job != :hot_water)
      .sum(it => it.backup.uncalled_for),
    tank_runs: tank.size,
    boosted_tank_runs: tank.count(it => it.backup.uncalled_for > 0),
    defrost_electricity: needless + cycles.sum(it => it.frost_defrost.electricity),
    needless_defrost_electricity: needless,
  }
}

fn overheating_in(cycles: [Cycle], house: House) -> Overheating? {
  // It speaks of the heating runs that were too hot, whenever there are any, and of no others.
  spec hot = cycles.filter(it => it.job == :rooms and it.water > house.water_needed(it.outdoor))
  claim (result is none) == hot.is_empty()
  claim if result is some(means) {
    is_mean_over_time(means.outdoor, hot, it => it.outdoor)
      and is_mean_over_time(means.water, hot, it => it.water)
      and is_mean_over_time(means.water_needed, hot, it => house.water_needed(it.outdoor))
  }

  runs = cycles.filter(it => it.job == :rooms and it.water > house.water_needed(it.outdoor))
  if runs.is_empty() { return none }

  // Each run is at least a tenth too hot, and so they are on average.
  prove runs.sum(it => it.span.minutes() * it.water)
    >= runs.sum(it => it.span.minutes() * house.water_needed(it.outdoor))
      + runs.sum(it => it.span.minutes())
  Overheating {
    outdoor: mean_over_time(runs, it => it.outdoor),
    water: mean_over_time(runs, it => it.water),
    water_needed: mean_over_time(runs, it => house.water_needed(it.outdoor)),
  }
}

// To the nearest tenth. A half is rounded up, so means that are a tenth apart stay apart.
spec fn is_mean_over_time(mean: Tenths, cycles: [Cycle], temperature: fn(Cycle) -> Tenths) -> Bool {
  degree_minutes = cycles.sum(it => it.span.minutes() * temperature(it))
  minutes = cycles.sum(it => it.span.minutes())
  -minutes < 2 * (mean * minutes - degree_minutes) <= minutes
}

fn mean_over_time(cycles: [Cycle], temperature: fn(Cycle) -> Tenths) -> Tenths {
  claim if not cycles.is_empty() { is_mean_over_time(result, cycles, temperature) }

  minutes = cycles.sum(it => it.span.minutes())
  divide_rounded(cycles.sum(it => it.span.minutes() * temperature(it)), max(1, minutes))
}
