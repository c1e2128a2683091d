// The facts about a home's cycles that back up each piece of advice.
import ./cycles { Cycle }
import ./energy { divide_rounded }
import ./houses { House }
import ./readings { Tenths }

pub data Evidence {
  water: Tenths,
  water_needed: Tenths,
  heating_runs: Int,
  short_runs: Int,
  spare_backup: Int,
  tank_runs: Int,
  boosted_tank_runs: Int,
  defrost_electricity: Int,
  needless_defrost_electricity: Int,
}

pub fn Evidence.new(cycles: [Cycle], house: House) -> Evidence {
  // Wherever radiators were overheated, the water that's quoted is hotter than what would do.
  claim if cycles.any(it => it.job == :rooms and it.water > house.water_needed(it.outdoor)) {
    result.water > result.water_needed
  }

  rooms = cycles.filter(it => it.job == :rooms)
  tank = cycles.filter(it => it.job == :hot_water)
  needless = cycles.sum(it => it.needless_defrost.electricity)
  Evidence {
    water: mean_over_time(rooms, it => it.water),
    water_needed: mean_over_time(rooms, it => house.water_needed(it.outdoor)),
    heating_runs: rooms.size,
    short_runs: rooms.count(it => it.is_short_run),
    spare_backup: cycles.filter(it => it.job != :hot_water).sum(it => it.spare_backup),
    tank_runs: tank.size,
    boosted_tank_runs: tank.count(it => it.spare_backup > 0),
    defrost_electricity: needless + cycles.sum(it => it.frost_defrost.electricity),
    needless_defrost_electricity: needless,
  }
}

fn mean_over_time(cycles: [Cycle], temperature: fn(Cycle) -> Tenths) -> Tenths {
  minutes = cycles.sum(it => it.span.minutes())
  divide_rounded(cycles.sum(it => it.span.minutes() * temperature(it)), max(1, minutes))
}
