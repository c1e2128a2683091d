// Compares a cycle with the maker's curve, and names the differences.
import ./backup { BackupHeat }
import ./cycles { Cycle }
import ./datasheet {
  Curve, Datasheet, Rating, curve_needs, electricity_for, hotter_water_costs_more,
}
import ./energy { Energy }
import ./houses { House }
import ./ledger { Ledger, Part }
import ./readings { Tenths, heater_energy }

part lemmas/judge

pub fn judge(cycle: Cycle, house: House, sheet: Datasheet) -> Ledger {
  claim result.metered == cycle.total

  // Each job's expected use is its heat over its own curve's efficiency.
  claim result.amount(:expected_rooms)
    == if cycle.job != :rooms {
      0
    } else {
      water = min(cycle.water, house.water_needed(cycle.outdoor))
      electricity_for(cycle.total.heat, sheet.rooms.at(cycle.outdoor, water))
    }

  claim result.amount(:expected_tank)
    == if cycle.job != :hot_water {
      0
    } else {
      electricity_for(cycle.total.heat, sheet.hot_water.at(cycle.outdoor, cycle.water))
    }

  // Nobody is blamed for hot radiators unless they're hotter than the weather calls for.
  claim if cycle.job != :rooms or cycle.water <= house.water_needed(cycle.outdoor) {
    result.amount(:overheated_water) == 0
  }

  // Nor is a setting blamed for anything else that didn't happen.
  claim if cycle.backup.uncalled_for == 0 {
    result.amount(:early_backup) == 0 and result.amount(:tank_boost) == 0
  }

  claim if cycle.needless_defrost == Energy {} and cycle.backup.catch_up == 0 {
    result.amount(:needless_defrost) == 0
  }

  claim if cycle.job != :rooms or not cycle.is_short_run { result.amount(:short_runs) == 0 }

  // No loss ever shows as a saving, which would hide another.
  claim every part: Part { part.group is :other | :expected or result.amount(part) >= 0 }

  // Standby is only ever a pause's, and never has a heater or a defrost in it.
  claim result.amount(:standby)
    == if cycle.job == :standby { ordinary_electricity(cycle) } else { 0 }

  // Each cause has its cost, whatever the pump was doing at the time.
  spec ratings = ratings_of(cycle, house, sheet)
  claim has_true_costs(result, cycle, ratings)

  // The sum isn't made to come out by hiding something in what's unexplained, or in short runs.
  claim if cycle.job != :standby { has_true_shortfall(result, cycle, ratings) }

  // A short run is charged with all of its shortfall, and any gain on the curve stays unexplained.
  claim if cycle.job == :rooms and cycle.is_short_run {
    shortfall = result.amount(:short_runs) + result.amount(:unexplained)
    result.amount(:short_runs) == max(0, shortfall)
  }

  var ledger = Ledger(cycle.total)
  match cycle.job {
    :standby => judge_pause(edit ledger, cycle, sheet.hot_water)
    :rooms => judge_rooms(edit ledger, cycle, house, sheet.rooms)
    :hot_water => judge_hot_water(edit ledger, cycle, sheet.hot_water)
  }

  prove if cycle.job != :standby { has_true_shortfall(ledger, cycle, ratings) } by {
    shortfall_is_what_is_left(ledger, cycle, ratings)
  }

  ledger
}

// What a cycle's curve gives with water no hotter than is needed, and with the water that it had.
// They only differ where a compressor made heat for radiators.
data Ratings { fair: Rating, real: Rating }

spec fn ratings_of(cycle: Cycle, house: House, sheet: Datasheet) -> Ratings {
  if cycle.job != :rooms {
    own = sheet.hot_water.at(cycle.outdoor, cycle.water)
    return Ratings { fair: own, real: own }
  }

  water = min(cycle.water, house.water_needed(cycle.outdoor))
  fair = sheet.rooms.at(cycle.outdoor, water)
  real = sheet.rooms.at(cycle.outdoor, cycle.water)
  Ratings { fair, real: if ordinary_heat(cycle) > 0 { real } else { fair } }
}

spec fn ordinary_heat(cycle: Cycle) -> Int {
  backup = cycle.backup.uncalled_for + cycle.backup.catch_up + cycle.backup.needed
  cycle.total.heat - backup - cycle.needless_defrost.heat - cycle.frost_defrost.heat
}

spec fn ordinary_electricity(cycle: Cycle) -> Int {
  backup = cycle.backup.uncalled_for + cycle.backup.catch_up + cycle.backup.needed
  defrosts = cycle.needless_defrost.electricity + cycle.frost_defrost.electricity
  cycle.total.electricity - backup - defrosts
}

// Overheating costs what the compressor's ordinary work needs at the water's real temperature,
// beyond what it would with fair water. Backup heat and defrosts cost what they used, beyond what
// the curve needs for the same heat with fair water.
spec fn has_true_costs(ledger: Ledger, cycle: Cycle, ratings: Ratings) -> Bool {
  Ratings { fair, real } = ratings
  heat = ordinary_heat(cycle)
  (uncalled_for, needed, needless, frost) = extras_beyond_curve(cycle, fair)
  ledger.amount(:overheated_water) == curve_needs(heat, real) - curve_needs(heat, fair)
    and ledger.amount(:early_backup)
      == (if cycle.job != :hot_water { max(0, uncalled_for) } else { 0 })
    and ledger.amount(:tank_boost)
      == (if cycle.job == :hot_water { max(0, uncalled_for) } else { 0 })
    and ledger.amount(:cold_backup) == max(0, needed)
    and ledger.amount(:needless_defrost) == max(0, needless)
    and ledger.amount(:frost_defrost) == max(0, frost)
}

spec fn extras_beyond_curve(cycle: Cycle, fair: Rating) -> (Int, Int, Int, Int) {
  (
    cycle.backup.uncalled_for - curve_needs(cycle.backup.uncalled_for, fair),
    cycle.backup.needed - curve_needs(cycle.backup.needed, fair),
    cycle.needless_defrost.electricity
      + cycle.backup.catch_up
      - curve_needs(cycle.needless_defrost.heat + cycle.backup.catch_up, fair),
    cycle.frost_defrost.electricity - curve_needs(cycle.frost_defrost.heat, fair),
  )
}

// What's unexplained and what's charged to a short run come to how far the compressor's ordinary
// work was from its curve, less what any defrost beat it by. Rounding the other lines leaves that
// up to 2 Wh off.
spec fn has_true_shortfall(ledger: Ledger, cycle: Cycle, ratings: Ratings) -> Bool {
  (uncalled_for, needed, needless, frost) = extras_beyond_curve(cycle, ratings.fair)
  gains = max(0, -uncalled_for) + max(0, -needed) + max(0, -needless) + max(0, -frost)
  shortfall = ordinary_electricity(cycle) - curve_needs(ordinary_heat(cycle), ratings.real) - gains
  (ledger.amount(:unexplained) + ledger.amount(:short_runs) - shortfall).abs() <= 2
}

// Whatever the curve for room heating says, and whatever the radiators need, a hot water cycle is
// judged the same.
pub proof fn hot_water_ignores_rooms(
  cycle: Cycle,
  sheet: Datasheet,
  other: Curve,
  a: House,
  b: House,
) {
  require cycle.job == :hot_water
  claim judge(cycle, a, sheet) == judge(cycle, b, Datasheet { ..sheet, rooms: other })
}

// Once the water is hot enough, turning it up further can't change what's put down to the weather.
pub proof fn weather_ignores_overheating(
  cycle: Cycle,
  hotter: Tenths,
  house: House,
  sheet: Datasheet,
) {
  require cycle.job == :rooms and house.water_needed(cycle.outdoor) <= cycle.water <= hotter
  claim if judge(cycle, house, sheet) returns before
      and judge(Cycle { ..cycle, water: hotter }, house, sheet) returns after {
    after.amount(:cold_backup) == before.amount(:cold_backup)
      and after.amount(:frost_defrost) == before.amount(:frost_defrost)
  }
}

// Nor can the heater that real cold calls for, or real frost, change what's put down to
// overheating.
pub proof fn overheating_ignores_weather(
  mild: Cycle,
  harsh: Cycle,
  house: House,
  sheet: Datasheet,
) {
  require harsh == Cycle {
    ..mild,
    total: harsh.total,
    backup: BackupHeat { ..mild.backup, needed: harsh.backup.needed },
    frost_defrost: harsh.frost_defrost,
  }

  require harsh.total.heat - harsh.backup.needed - harsh.frost_defrost.heat
    == mild.total.heat - mild.backup.needed - mild.frost_defrost.heat
  claim if judge(mild, house, sheet) returns before and judge(harsh, house, sheet) returns after {
    after.amount(:overheated_water) == before.amount(:overheated_water)
  }
}

// The water temperature at which a cycle of room heating is expected to have run.
fn fair_water(cycle: Cycle, house: House) -> Tenths {
  min(cycle.water, house.water_needed(cycle.outdoor))
}

fn judge_rooms(edit ledger: Ledger, cycle: Cycle, house: House, curve: Curve) {
  fair = curve.at(cycle.outdoor, fair_water(cycle, house))
  ledger.explain(:expected_rooms, electricity_for(cycle.total.heat, fair))
  judge_extras(edit ledger, cycle, fair, :early_backup)

  // Only the heat that the compressor made costs more for hotter water. A heater's doesn't.
  made = max(0, cycle.ordinary_work().heat)
  real = curve.at(cycle.outdoor, cycle.water)
  proof hotter_water_costs_more(curve, cycle.outdoor, fair_water(cycle, house), cycle.water, made)
  ledger.explain(:overheated_water, electricity_for(made, real) - electricity_for(made, fair))

  // What's left is how far the compressor itself fell short. In a short run, that's because it
  // never warmed up.
  if cycle.is_short_run {
    ledger.explain(:short_runs, max(0, ledger.amount(:unexplained)))
  }
}

fn judge_hot_water(edit ledger: Ledger, cycle: Cycle, curve: Curve) {
  rating = curve.at(cycle.outdoor, cycle.water)
  ledger.explain(:expected_tank, electricity_for(cycle.total.heat, rating))
  judge_extras(edit ledger, cycle, rating, :tank_boost)
}

// Nothing calls for heat in a pause, so none is expected, and what the curve would need for a
// heater's heat stays unexplained. That heat may have gone to the tank, so it isn't priced by the
// curve for rooms.
fn judge_pause(edit ledger: Ledger, cycle: Cycle, curve: Curve) {
  ledger.explain(:standby, cycle.ordinary_work().electricity)
  judge_extras(edit ledger, cycle, curve.at(cycle.outdoor, cycle.water), :early_backup)
}

// These are priced at the rating that expected use has, so they cost the same however far the
// radiators are overheated.
fn judge_extras(edit ledger: Ledger, cycle: Cycle, rating: Rating, heater_setting: Part) {
  ledger.explain(heater_setting, beyond_curve(heater_energy(cycle.backup.uncalled_for), rating))
  ledger.explain(:cold_backup, beyond_curve(heater_energy(cycle.backup.needed), rating))
  needless = cycle.needless_defrost.plus(heater_energy(cycle.backup.catch_up))
  ledger.explain(:needless_defrost, beyond_curve(needless, rating))
  ledger.explain(:frost_defrost, beyond_curve(cycle.frost_defrost, rating))
}

// The electricity that was used, less what the curve needs for the same heat. A defrost's heat is
// negative, so this includes the cost of making that heat again. Beating the curve is no credit to
// a defrost, and stays unexplained.
fn beyond_curve(energy: Energy, rating: Rating) -> Int {
  max(0, energy.electricity - electricity_for(energy.heat, rating))
}
