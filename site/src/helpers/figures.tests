// Works out what the page should show, with plain loops that share nothing with its totals.
import ../rules/homes { Home, Judged }
import ../rules/ledger { Part }
import ../sample/fleet

// The cycles of the chosen homes, from `low` up to `high` degrees outside.
pub fn cycles_where(is_chosen: fn(Home) -> Bool, low: Int = -99, high: Int = 99) -> List<Judged> {
  var found = List<Judged>()
  for log in fleet.judged_fleet() {
    if not is_chosen(log.home) { continue }
    found.append(log.cycles.filter(it => 10 * low <= it.cycle.outdoor < 10 * high))
  }

  found
}

pub fn watt_hours_of(cycles: [Judged], parts: [Part]) -> Int {
  cycles.sum(it => parts.sum(part => it.ledger.amount(part)))
}

pub fn kwh_of(cycles: [Judged], parts: [Part]) -> F64 { F64(watt_hours_of(cycles, parts)) / 1000.0 }

pub fn nearest(amount: Int, step: Int) -> Int { (amount + step / 2) / step * step }

pub fn metered_kwh(cycles: [Judged]) -> F64 {
  F64(cycles.sum(it => it.cycle.total.electricity)) / 1000.0
}

pub fn heat_kwh(cycles: [Judged]) -> F64 { F64(cycles.sum(it => it.cycle.total.heat)) / 1000.0 }

pub const setting_parts = [
  Part.overheated_water,
  :early_backup,
  :tank_boost,
  :needless_defrost,
  :short_runs,
]

pub const weather_parts = [Part.cold_backup, :frost_defrost]
