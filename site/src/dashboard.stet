// The page's state, and what follows from it.
import ./rules/brush { Brush }
import ./rules/totals
import ./sample/fleet

pub live logs = fleet.judged_fleet()

var current = Brush {}

// These are apart so that changing one doesn't add up again what only depends on the other.
pub live weather = @current.weather
pub live choice = @current.choice

pub live home_totals = totals.home_totals(@logs, @weather)
pub live ranking = totals.rank(@home_totals, @choice)
pub live ledger = totals.combine(@ranking)
