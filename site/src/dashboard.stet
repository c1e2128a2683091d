// The page's state, and what follows from it.
import ./rules/brush { Bands, Brush, toggle }
import ./rules/homes { Installer }
import ./rules/houses { House }
import ./rules/totals
import ./sample/fleet

pub live logs = fleet.judged_fleet()

var current = Brush {}
pub var open_id: Size? = none

// These are apart so that changing one doesn't add up again what only depends on the other.
pub live weather = @current.weather
pub live choice = @current.choice

pub live home_totals = totals.home_totals(@logs, @weather)
pub live ranking = totals.rank(@home_totals, @choice)
pub live ledger = totals.combine(@ranking)
pub live band_ledgers = totals.by_band(@logs, @choice)
pub live installer_ledgers = Installer.all.map(it => totals.of_installer(@home_totals, @choice, it))
pub live house_ledgers = House.all.map(it => totals.of_house(@home_totals, @choice, it))
pub live is_brushed = @current != Brush {}

pub fn brush_weather(bands: Bands) { @current.weather = bands }

pub fn toggle_installer(installer: Installer) { toggle(edit @current.choice.installers, installer) }

pub fn toggle_house(house: House) { toggle(edit @current.choice.houses, house) }

pub fn clear_brush() { @current = Brush {} }

pub fn open_home(id: Size) { @open_id = id }

pub fn close_home() { @open_id = none }
