// The page's state, and what follows from it. The state is kept in the address, so a link shares
// it and Back undoes it.
import router

import ./place { Place }
import ./rules/brush { Bands, Brush, toggle }
import ./rules/homes { Installer }
import ./rules/houses { House }
import ./rules/totals
import ./sample/fleet

pub live logs = fleet.judged_fleet()
pub live installers = fleet.installers()

live current = Place.read(@installers, @logs.size, name => router.query(name))

// A drag only reaches the address when it ends, so one that's called off leaves no step for Back.
var dragged: Bands? = none

pub live open_id = @current.home
pub live is_brushed = @current.brush != Brush {}

// These are apart so that changing one doesn't add up again what only depends on the other.
pub live weather = @dragged else @current.brush.weather
pub live choice = @current.brush.choice

pub live home_totals = totals.home_totals(@logs, @weather)
pub live ranking = totals.rank(@home_totals, @choice)
pub live ledger = totals.combine(@ranking)
pub live band_ledgers = totals.by_band(@logs, @choice)
pub live installer_ledgers = @installers.map(it => totals.of_installer(@home_totals, @choice, it))
pub live house_ledgers = House.all.map(it => totals.of_house(@home_totals, @choice, it))

pub fn preview_weather(bands: Bands?) { @dragged = bands }

// The whole of a slider's move is one step of the history.
pub fn brush_weather(bands: Bands) {
  @dragged = none
  if bands == @current.brush.weather { return }
  router.step(
    address_of(Place { brush: Brush { weather: bands, choice: @choice } }),
    name: "weather",
  )
}

pub fn toggle_installer(installer: Installer) {
  var next = copy @current
  toggle(edit next.brush.choice.installers, installer)
  router.step(address_of(next))
}

pub fn toggle_house(house: House) {
  var next = copy @current
  toggle(edit next.brush.choice.houses, house)
  router.step(address_of(next))
}

pub fn clear_brush() { router.step(address_of(Place {})) }

pub fn open_home(id: Size) { router.step(address_of(Place { ..@current, home: id })) }

pub fn close_home() {
  router.return_to(address_of(Place { ..@current, home: none }))
}

fn address_of(next: Place) -> Href {
  Href.on_this_site("/{next.query()}") else panic("a query has only names and numbers")
}
