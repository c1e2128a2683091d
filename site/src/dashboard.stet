// The page's state, and what follows from it. The state is kept in the address, so a link shares
// it and Back undoes it.
import page
import router
import worker

import ./file/contents { Refusal }
import ./fleets { Fleet }
import ./joining { installers_in, join, read_file }
import ./memory { Kept, fleets_of, keep, tokens_at }
import ./place { Place }
import ./rules/brush { Bands, Brush, toggle }
import ./rules/homes { Installer }
import ./rules/houses { House }
import ./rules/totals

var files = List<Kept>()

pub var chosen_name = ""
pub var refusal: Refusal? = none

live sample = Frozen.of(Fleet.sample())
live wanted_token = router.query("file")
live shown_tokens = tokens_at(@files, @wanted_token)

pub live file_token = @shown_tokens.last()
pub live is_file_gone = @file_token != @wanted_token

pub live fleet = if @shown_tokens.is_empty() {
  @sample
} else {
  join(fleets_of(@files, @shown_tokens))
}

live current = if @is_file_gone {
  Place {}
} else {
  Place.read(@fleet.installers, @fleet.logs.size, name => router.query(name))
}

// A drag only reaches the address when it ends, so one that's called off leaves no step for Back.
var dragged: Bands? = none

task drop_drag {
  restart on @file_token

  @dragged = none
}

pub live source = @fleet.source
pub live minutes_logged = @fleet.logs.map(it => it.minutes_logged())

pub live open_id = @current.home
pub live is_brushed = @current.brush != Brush {}

// These are apart so that changing one doesn't add up again what only depends on the other.
pub live weather = @dragged else @current.brush.weather
pub live choice = @current.brush.choice

pub live home_totals = totals.home_totals(@fleet.logs, @weather)
pub live ranking = totals.rank(@home_totals, @choice)
pub live ledger = totals.combine(@ranking)
pub live band_ledgers = totals.by_band(@fleet.logs, @choice)

pub live installer_ledgers =
  @fleet.installers.map(it => totals.of_installer(@home_totals, @choice, it))

pub live house_ledgers = House.all.map(it => totals.of_house(@home_totals, @choice, it))

pub action open_file(file: File, is_adding: Bool = false) {
  restart if running

  name = Files.name(file)
  added_to = if is_adding { @shown_tokens } else { [] }
  earlier = fleets_of(@files, added_to)
  (@chosen_name, @refusal) = (name, none)
  bytes = await Files.read_bytes(file) else {
    @refusal = Refusal { reason: "The browser couldn't read it." }
    return
  }

  outcome =
    await worker.run(() => read_file(name, bytes, earlier)) else read_file(name, bytes, earlier)
  if is_adding and added_to.last() != @file_token {
    @refusal = Refusal { reason: "The readings that it was being added to are no longer showing." }
    return
  }

  match take outcome {
    :refused(why) => @refusal = why
    :accepted(opened) => {
      token = page.uuid()
      (showing, kept_brush) = (@file_token, if is_adding { @current.brush } else { Brush {} })
      keep(edit @files, Kept { token, added_to, fleet: Frozen.of(opened) }, showing)
      installers = installers_in(fleets_of(@files, added_to + [token]))
      router.step(address_of(Place { token: token, brush: kept_brush.among(installers) }))
    }
  }
}

pub fn show_sample() {
  open_file.stop()
  @refusal = none
  router.step(address_of(Place {}))
}

pub fn dismiss_refusal() { @refusal = none }

pub fn preview_weather(bands: Bands?) { @dragged = bands }

// The whole of a slider's move is one step of the history.
pub fn brush_weather(bands: Bands) {
  @dragged = none
  if bands == @current.brush.weather { return }
  router.step(
    address_of(Place { token: @file_token, brush: Brush { weather: bands, choice: @choice } }),
    name: "weather",
  )
}

pub fn toggle_installer(installer: Installer) {
  var next = copy @current
  toggle(edit next.brush.choice.installers, installer)
  router.step(address_of(next))
}

pub fn toggle_house(house: House) {
  var next = copy @current
  toggle(edit next.brush.choice.houses, house)
  router.step(address_of(next))
}

pub fn clear_brush() { router.step(address_of(Place { token: @file_token })) }

pub fn open_home(id: Size) { router.step(address_of(Place { ..@current, home: id })) }

pub fn close_home() {
  router.return_to(address_of(Place { ..@current, home: none }))
}

fn address_of(next: Place) -> Href {
  Href.on_this_site("/{next.query()}") else panic("a query has only names and numbers")
}
