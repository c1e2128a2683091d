// The page's state, and what follows from it. The state is kept in the address, so a link shares
// it and Back undoes it.
import page
import router
import worker

import ./file/contents { Refusal }
import ./fleets { Fleet }
import ./joining { Outcome, installers_in, join, read_file }
import ./memory { Kept, fleets_of, keep, tokens_at }
import ./place { Place }
import ./rules/brush { Bands, Brush, toggle }
import ./rules/homes { Installer }
import ./rules/houses { House }
import ./rules/totals

var files = List<Kept>()

pub var chosen_name = ""
pub var refusal: Refusal? = none

live sample = Frozen.of(Fleet.sample())
live wanted_token = router.query("file")
live shown_tokens = tokens_at(@files, @wanted_token)

pub live file_token = @shown_tokens.last()
pub live is_file_gone = @file_token != @wanted_token

pub live fleet = if @shown_tokens.is_empty() {
  @sample
} else {
  join(fleets_of(@files, @shown_tokens))
}

live current = if @is_file_gone {
  Place {}
} else {
  Place.read(@fleet.installers, @fleet.logs.size, name => router.query(name))
}

// A drag only reaches the address when it ends, so one that's called off leaves no step for Back.
var dragged: Bands? = none

task drop_drag {
  restart on @file_token

  @dragged = none
}

pub live source = @fleet.source
pub live minutes_logged = @fleet.logs.map(it => it.minutes_logged())

pub live open_id = @current.home
pub live is_brushed = @current.brush != Brush {}

// These are apart so that changing one doesn't add up again what only depends on the other.
pub live weather = @dragged else @current.brush.weather
pub live choice = @current.brush.choice

pub live home_totals = totals.home_totals(@fleet.logs, @weather)
pub live ranking = totals.rank(@home_totals, @choice)
pub live ledger = totals.combine(@ranking)
pub live band_ledgers = totals.by_band(@fleet.logs, @choice)

pub live installer_ledgers =
  @fleet.installers.map(it => totals.of_installer(@home_totals, @choice, it))

pub live house_ledgers = House.all.map(it => totals.of_house(@home_totals, @choice, it))

pub type Purpose = open | add

// Opening and adding are one action, so that choosing a file calls off any that is being read.
pub action load_file(file: File, purpose: Purpose) {
  restart if running

  (@chosen_name, @refusal) = (Files.name(file), none)
  {
    match purpose {
      :open => await open_alone(file)
      :add => await add_to_shown(file)
    }
  } catch why {
    @refusal = why
  }
}

fn open_alone(file: File) {
  outcome = await read_after(file, [])
  token = remember(outcome.accepted_fleet(), [])
  router.step(address_of(Place { token }))
}

fn add_to_shown(file: File) {
  added_to = @shown_tokens
  outcome = await read_after(file, added_to)
  if added_to.last() != @file_token {
    fail Refusal { reason: "The readings that it was being added to are no longer showing." }
  }

  kept_brush = @current.brush
  token = remember(outcome.accepted_fleet(), added_to)
  installers = installers_in(fleets_of(@files, added_to + [token]))
  router.step(address_of(Place { token, brush: kept_brush.among(installers) }))
}

// The file has to fit in with those that have these tokens.
fn read_after(file: File, tokens: [Text]) -> Outcome {
  (name, earlier) = (Files.name(file), fleets_of(@files, tokens))
  bytes = await Files.read_bytes(file) else fail Refusal { reason: "The browser couldn't read it." }
  await worker.run(() => read_file(name, bytes, earlier)) else read_file(name, bytes, earlier)
}

// Returns the file's new token.
fn remember(take own: Fleet, added_to: [Text]) -> Text {
  (token, showing) = (page.uuid(), @file_token)
  keep(edit @files, Kept { token, added_to, fleet: Frozen.of(own) }, showing)
  token
}

pub fn show_sample() {
  load_file.stop()
  @refusal = none
  router.step(address_of(Place {}))
}

pub fn dismiss_refusal() { @refusal = none }

pub fn preview_weather(bands: Bands?) { @dragged = bands }

// The whole of a slider's move is one step of the history.
pub fn brush_weather(bands: Bands) {
  @dragged = none
  if bands == @current.brush.weather { return }
  router.step(
    address_of(Place { token: @file_token, brush: Brush { weather: bands, choice: @choice } }),
    name: "weather",
  )
}

pub fn toggle_installer(installer: Installer) {
  var next = copy @current
  toggle(edit next.brush.choice.installers, installer)
  router.step(address_of(next))
}

pub fn toggle_house(house: House) {
  var next = copy @current
  toggle(edit next.brush.choice.houses, house)
  router.step(address_of(next))
}

pub fn clear_brush() { router.step(address_of(Place { token: @file_token })) }

pub fn open_home(id: Size) { router.step(address_of(Place { ..@current, home: id })) }

pub fn close_home() {
  router.return_to(address_of(Place { ..@current, home: none }))
}

fn address_of(next: Place) -> Href {
  Href.on_this_site("/{next.query()}") else panic("a query has only names and numbers")
}
