// The homes that the page shows: the made-up ones, or those of some files.
import time

import ./file/clashes { EarlierFile }
import ./file/contents { Refusal, read_rows }
import ./rules/homes { HomeLog, Installer }
import ./rules/rows {
  Gathered, Row, gather, holds_each_row, installers_of, order_changes_nothing, rows_in, times_held,
}
import ./rules/stretches { Stretch }
import ./sample/fleet

part lemmas/fleets

// `names` has the files in the order that they came, and `stretches` has a list for each home.
pub data Opened {
  names: List<Text>,
  reading_count: Size,
  first_day: time.DayNumber,
  last_day: time.DayNumber,
  stretches: List<List<Stretch>>,
}

// A home's id is its position in `logs`.
pub data Fleet { installers: List<Installer>, logs: List<HomeLog>, file: Opened? = none }

pub fn Fleet.sample() -> Fleet {
  Fleet { installers: fleet.installers(), logs: fleet.judged_fleet() }
}

pub type Source = sample | file

pub fn Fleet.source(self) -> Source {
  if @file is none { :sample } else { :file }
}

pub type Outcome = accepted(Fleet) | refused(Refusal)

// It gives the fleet of this file alone, if that can be joined to the `earlier` files'.
pub fn read_file(name: Str, bytes: [u8], earlier: [Frozen<Fleet>]) -> Outcome {
  files = earlier.map(it => EarlierFile { name: it.names()[0], rows: it.rows() })
  rows = read_rows(bytes, earlier: files) catch refusal { return :refused(refusal) }
  :accepted(Fleet.of([name], rows))
}

// The homes are judged afresh, since a run can go on from one file into another.
pub fn join(files: [Frozen<Fleet>]) -> Frozen<Fleet> {
  if files is [only] { return only }
  Frozen.of(Fleet.of(files.flat_map(it => it.names()), rows_of(files)))
}

fn rows_of(files: [Frozen<Fleet>]) -> List<Row> {
  claim every row: Row { result.count_of(row) == files.sum(it => it.count_of(row)) }

  var rows = List<Row>()
  for file in files { rows.append(file.rows()) }
  rows
}

// The installers that these files have once they're joined.
pub fn installers_in(files: [Frozen<Fleet>]) -> List<Installer> {
  installers_of(files.flat_map(file => file.installers.map(it => it.label)))
}

fn Fleet.of(names: List<Text>, rows: [Row]) -> Fleet {
  claim identical(result.logs, gather(rows).logs)
  claim every row: Row { result.count_of(row) == rows.count_of(row) } by {
    holds_each_row(rows, row)
  }

  days = rows.map(it => it.timed.day)
  (some(first_day), some(last_day)) =
    (days.min(), days.max()) else panic("a file with no readings is refused")
  Gathered { installers, logs, stretches } = take gather(rows)
  file = Opened { names, reading_count: rows.size, first_day, last_day, stretches }
  Fleet { installers, logs, file }
}

fn Fleet.names(self) -> List<Text> { @file?.names else [] }

fn Fleet.rows(self) -> List<Row> {
  if @file is some(file) { rows_in(@logs, file.stretches) } else { [] }
}

// How many times it has this very reading, at its time and for its home.
spec fn Fleet.count_of(self, row: Row) -> Int {
  if @file is some(file) { times_held(row, @logs, file.stretches) } else { 0 }
}

// What one home logged on one day.
pub fn Fleet.stretches_on(self, id: Size, day: time.DayNumber) -> List<Stretch> {
  if @file is some(file) { return file.stretches[id].filter(it => it.day == day) }
  fleet.stretches_at(id).filter(it => it.day == day)
}

// The sample's readings are made when they're needed, so it holds none.
pub fn Fleet.reading_count(self) -> Size { @file?.reading_count else 0 }

// A file has a new token each time that it's opened, so an address can never fit another.
// `fleet` has that file alone, and `added_to` has the tokens of all the files before it.
pub data Kept { token: Text, added_to: List<Text> = [], fleet: Frozen<Fleet> }

// The files that a token stands for, in the order that they came. There are none if it's forgotten.
pub fn tokens_at(files: [Kept], token: Text?) -> List<Text> {
  last = files.first_where(it => it.token == token) else return []
  last.added_to + [last.token]
}

// This takes each fleet straight out, since copying a whole Kept can take a second in a browser.
pub fn fleets_of(files: [Kept], tokens: [Text]) -> List<Frozen<Fleet>> {
  tokens.map(
    token => files.first_where(it => it.token == token)?.fleet
      else panic("a file is forgotten with those that were added to it")
  )
}

// Forgets the oldest files until there are at most `room` readings, but never one that's showing.
// Those that were added to a file go with it.
pub fn make_room(edit files: List<Kept>, showing: Text?, room: Int) {
  shown = tokens_at(files, showing)
  while files.sum(it => it.fleet.reading_count()) > room {
    oldest = files.first_where(it => not shown.has(it.token))?.token else return
    files.retain(it => it.token != oldest and not it.added_to.has(oldest))
  }
}

test "the oldest files are forgotten first, apart from the one that's showing" {
  file = Opened { names: ["a.csv"], reading_count: 5, first_day: 0, last_day: 0, stretches: [] }
  held = Frozen.of(Fleet { installers: [], logs: [], file })
  for (showing, room, left) in [("c", 15, "abc"), ("c", 14, "bc"), ("a", 10, "ac"), ("b", 5, "b")] {
    var files = ["a", "b", "c"].map(token => Kept { token, fleet: held })
    make_room(edit files, Text(showing), room)
    expect files.map(it => it.token).join("") == left
  }
}

test "files that are showing all stay, and a forgotten one takes those that were added to it" {
  file = Opened { names: ["a.csv"], reading_count: 5, first_day: 0, last_day: 0, stretches: [] }
  own = Frozen.of(Fleet { installers: [], logs: [], file })
  held = [
    Kept { token: "a", fleet: own },
    Kept { token: "b", added_to: ["a"], fleet: own },
    Kept { token: "c", added_to: ["a", "b"], fleet: own },
    Kept { token: "d", added_to: ["a"], fleet: own },
    Kept { token: "e", fleet: own },
  ]
  for (showing, room, left) in [
    ("c", 25, "abcde"), ("c", 15, "abc"), ("d", 20, "ade"), ("e", 20, "e"),
  ] {
    var files = held.list()
    make_room(edit files, Text(showing), room)
    expect files.map(it => it.token).join("") == left
  }
}
