// The homes that the page shows: the made-up ones, or those of some files.
import time

import ./file/clashes { EarlierFile }
import ./file/contents { Refusal, read_rows }
import ./rules/homes { HomeLog, Installer }
import ./rules/rows { Gathered, Row, gather, rows_in }
import ./rules/stretches { Stretch }
import ./sample/fleet

// `names` has the files in the order that they came, and `stretches` has a list for each home.
pub data Opened {
  names: List<Text>,
  reading_count: Size,
  first_day: time.DayNumber,
  last_day: time.DayNumber,
  stretches: List<List<Stretch>>,
}

// A home's id is its position in `logs`.
pub data Fleet { installers: List<Installer>, logs: List<HomeLog>, file: Opened? = none }

pub fn Fleet.sample() -> Fleet {
  Fleet { installers: fleet.installers(), logs: fleet.judged_fleet() }
}

pub type Source = sample | file

pub fn Fleet.source(self) -> Source {
  if @file is none { :sample } else { :file }
}

pub type Outcome = accepted(Fleet) | refused(Refusal)

// It gives the fleet of this file alone, if that can be joined to the `earlier` files'.
pub fn read_file(name: Str, bytes: [u8], earlier: [Frozen<Fleet>] = []) -> Outcome {
  files = earlier.map(it => EarlierFile { name: it.names()[0], rows: it.rows() })
  rows = read_rows(bytes, earlier: files) catch refusal { return :refused(refusal) }
  :accepted(Fleet.of([name], rows))
}

// The homes are judged afresh, since a run can go on from one file into another.
pub fn join(files: [Frozen<Fleet>]) -> Frozen<Fleet> {
  if files is [only] { return only }
  Frozen.of(Fleet.of(files.flat_map(it => it.names()), files.flat_map(it => it.rows())))
}

fn Fleet.of(names: List<Text>, rows: [Row]) -> Fleet {
  days = rows.map(it => it.timed.day)
  (some(first_day), some(last_day)) =
    (days.min(), days.max()) else panic("a file with no readings is refused")
  Gathered { installers, logs, stretches } = take gather(rows)
  file = Opened { names, reading_count: rows.size, first_day, last_day, stretches }
  Fleet { installers, logs, file }
}

fn Fleet.names(self) -> List<Text> { @file?.names else [] }

fn Fleet.rows(self) -> List<Row> {
  if @file is some(file) { rows_in(@logs, file.stretches) } else { [] }
}

// What one home logged on one day.
pub fn Fleet.stretches_on(self, id: Size, day: time.DayNumber) -> List<Stretch> {
  if @file is some(file) { return file.stretches[id].filter(it => it.day == day) }
  fleet.stretches_at(id).filter(it => it.day == day)
}

// The sample's readings are made when they're needed, so it holds none.
pub fn Fleet.reading_count(self) -> Size { @file?.reading_count else 0 }

// A file has a new token each time that it's opened, so an address can never fit another.
pub data Kept { token: Text, fleet: Frozen<Fleet> }

// Forgets the oldest files until there are at most `room` readings, but never the one that's
// showing.
pub fn make_room(edit files: List<Kept>, showing: Text?, room: Int) {
  while files.sum(it => it.fleet.reading_count()) > room {
    oldest = files.find_where(it => it.token != showing) else return
    _ = files.remove(oldest)
  }
}

test "the oldest files are forgotten first, apart from the one that's showing" {
  file = Opened { names: ["a.csv"], reading_count: 5, first_day: 0, last_day: 0, stretches: [] }
  held = Frozen.of(Fleet { installers: [], logs: [], file })
  for (showing, room, left) in [("c", 15, "abc"), ("c", 14, "bc"), ("a", 10, "ac"), ("b", 5, "b")] {
    var files = ["a", "b", "c"].map(token => Kept { token, fleet: held })
    make_room(edit files, Text(showing), room)
    expect files.map(it => it.token).join("") == left
  }
}
