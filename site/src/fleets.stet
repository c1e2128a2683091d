// The homes that the page shows: the made-up ones, or those of some files.
import time

import ./rules/homes { HomeLog, Installer }
import ./rules/rows { Gathered, Row, gather, holds_each_row, rows_in, times_held }
import ./rules/stretches { Stretch }
import ./sample/fleet

// Whose readings these are. All that differs between the sample and someone's own goes by this.
pub type Source = sample | files(Opened)

// `names` has the files in the order that they came, and the rest is for all of them together.
pub data Opened {
  names: List<Text>,
  reading_count: Size,
  first_day: time.DayNumber,
  last_day: time.DayNumber,
}

// A home's id is its position in `logs`, and in `stretches`. The sample's readings are made when
// they're needed, so it holds no stretches.
pub data Fleet {
  source: Source,
  installers: List<Installer>,
  logs: List<HomeLog>,
  stretches: List<List<Stretch>> = [],
}

pub fn Fleet.sample() -> Fleet {
  Fleet { source: :sample, installers: fleet.installers(), logs: fleet.judged_fleet() }
}

pub fn Fleet.of(names: List<Text>, rows: [Row]) -> Fleet {
  claim identical(result.logs, gather(rows).logs)
  claim every row: Row { result.count_of(row) == rows.count_of(row) } by {
    holds_each_row(rows, row)
  }

  days = rows.map(it => it.timed.day)
  (some(first_day), some(last_day)) =
    (days.min(), days.max()) else panic("a file with no readings is refused")
  Gathered { installers, logs, stretches } = take gather(rows)
  opened = Opened { names, reading_count: rows.size, first_day, last_day }
  Fleet { source: :files(opened), installers, logs, stretches }
}

pub fn Fleet.names(self) -> List<Text> {
  if @source is :files(opened) { opened.names } else { [] }
}

// How many readings it holds in memory.
pub fn Fleet.reading_count(self) -> Size {
  if @source is :files(opened) { opened.reading_count } else { 0 }
}

pub fn Fleet.rows(self) -> List<Row> {
  if @source is :files(_) { rows_in(@logs, @stretches) } else { [] }
}

// How many times it has this very reading, at its time and for its home.
pub spec fn Fleet.count_of(self, row: Row) -> Int {
  if @source is :files(_) { times_held(row, @logs, @stretches) } else { 0 }
}

// What one home logged on one day.
pub fn Fleet.stretches_on(self, id: Size, day: time.DayNumber) -> List<Stretch> {
  if @source is :files(_) { return @stretches[id].filter(it => it.day == day) }
  fleet.stretches_at(id).filter(it => it.day == day)
}
