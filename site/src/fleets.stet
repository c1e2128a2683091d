// The homes that the page shows: the made-up ones, or those of some files.
import time

import ./rules/homes { HomeLog, Installer }
import ./rules/rows { Gathered, Row, gather, holds_each_row, rows_in, times_held }
import ./rules/stretches { Stretch }
import ./sample/fleet

// `names` has the files in the order that they came, and `stretches` has a list for each home.
pub data Opened {
  names: List<Text>,
  reading_count: Size,
  first_day: time.DayNumber,
  last_day: time.DayNumber,
  stretches: List<List<Stretch>>,
}

// A home's id is its position in `logs`.
pub data Fleet { installers: List<Installer>, logs: List<HomeLog>, file: Opened? = none }

pub fn Fleet.sample() -> Fleet {
  Fleet { installers: fleet.installers(), logs: fleet.judged_fleet() }
}

pub type Source = sample | file

pub fn Fleet.source(self) -> Source {
  if @file is none { :sample } else { :file }
}

pub fn Fleet.of(names: List<Text>, rows: [Row]) -> Fleet {
  claim identical(result.logs, gather(rows).logs)
  claim every row: Row { result.count_of(row) == rows.count_of(row) } by {
    holds_each_row(rows, row)
  }

  days = rows.map(it => it.timed.day)
  (some(first_day), some(last_day)) =
    (days.min(), days.max()) else panic("a file with no readings is refused")
  Gathered { installers, logs, stretches } = take gather(rows)
  file = Opened { names, reading_count: rows.size, first_day, last_day, stretches }
  Fleet { installers, logs, file }
}

pub fn Fleet.names(self) -> List<Text> { @file?.names else [] }

pub fn Fleet.rows(self) -> List<Row> {
  if @file is some(file) { rows_in(@logs, file.stretches) } else { [] }
}

// How many times it has this very reading, at its time and for its home.
pub spec fn Fleet.count_of(self, row: Row) -> Int {
  if @file is some(file) { times_held(row, @logs, file.stretches) } else { 0 }
}

// What one home logged on one day.
pub fn Fleet.stretches_on(self, id: Size, day: time.DayNumber) -> List<Stretch> {
  if @file is some(file) { return file.stretches[id].filter(it => it.day == day) }
  fleet.stretches_at(id).filter(it => it.day == day)
}

// The sample's readings are made when they're needed, so it holds none.
pub fn Fleet.reading_count(self) -> Size { @file?.reading_count else 0 }
