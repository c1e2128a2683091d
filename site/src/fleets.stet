// The homes that the page shows: the made-up ones, or a file's.
import time

import ./file/contents { Refusal, read_rows }
import ./rules/homes { HomeLog, Installer }
import ./rules/rows { Gathered, gather }
import ./rules/stretches { Stretch }
import ./sample/fleet

// `stretches` has a list for each home.
pub data Opened {
  name: Text,
  reading_count: Size,
  first_day: time.DayNumber,
  last_day: time.DayNumber,
  stretches: List<List<Stretch>>,
}

// A home's id is its position in `logs`.
pub data Fleet { installers: List<Installer>, logs: List<HomeLog>, file: Opened? = none }

pub fn Fleet.sample() -> Fleet {
  Fleet { installers: fleet.installers(), logs: fleet.judged_fleet() }
}

pub type Outcome = accepted(Fleet) | refused(Refusal)

pub fn read_file(name: Str, bytes: [u8]) -> Outcome {
  rows = read_rows(bytes) catch refusal { return :refused(refusal) }
  days = rows.map(it => it.timed.day)
  (some(first_day), some(last_day)) =
    (days.min(), days.max()) else panic("a file with no readings is refused")
  Gathered { installers, logs, stretches } = take gather(rows)
  file = Opened { name, reading_count: rows.size, first_day, last_day, stretches }
  :accepted(Fleet { installers, logs, file })
}

// What one home logged on one day.
pub fn Fleet.stretches_on(self, id: Size, day: time.DayNumber) -> List<Stretch> {
  if @file is some(file) { return file.stretches[id].filter(it => it.day == day) }
  fleet.stretches_at(id).filter(it => it.day == day)
}
