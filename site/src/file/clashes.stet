// Checks each line against the ones before it, and against the files that it's being added to.
import time

import ../rules/rows { Row }
import ../rules/stretches { Slot }
import ./cells { Cells, Column }

pub const most_homes = 500
pub const most_installers = 50

// A file that's already been accepted.
pub data EarlierFile { name: Text, rows: List<Row> }

// A line of the file that's being read, or an earlier file.
type Origin = line(Int) | file(name: Text)

fn Origin.label(self) -> Text {
  match self {
    :line(number) => "line {number}"
    :file(name) => name
  }
}

type Start = (time.DayNumber, Slot)

// A cell that has to be the same on all of a home's rows, as it was first given.
data First { cell: Text, origin: Origin }

// What's been said of a home so far, each with where it was first said.
data Said { installer: First? = none, house: First? = none, times: Map<Start, Origin> = Map() }

pub type Register {
  homes: Map<(Text, Text), Said> = Map(),
  installers: Set<Text> = Set(),
  is_adding: Bool,
}

pub fn Register.new(earlier: [EarlierFile]) -> Register {
  var register = Register { is_adding: not earlier.is_empty() }
  for file in earlier {
    origin = Origin.file(file.name)
    for row in file.rows {
      _ = register.installers.add(row.home.installer)
      edit said = register.homes.get_or_insert((row.home.address, row.home.town), Said {
        installer: First { cell: row.home.installer, origin },
        house: First { cell: row.home.house.label, origin },
      })

      said.times[(row.timed.day, row.timed.slot)] = origin
    }
  }

  register
}

// Returns what's wrong with the line. Its good cells count even if it has bad ones, so that mending
// those doesn't bring a new clash to light.
pub fn Register.enter(edit self, line: Int, cells: Cells) -> List<Text> {
  (some(address), some(town)) = (cells.address, cells.town) else return []
  (here, known_homes) = (Origin.line(line), @homes.size)
  edit said = @homes.get_or_insert((address, town), Said {})

  // Only a home's first installer counts towards the limit.
  first_installer = if said.installer is none { cells.installer } else { none }
  other_installer = disagreement(edit said.installer, :installer, cells.installer, here)
  other_house = disagreement(edit said.house, :house, cells.house?.label, here)
  same_time = repeated_time(edit said.times, cells.time, here)
  [
    other_installer,
    @installer_too_many(first_installer),
    other_house,
    same_time,
    @home_too_many(known_homes),
  ].filter_map(fault => fault)
}

// The first time that a home has this cell, it's noted in `first`.
fn disagreement(edit first: First?, column: Column, given: Str?, here: Origin) -> Text? {
  cell = try given
  earlier = first else {
    first = First { cell, origin: here }
    return none
  }

  if cell == earlier.cell { return none }
  "{column.name} is {quoted(cell)}, but {earlier.origin.label()} has {quoted(earlier.cell)} for this home."
}

fn repeated_time(edit times: Map<Start, Origin>, start: Start?, here: Origin) -> Text? {
  earlier = times.get_or_insert(try start, here)
  if earlier == here { return none }
  word = if earlier is :line(_) { "on" } else { "in" }
  "time is the same as {word} {earlier.label()}, for the same home."
}

fn Register.installer_too_many(edit self, installer: Str?) -> Text? {
  is_new = @installers.add(try installer)
  if not is_new or @installers.size <= most_installers { return none }
  "installer makes {@installers.size} installers, but {@may_have(most_installers)}."
}

fn Register.home_too_many(self, known_before: Size) -> Text? {
  is_new = @homes.size > known_before
  if not is_new or @homes.size <= most_homes { return none }
  "address and town make {@homes.size} homes, but {@may_have(most_homes)}."
}

// The end of a message about a limit.
pub fn Register.may_have(self, limit: Int) -> Text {
  "{if @is_adding { "the files together" } else { "a file" }} may have {limit.with_commas()}"
}

// A cell as a message shows it. A long one is cut short.
pub fn quoted(cell: Str) -> Text {
  if cell.is_empty() { return "blank" }
  start = cell.first_bytes(60)
  "“{start}{if start.size < cell.size { "…" } else { "" }}”"
}
