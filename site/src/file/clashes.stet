// Checks each line against the ones before it, and against the files that it's being added to.
import time

import ../rules/houses { House }
import ../rules/rows { Row }
import ../rules/stretches { Slot }
import ./cells { Cells }

pub const most_homes = 500
pub const most_installers = 50

// A file that's already been accepted.
pub data EarlierFile { name: Text, rows: List<Row> }

// A line of the file that's being read, or an earlier file.
type Origin = line(Int) | file(name: Text)

fn Origin.label(self) -> Text {
  match self {
    :line(number) => "line {number}"
    :file(name) => name
  }
}

// What's been said of a home so far, each with where it was first said.
data Said {
  installer: (Text, Origin)? = none,
  house: (House, Origin)? = none,
  times: Map<(time.DayNumber, Slot), Origin> = Map(),
}

pub type Register {
  homes: Map<(Text, Text), Said> = Map(),
  installers: Set<Text> = Set(),
  is_adding: Bool,
}

pub fn Register.new(earlier: [EarlierFile]) -> Register {
  var register = Register { is_adding: not earlier.is_empty() }
  for file in earlier {
    origin = Origin.file(file.name)
    for row in file.rows {
      _ = register.installers.add(row.home.installer)
      edit said = register.homes.get_or_insert((row.home.address, row.home.town), Said {
        installer: (row.home.installer, origin),
        house: (row.home.house, origin),
      })

      said.times[(row.timed.day, row.timed.slot)] = origin
    }
  }

  register
}

// The end of a message about a limit.
pub fn may_have(limit: Int, is_adding: Bool) -> Text {
  "{if is_adding { "the files together" } else { "a file" }} may have {limit.with_commas()}"
}

// Returns what's wrong with the line. Its good cells count even if it has bad ones, so that mending
// those doesn't bring a new clash to light.
pub fn Register.enter(edit self, line: Int, cells: Cells) -> List<Text> {
  var faults = List<Text>()
  (some(address), some(town)) = (cells.address, cells.town) else return faults
  (here, known) = (Origin.line(line), @homes.size)
  edit said = @homes.get_or_insert((address, town), Said {})

  if cells.installer is some(installer) {
    if said.installer is some((first, earlier)) {
      if installer != first {
        faults.push(
          "installer is {quoted(installer)}, but {earlier.label()} has {quoted(first)} for this home."
        )
      }
    } else {
      said.installer = (installer, here)
      if @installers.add(installer) and @installers.size > most_installers {
        faults.push(
          "installer makes {@installers.size} installers, but {may_have(most_installers, @is_adding)}."
        )
      }
    }
  }

  if cells.house is some(house) {
    if said.house is none { said.house = (house, here) }
    if said.house is some((first, earlier)) and house != first {
      faults.push(
        "house is {quoted(house.label)}, but {earlier.label()} has {quoted(first.label)} for this home."
      )
    }
  }

  if cells.time is some(start) {
    earlier = said.times.get_or_insert(start, here)
    if earlier != here {
      word = if earlier is :line(_) { "on" } else { "in" }
      faults.push("time is the same as {word} {earlier.label()}, for the same home.")
    }
  }

  if @homes.size > max(known, most_homes) {
    faults.push(
      "address and town make {@homes.size} homes, but {may_have(most_homes, @is_adding)}."
    )
  }

  faults
}

// A cell as a message shows it. A long one is cut short.
pub fn quoted(cell: Str) -> Text {
  if cell.is_empty() { return "blank" }
  start = cell.first_bytes(60)
  "“{start}{if start.size < cell.size { "…" } else { "" }}”"
}
