// Checks each line against the ones before it.
import time

import ../rules/houses { House }
import ../rules/stretches { Slot }
import ./cells { Cells }

pub const most_homes = 500
pub const most_installers = 50

// What a home's lines have said so far, each with the first line that said it.
data Said {
  installer: (Text, Int)? = none,
  house: (House, Int)? = none,
  times: Map<(time.DayNumber, Slot), Int> = Map(),
}

pub type Register { homes: Map<(Text, Text), Said> = Map(), installers: Set<Text> = Set() }

pub fn Register.new() -> Register { Register {} }

// Returns what's wrong with the line. Its good cells count even if it has bad ones, so that mending
// those doesn't bring a new clash to light.
pub fn Register.enter(edit self, line: Int, cells: Cells) -> List<Text> {
  var faults = List<Text>()
  (some(address), some(town)) = (cells.address, cells.town) else return faults
  known = @homes.size
  edit said = @homes.get_or_insert((address, town), Said {})

  if cells.installer is some(installer) {
    if said.installer is some((first, earlier)) {
      if installer != first {
        faults.push(
          "installer is {quoted(installer)}, but line {earlier} has {quoted(first)} for this home."
        )
      }
    } else {
      said.installer = (installer, line)
      if @installers.add(installer) and @installers.size > most_installers {
        faults.push(
          "installer makes {@installers.size} installers, but a file may have {most_installers}."
        )
      }
    }
  }

  if cells.house is some(house) {
    (first, earlier) = said.house else (house, line)
    said.house = (first, earlier)
    if house != first {
      faults.push(
        "house is {quoted(house.label)}, but line {earlier} has {quoted(first.label)} for this home."
      )
    }
  }

  if cells.time is some(start) {
    earlier = said.times.get_or_insert(start, line)
    if earlier != line {
      faults.push("time is the same as on line {earlier}, for the same home.")
    }
  }

  if @homes.size > max(known, most_homes) {
    faults.push("address and town make {@homes.size} homes, but a file may have {most_homes}.")
  }

  faults
}

// A cell as a message shows it. A long one is cut short.
pub fn quoted(cell: Str) -> Text {
  if cell.is_empty() { return "blank" }
  start = cell.first_bytes(60)
  "“{start}{if start.size < cell.size { "…" } else { "" }}”"
}
