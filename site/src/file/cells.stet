// A file's twelve columns, and what a cell in each may hold.
import csv
import time
import unicode

import ../rules/energy { Energy }
import ../rules/houses { House }
import ../rules/readings { Defrost, Job, Reading, Tenths, minutes_per_reading }
import ../rules/rows { Household, Row }
import ../rules/stretches { Slot, Timed }

pub table Column | must_be: Str {
  address        | "a street address"
  town           | "a town's name"
  installer      | "an installer's name"
  house          | "1920s timber, 1970s brick, Terraced or Low-energy"
  time           | "a real date and time like 2026-01-15 06:05, on a multiple of five minutes"
  job            | "rooms, hot_water or standby"
  outdoor        | "°C from −50 to 50, to one decimal at most"
  water          | "°C from 0 to 100, to one decimal at most"
  heat           | "whole Wh from −10,000 to 10,000"
  electricity    | "whole Wh from 0 to 10,000"
  backup         | "whole Wh from 0 to 10,000"
  defrost        | "off, iced_coil or clear_coil"
}

pub table Dialect | separator: csv.Separator | decimal_mark: u8 | label: Str {
  commas          | ','                      | '.'              | "commas and decimal points"
  semicolons      | ';'                      | ','              | "semicolons and decimal commas"
}

const most_watt_hours = 10_000

// One line's cells. A bad one is none, so that the others can still be checked against other lines.
pub data Cells {
  address: Text?,
  town: Text?,
  installer: Text?,
  house: House?,
  time: (time.DayNumber, Slot)?,
  job: Job?,
  outdoor: Tenths?,
  water: Tenths?,
  heat: Int?,
  electricity: Int?,
  backup: Int?,
  defrost: Defrost?,
}

// `cells` are in the order of the columns above.
pub fn Cells.read(cells: [Str], dialect: Dialect) -> Cells {
  [
    address,
    town,
    installer,
    house,
    start,
    job,
    outdoor,
    water,
    heat,
    electricity,
    backup,
    defrost,
  ] = cells else panic("there's a cell for each column")
  Cells {
    address: name_in(address),
    town: name_in(town),
    installer: name_in(installer),
    house: House.all.first_where(it => it.label == house),
    time: time_in(start),
    job: Job.from_name(job),
    outdoor: tenths_in(outdoor, dialect, -50, 50),
    water: tenths_in(water, dialect, 0, 100),
    heat: whole_in(heat, -most_watt_hours, most_watt_hours),
    electricity: whole_in(electricity, 0, most_watt_hours),
    backup: whole_in(backup, 0, most_watt_hours),
    defrost: Defrost.from_name(defrost),
  }
}

pub fn Cells.is_bad(self, column: Column) -> Bool {
  match column {
    :address => @address is none
    :town => @town is none
    :installer => @installer is none
    :house => @house is none
    :time => @time is none
    :job => @job is none
    :outdoor => @outdoor is none
    :water => @water is none
    :heat => @heat is none
    :electricity => @electricity is none
    :backup => @backup is none
    :defrost => @defrost is none
  }
}

pub fn Cells.row(self) -> Row? {
  // So a line is never left out without a fault to show for it.
  claim (result is none) == any column: Column { @is_bad(column) }

  home = Household {
    address: try @address,
    town: try @town,
    installer: try @installer,
    house: try @house,
  }

  reading = Reading {
    job: try @job,
    outdoor: try @outdoor,
    water: try @water,
    pump: Energy { heat: try @heat, electricity: try @electricity },
    backup: try @backup,
    defrost: try @defrost,
  }

  (day, slot) = try @time
  Row { home, timed: Timed { day, slot, reading } }
}

// An export may store å as one character, or as an a and a ring, and it's the same name.
fn name_in(cell: Str) -> Text? {
  if cell.is_empty() { none } else { unicode.nfc(cell) }
}

fn time_in(cell: Str) -> (time.DayNumber, Slot)? {
  (date, some(clock)) = cell.cut(' ') else return none
  if clock.size != "06:05".size { return none }
  start = try time.TimeOfDay.parse(clock)
  minutes = 60 * start.hour + start.minute
  if minutes % minutes_per_reading != 0 { return none }
  ((try time.Date.parse(date)).day_number(), minutes / minutes_per_reading)
}

// A Swedish spreadsheet may write a true minus sign in place of a hyphen.
fn whole_in(cell: Str, low: Int, high: Int) -> Int? {
  claim if result is some(number) { low <= number <= high }

  number =
    try (if cell.strip_prefix("−") is some(digits) { "-{digits}".to_int() } else { cell.to_int() })
  if low <= number <= high { number } else { none }
}

fn tenths_in(cell: Str, dialect: Dialect, low: Int, high: Int) -> Tenths? {
  claim if result is some(tenths) { 10 * low <= tenths <= 10 * high }

  (degrees, decimals) = cell.cut(dialect.decimal_mark)
  decimal = decimals else "0"
  if decimal.size != 1 or whole_in(degrees, low, high) is none { return none }
  whole_in("{degrees}{decimal}", 10 * low, 10 * high)
}
