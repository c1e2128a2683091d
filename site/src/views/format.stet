// How figures are written.
import time

import ../fleets { Source }
import ../rules/brush { Bands, all_weather }
import ../rules/energy { Energy, divide_rounded }
import ../rules/precision { Loss, Precision }
import ../rules/readings { Tenths, minutes_per_reading }

// In the sample a logged day stands for its whole week, and electricity is taken to cost this much.
pub const kronor_per_kwh = 2
const days_per_logged_day = 7

pub fn whole(number: Int) -> Text { "{sign(number)}{number.abs().with_commas()}" }

// Kilowatt-hours that are already rounded. Trailing zeros stay, so that a column lines up.
pub fn kwh(steps: Int, precision: Precision) -> Text { with_decimals(steps, precision.decimals) }

pub fn loss(lost: Loss, precision: Precision) -> Text {
  match lost {
    :nothing => "0"
    :trace => "<{kwh(1, precision)}"
    :steps(steps) => kwh(steps, precision)
  }
}

pub fn efficiency(energy: Energy?) -> Text {
  hundredths = energy?.efficiency() else return "–"
  rating(hundredths)
}

pub fn rating(hundredths: Int) -> Text { with_decimals(hundredths, 2) }

// There's no share of nothing. Nor is there one for a loss that's more than the bill, which it can
// be since it's priced by the curves.
pub fn percent(part: Int, total: Int) -> Text? {
  claim (result is not none) == (total > 0 and part <= total)

  if total <= 0 or part > total { return none }
  "{whole(divide_rounded(100 * part, total))}%"
}

// The space doesn't break, so that the unit stays with its number.
pub fn degrees(tenths: Tenths) -> Text { "{bare_degrees(tenths)}\u{a0}°C" }

// Two temperatures to compare. They get a decimal if they'd otherwise read the same.
pub fn degrees_apart(first: Tenths, second: Tenths) -> (Text, Text) {
  if degrees(first) != degrees(second) { return (degrees(first), degrees(second)) }
  ("{with_decimals(first, 1)}\u{a0}°C", "{with_decimals(second, 1)}\u{a0}°C")
}

pub fn bare_degrees(tenths: Tenths) -> Text { whole(divide_rounded(tenths, 10)) }

pub fn weather(bands: Bands) -> Text {
  if bands == all_weather { return "All weather" }
  "{whole(bands.low_degrees())} to {degrees(10 * bands.high_degrees())}"
}

pub fn kilowatts(watts: Int) -> Text { "{(F64(watts) / 1000.0).to_fixed(1)}\u{a0}kW" }

// The time of day at which a reading starts.
pub fn clock(reading: Int) -> Text {
  minutes = reading * minutes_per_reading
  "{(minutes / 60).zero_pad(2)}:{(minutes % 60).zero_pad(2)}"
}

pub fn hours(minutes: Int) -> Text { with_decimals(divide_rounded(10 * minutes, 60), 1) }

const months = ["Jan", "Feb", "Mar", "Apr", "May", "Jun", "Jul", "Aug", "Sep", "Oct", "Nov", "Dec"]

pub fn date(number: time.DayNumber) -> Text {
  day = time.Date.from_day_number(number)
  "{day.day} {months[day.month - 1]} {day.year}"
}

// A file needn't cover a season, so its cost is for its readings alone.
pub fn cost(watt_hours: Int, source: Source) -> Text {
  match source {
    :sample => "{kronor_a_season(watt_hours)} a season"
    :files(_) => "{kronor(watt_hours)} on the logged days"
  }
}

// What this much electricity on the logged days comes to over a season.
fn kronor_a_season(watt_hours: Int) -> Text { kronor(watt_hours * days_per_logged_day) }

// To the nearest 10 kr.
fn kronor(watt_hours: Int) -> Text {
  tens = divide_rounded(watt_hours * kronor_per_kwh, 10_000)
  if tens == 0 and watt_hours > 0 { return "under 10\u{a0}kr" }
  "about {whole(10 * tens)}\u{a0}kr"
}

fn with_decimals(digits: Int, decimals: Size) -> Text {
  if decimals == 0 { return whole(digits) }
  one = 10.pow(decimals)
  "{sign(digits)}{whole(digits.abs() / one)}.{(digits.abs() % one).zero_pad(decimals)}"
}

fn sign(number: Int) -> Str {
  if number < 0 { "−" } else { "" }
}
