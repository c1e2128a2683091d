// What someone has chosen to look at: a stretch of weather, and some of the homes.
import ./homes { Home, Installer }
import ./houses { House }
import ./readings { Tenths }

// Outdoor temperatures are brushed in bands of two degrees, from -22 to 16 °C.
pub const band_count = 19
pub const band_degrees = 2
pub const coldest_degrees = -22

pub type Band = Int where 0 <= it < band_count

// The bands at the ends also take whatever is beyond them, so no cycle is ever out of reach.
pub fn band_of(outdoor: Tenths) -> Band {
  claim result == 0 or 10 * band_edge(result) <= outdoor
  claim result == band_count - 1 or outdoor < 10 * band_edge(result + 1)

  (outdoor.floor_div(10) - coldest_degrees).floor_div(band_degrees).clamp(0, band_count - 1)
}

// The temperature in whole degrees at which a band starts.
pub fn band_edge(band: Int) -> Int { coldest_degrees + band * band_degrees }

// The bands from `first` to `last`, including both.
pub data Bands { first: Band, last: Band } where first <= last

pub const all_weather = Bands { first: 0, last: band_count - 1 }

pub fn Bands.between(a: Band, b: Band) -> Bands { Bands { first: min(a, b), last: max(a, b) } }

// The bands from `low` up to `high` degrees. There's always at least one.
pub fn Bands.from_degrees(low: Int, high: Int) -> Bands {
  first = band_of(10 * low)
  Bands { first, last: max(first, band_of(10 * high - 1)) }
}

pub fn Bands.low_degrees(self) -> Int { band_edge(@first) }

pub fn Bands.high_degrees(self) -> Int { band_edge(@last + 1) }

pub fn Bands.has(self, band: Int) -> Bool { @first <= band <= @last }

pub fn Bands.covers(self, outdoor: Tenths) -> Bool {
  claim if self == all_weather { result }

  // It goes by the degrees that the page shows, and an end of the scale takes all that's beyond it.
  spec is_warm_enough = @low_degrees() == -22 or outdoor >= 10 * @low_degrees()
  spec is_cold_enough = @high_degrees() == 16 or outdoor < 10 * @high_degrees()
  claim result == (is_warm_enough and is_cold_enough)

  @has(band_of(outdoor))
}

// An empty list means that nothing is left out.
pub data Choice { installers: List<Installer> = [], houses: List<House> = [] }

pub fn Choice.includes(self, home: Home) -> Bool {
  // A home is only left out by a list in which something is ticked, and nothing that fits it.
  spec is_wrong_installer = @installers.size > 0
    and every it in @installers { it != home.installer }
  spec is_wrong_house = @houses.size > 0 and every it in @houses { it != home.house }
  claim result != (is_wrong_installer or is_wrong_house)

  (@installers.is_empty() or @installers.has(home.installer))
    and (@houses.is_empty() or @houses.has(home.house))
}

pub data Brush { weather: Bands = all_weather, choice: Choice = Choice {} }

// A file's installers are numbered afresh when another is added, so they're found by their labels.
pub fn Brush.among(self, installers: [Installer]) -> Brush {
  claim result.weather == @weather and result.choice.houses == @choice.houses
  claim every it in installers {
    result.choice.installers.has(it)
      == any ticked in @choice.installers { ticked.label == it.label }
  }

  labels = @choice.installers.map(it => it.label)
  Brush {
    ..self,
    choice: Choice { ..@choice, installers: installers.filter(it => labels.has(it.label)) },
  }
}

pub fn toggle<T: Equal + Copy + Owned>(edit chosen: List<T>, item: T) {
  claim chosen.has(item) != (old chosen).has(item)
  claim every other: T {
    other == item or chosen.has(other) == (old chosen).has(other)
  }

  if chosen.has(item) { chosen.retain(other => other != item) } else { chosen.push(item) }
}

test "a band includes its colder edge" {
  expect [-400, -201, -200, -1, 0, 19, 20, 400].map(it => band_of(it))
    == [0, 0, 1, 10, 11, 11, 12, 18]
}

test "bands are found again from their degrees" (bands: Bands) {
  expect Bands.from_degrees(bands.low_degrees(), bands.high_degrees()) == bands
}

expect Bands.from_degrees(0, 0) == Bands { first: 11, last: 11 }
expect Bands.from_degrees(16, 16) == Bands { first: 18, last: 18 }
