// What the page is showing, as it's written in the address.
import ./rules/brush { Bands, Brush, Choice, all_weather }
import ./rules/homes { Installer }
import ./rules/houses { House }

// `token` stands for the files that are showing, and the rest only means anything for those.
pub data Place { token: Text? = none, brush: Brush = Brush {}, home: Size? = none }

// Only what differs from the first screen is written, as in "?from=-6&to=4&houses=brick,timber".
pub fn Place.query(self) -> Text {
  (weather, choice) = (@brush.weather, @brush.choice)
  var parts = List<Text>()
  if @token is some(token) { parts.push("file={token}") }
  if weather != all_weather {
    parts.push("from={weather.low_degrees()}&to={weather.high_degrees()}")
  }

  if not choice.installers.is_empty() {
    parts.push("installers={choice.installers.map(it => it.name).join(",")}")
  }

  if not choice.houses.is_empty() {
    parts.push("houses={choice.houses.map(it => Text(it.name)).join(",")}")
  }

  if @home is some(id) { parts.push("home={id}") }
  if parts.is_empty() { "" } else { "?{parts.join("&")}" }
}

// Anyone can edit an address, so a part that makes no sense for this fleet is ignored.
pub fn Place.read(installers: [Installer], home_count: Size, parameter: fn(Str) -> Text?) -> Place {
  claim if result.home is some(id) { id < home_count }

  low = degrees_in(parameter("from")) else all_weather.low_degrees()
  high = degrees_in(parameter("to")) else all_weather.high_degrees()
  choice = Choice {
    installers: installers.filter(it => is_listed(it.name, parameter("installers"))),
    houses: House.all.filter(it => is_listed(it.name, parameter("houses"))),
  }

  home = parameter("home")?.to_int() else -1
  Place {
    token: parameter("file"),
    brush: Brush { weather: Bands.from_degrees(low, high), choice },
    home: if 0 <= home < home_count { home } else { none },
  }
}

fn degrees_in(text: Text?) -> Int? {
  degrees = try text?.to_int()
  degrees.clamp(all_weather.low_degrees(), all_weather.high_degrees())
}

fn is_listed(name: Str, list: Text?) -> Bool { (list else "").split(',').list().has(name) }
