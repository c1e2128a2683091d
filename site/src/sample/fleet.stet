// The made-up fleet: 48 homes with the same pump, set up by five installers with their own habits.
import random

import ../rules/homes { Home, HomeLog, Installer }
import ../rules/houses { House }
import ../rules/readings { Reading }
import ../rules/stretches { Stretch }
import ./pump { Settings, Site, simulate_day }
import ./weather { Town, date_of, days_logged, weather_on }

pub const home_count = 48

const seed = 2026
const homes_per_town = 8

const streets = [
  "Björkvägen", "Ekstigen", "Skolgatan", "Sjövägen", "Ringvägen", "Granstigen", "Kvarngatan",
  "Åkervägen", "Lärkgatan", "Hagvägen", "Smedjegatan", "Tallbacken", "Ängsgatan",
]

pub table Firm | label: Str {
  blames       | "Blåmes Energi"
  kotte        | "Kottes VVS"
  lingon       | "Lingon Värme"
  snosparv     | "Snösparv Kyla"
  tjader       | "Tjäders Rör"
}

pub fn Firm.installer(self) -> Installer { Installer { name: @name, label: @label } }

pub fn installers() -> List<Installer> { Firm.all.map(it => it.installer()) }

pub fn judged_fleet() -> List<HomeLog> {
  List.filled_by(home_count, id => HomeLog(home_of(id), stretches_at(id)))
}

// Each logged day is whole.
pub fn stretches_at(id: Size) -> List<Stretch> {
  List.filled_by(days_logged, day => {
    Stretch { day: date_of(day).day_number(), start: 0, readings: readings_of(id, day) }
  })
}

// A day's readings are the same each time, so they're made again when they're needed, and not kept.
pub fn readings_of(id: Size, day: Size) -> List<Reading> { readings_with(site_of(id), id, day) }

fn readings_with(site: Site, id: Size, day: Size) -> List<Reading> {
  var weather = weather_on(day, town_of(id))

  // Some homes lie in a hollow, and some by the water.
  weather.mean += F64(id * 5 % homes_per_town) * 0.3 - 1.0
  simulate_day(site, weather, random.stream(seed + 1 + id, day))
}

pub fn home_of(id: Size) -> Home {
  Home {
    id,
    address: "{streets[id % streets.size]} {1 + id * 7 % 31}",
    town: town_of(id).label,
    installer: firm_of(id).installer(),
    house: House.all[(id + id / homes_per_town) % House.all.size],
  }
}

fn town_of(id: Size) -> Town { Town.all[id / homes_per_town] }

fn firm_of(id: Size) -> Firm { installers_in(town_of(id))[id % homes_per_town % 3] }

// The most careful installer works in the north, so its homes look bad until the cold is allowed
// for.
table installers_in(town: Town) -> [Firm; 3] {
  :malmo    => [:lingon, :tjader, :blames]
  :goteborg => [:tjader, :lingon, :kotte]
  :uppsala  => [:blames, :lingon, :tjader]
  :falun    => [:kotte, :blames, :snosparv]
  :umea     => [:snosparv, :kotte, :tjader]
  :kiruna   => [:snosparv, :blames, :snosparv]
}

fn site_of(id: Size) -> Site {
  home = home_of(id)
  var dice = random.stream(seed, id)
  Site {
    house: home.house,
    heat_loss: usual_heat_loss(home.house) * (0.9 + 0.2 * dice.float()),
    quality: 1.0 + 0.02 * dice.float(),
    settings: settings_by(firm_of(id), edit dice),
  }
}

table usual_heat_loss(house: House) -> F64 {
  :timber   => 235.0
  :brick    => 195.0
  :terraced => 145.0
  :modern   => 115.0
}

// An installer's habit shows in most of their homes, and anyone makes another slip now and then.
fn settings_by(installer: Firm, edit dice: random.Rng) -> Settings {
  var settings = Settings { extra_water: dice.between(0, 10) }
  if slips(installer == :tjader, edit dice) { settings.extra_water = dice.between(60, 130) }
  if slips(installer == :kotte, edit dice) { settings.backup_below = dice.between(-70, 10) }
  if slips(installer == :blames, edit dice) { settings.defrost_every = dice.between(6, 9) }
  if slips(installer == :lingon, edit dice) { settings.start_gap = 50.0 + 150.0 * dice.float() }
  settings.boosts_tank = dice.chance(if installer == :snosparv { 0.0 } else { 0.16 })
  settings
}

fn slips(is_habit: Bool, edit dice: random.Rng) -> Bool {
  dice.chance(if is_habit { 0.85 } else { 0.06 })
}
