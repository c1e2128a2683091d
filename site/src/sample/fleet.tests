import ../rules/advice { Setting, setting_to_check }
import ../rules/brush { Bands, all_weather, band_count }
import ../rules/homes { judge_stretch }
import ../rules/ledger { Ledger }
import ../rules/readings { readings_per_day }
import ../rules/totals { tally }

test "every home has an address of its own" {
  expect Set.of(List.filled_by(home_count, id => home_of(id).address)).size == home_count
}

test "a day's readings are the same each time that they're made" {
  expect readings_of(7, 12) == readings_of(7, 12)
  expect readings_of(7, 12) != readings_of(7, 13)
  expect readings_of(7, 12).size == readings_per_day
}

test "each home's cycles hold all that its meters counted" {
  for log in judged_fleet() {
    var metered = 0
    for day in 0..days_logged {
      metered += readings_of(log.home.id, day).sum(it => it.pump.electricity + it.backup)
    }

    expect log.cycles.sum(it => it.ledger.amounts.sum()) == metered
  }
}

// The analysis never sees these settings, so this shows that it can find them from readings alone.
fn is_set_badly(settings: Settings, setting: Setting) -> Bool {
  match setting {
    :heating_curve => settings.extra_water > 10
    :backup_start => settings.backup_below is not none
    :tank_boost => settings.boosts_tank
    :defrost_timer => settings.defrost_every is not none
    :start_gap => settings.start_gap < Settings {}.start_gap
  }
}

test "the advice names a setting that's really wrong, and spares every home that has none" {
  for log in judged_fleet() {
    var ledger = Ledger()
    for judged in log.cycles { ledger.add(judged.ledger) }

    settings = site_of(log.home.id).settings
    faults = Setting.all.filter(it => is_set_badly(settings, it))
    match setting_to_check(ledger) {
      some(setting) => expect faults.has(setting)
      none => expect faults.is_empty()
    }

    for sound in Setting.all.filter(it => not faults.has(it)) {
      expect 100 * ledger.amount(sound.part) < 2 * ledger.metered.electricity
    }
  }
}

test "no brush of the weather gets a sound setting blamed, in any home" {
  for log in judged_fleet() {
    settings = site_of(log.home.id).settings
    for first in 0..band_count {
      for last in first..band_count {
        advice = setting_to_check(tally(log.cycles, Bands { first, last }))
        if advice is some(setting) { expect is_set_badly(settings, setting) }
      }
    }
  }
}

// The same home in the same winter, as it would have run with these settings.
fn season_with(id: Size, settings: Settings) -> Ledger {
  site = Site { ..site_of(id), settings }
  var ledger = Ledger()
  for day in 0..days_logged {
    stretch = Stretch { day, start: 0, readings: readings_with(site, id, day) }
    for judged in judge_stretch(stretch, site.house) { ledger.add(judged.ledger) }
  }

  ledger
}

// Granstigen 30 is in Kiruna, and stops to defrost every half hour.
test "the heater that makes up for a defrost timer isn't put down to the cold" {
  timed = season_with(44, site_of(44).settings)
  well_set = season_with(44, Settings {})
  expect (timed.amount(:cold_backup) - well_set.amount(:cold_backup)).abs() < 10_000
}

// These reach as far as the installers' slips do.
type HomeNumber = Int where 0 <= it < home_count
type ExtraWater = Int where 0 <= it <= 130
type BackupBelow = Int where -70 <= it <= 10
type DefrostEvery = Int where 6 <= it <= 9
type StartGap = Int where 50 <= it <= 2200

// Settings also change how much heat the house is still owed at midnight, when a logged day ends.
// So the two seasons aren't quite the same, and may differ by 2% of the bill.
test "whatever its settings, a home's heater costs as much in real cold as with good ones" (
  id: HomeNumber,
  extra_water: ExtraWater,
  backup_below: BackupBelow?,
  boosts_tank: Bool,
  defrost_every: DefrostEvery?,
  start_gap: StartGap,
) {
  settings = Settings {
    extra_water,
    backup_below,
    boosts_tank,
    defrost_every,
    start_gap: F64(start_gap),
  }

  (drawn, well_set) = (season_with(id, settings), season_with(id, Settings {}))
  difference = drawn.amount(:cold_backup) - well_set.amount(:cold_backup)
  expect 100 * difference.abs() <= 2 * well_set.metered.electricity
}

test "no made-up home is far from the curve" {
  expect not judged_fleet().any(log => tally(log.cycles, all_weather).is_far_from_curve())
}
