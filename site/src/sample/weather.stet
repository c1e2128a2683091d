// A made-up Swedish winter, of which one day in each week is logged.
import random
import time

import ../rules/readings { readings_per_day }

pub const days_logged = 28

const first_day = time.Date { year: 2025, month: 10, day: 8 }
const seed = 74

// The mean temperatures are in °C, at the season's two ends and at its middle.
pub table Town | label: Str | autumn: F64 | midwinter: F64 {
  malmo        | "Malmö"    | 9.5         | 0.5
  goteborg     | "Göteborg" | 8.5         | -1.5
  uppsala      | "Uppsala"  | 7.0         | -4.0
  falun        | "Falun"    | 5.5         | -6.5
  umea         | "Umeå"     | 4.0         | -9.0
  kiruna       | "Kiruna"   | 0.5         | -13.5
}

// `dampness` scales how fast frost grows, and is 1 on an ordinary day.
pub data Weather { mean: F64, swing: F64, dampness: F64 }

pub fn date_of(day: Size) -> time.Date {
  first_day.plus_days(7 * day) else panic("a logged day is within the calendar")
}

pub fn weather_on(day: Size, town: Town) -> Weather {
  depth_of_winter = (180.0 * F64(day) / F64(days_logged - 1)).to_radians().sin()
  usual = town.autumn + (town.midwinter - town.autumn) * depth_of_winter

  // A cold snap covers the whole country, and each town adds a little of its own.
  var national = random.stream(seed, day)
  var local = random.stream(seed + 1 + Int(town), day)
  unusual = (2.0 + 2.0 * depth_of_winter) * national.normal() + 1.5 * local.normal()
  Weather {
    mean: (usual + unusual).clamp(-20.0, 11.0),
    swing: 1.0 + 2.5 * local.float(),
    dampness: 0.6 + 0.8 * local.float(),
  }
}

// It's coldest at three in the morning.
pub fn Weather.outdoor_at(self, reading: Int) -> F64 {
  @mean - @swing * (360.0 * F64(reading) / F64(readings_per_day) - 45.0).to_radians().cos()
}

expect "{date_of(0)} to {date_of(days_logged - 1)}" == "2025-10-08 to 2026-04-15"
