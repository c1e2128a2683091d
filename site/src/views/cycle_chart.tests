import test_tabs { BrowserTab, css }

import ../helpers/cases { home_file }
import ../helpers/screen { read_off, shape_number }
import ../helpers/steps { file_sheet }
import ../sample/fleet

// This is a midwinter day at Granstigen 30, whose heater runs for both the cold and the timer.
test "each color in a cycle's bars adds up to what its account was made from" {
  day = fleet.readings_of(44, 14)
  (cycles, bars) = (divide(day), bars_of([Stretch { day: 0, start: 0, readings: day }]))
  expect cycles.any(it => it.backup.catch_up > 0 and it.backup.needed > 0)
  for cycle in cycles {
    blocks = bars[cycle.span.start..cycle.span.end].flat_map(bar => bar)
    heights = [Part.cold_backup, :needless_defrost].map(part => {
      blocks.filter(it => it.part == part).sum(it => it.top - it.bottom)
    })

    expect heights
      == [cycle.backup.needed, cycle.needless_defrost.electricity + cycle.backup.catch_up]
  }
}

// The blocks of the bar that starts this far across, each with its part, bottom and top in Wh.
fn bar_at(tab: BrowserTab, percent: F64) -> List<Text> {
  var found = List<Text>()
  for number in 1..=tab.count(css(".power-chart .block")) {
    block = ".power-chart rect:nth-of-type({number})"
    if not shape_number(tab, block, "x").is_near(percent, 0.01) { continue }
    part = Part.all.first_where(it => tab.count(css("{block}.part-{it.name}")) == 1)
    (y, height) = (shape_number(tab, block, "y"), shape_number(tab, block, "height"))
    [bottom, top] = [y + height, y].map(
      it => (read_off(tab, ".power-chart", it) * 1000.0 / 12.0).round().abs().to_fixed(0)
    ) else panic("there are two")
    found.push("{part?.label else "Compressor"}: {bottom} to {top}")
  }

  found
}

test "a heater is split the same way in a cycle's account and its bars, on each side of 0 °C"
    with test_tabs {
  tab = file_sheet(home_file([
    "06:00,rooms,0,35,-175,80,0,clear_coil",
    "06:05,rooms,0,35,625,164,500,off",
    "06:10,rooms,-0.1,35,625,164,500,off",
  ]))
  expect tab.texts(css(".account :is(dt, dd)")).chunks(2).map(it => it.join(": ")) == [
    "Expected for room heating: 546",
    "Backup heater, started early: 74",
    "Defrosting a clear coil: 716",
    "Backup heater, in real cold: 74",
    "Unexplained: −2",
    "Metered, in Wh: 1,408",
  ]

  // The chart runs from 05:05 to 07:10, so 06:05 is 48% of the way across, and 06:10 is 52%.
  expect bar_at(tab, 48.0) == [
    "Compressor: 0 to 164",
    "Backup heater, started early: 164 to 264",
    "Defrosting a clear coil: 264 to 664",
  ]
  expect bar_at(tab, 52.0) == [
    "Compressor: 0 to 164",
    "Defrosting a clear coil: 164 to 564",
    "Backup heater, in real cold: 564 to 664",
  ]
}
