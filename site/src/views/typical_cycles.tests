import test_tabs { BrowserTab, css, open_tab }

import ../helpers/cases { lulea_heating, lulea_still_heating, small_csv, small_with }
import ../helpers/figures { cycles_where }
import ../helpers/screen { number_in, numbers, plain_texts, read_off, shape_number, style_of }
import ../helpers/steps { file_sheet, open_home, sample_sheet }
import ../sample/fleet

with test_tabs

const akervagen = 33

fn selected_kind(tab: BrowserTab) -> Text { tab.texts(css("[role=tab][aria-selected=true]"))[0] }

// The heights of a line's points, in the units of its plot.
fn line_values(tab: BrowserTab, plot: Str, line: Str) -> List<F64> {
  places = tab.attribute(css("{plot} {line}"), "points") else panic("there's no {line}")
  places.split(' ').list().map(place => read_off(tab, plot, number_in(place.cut(',').1 else "")))
}

test "a home opens at the kind of cycle that shows its fault" {
  expect selected_kind(sample_sheet("Åkervägen 15")) == "With backup heat 38"
  expect selected_kind(sample_sheet("Björkvägen 26")) == "Short runs 1,240"
  expect selected_kind(sample_sheet("Björkvägen 30")) == "Hot water 56"
}

test "a run whose heater only made up for a defrost timer is with backup heat" {
  expect sample_sheet("Granstigen 30").texts(css("[role=tab]"))
    == ["Steady heating 1", "With defrosts 27", "With backup heat 58", "Hot water 56"]
}

test "every run is of one kind, and each kind's typical cycle adds up" {
  tab = sample_sheet("Åkervägen 15")
  runs = cycles_where(it => it.id == akervagen).count(it => it.cycle.job != :standby)
  expect numbers(tab, "[role=tab] small").sum() == F64(runs)

  for kind in tab.texts(css("[role=tab]")) {
    tab.click(kind)
    lines = numbers(tab, ".account dd")
    expect lines[..lines.size - 1].sum() == lines.last()
  }
}

test "a cycle's account and its place in the day match its readings" {
  tab = sample_sheet("Åkervägen 15")
  expect tab.texts(css(".cycle .legend strong"))[0] == "12 Nov 2025"
  expect tab.texts(css(".account h4")) == ["00:05 to 06:15"]

  // That's the sixth logged day, from reading 1 up to reading 75.
  readings = fleet.readings_of(akervagen, 5)[1..75].list()
  electricity = readings.sum(it => it.pump.electricity + it.backup)
  heat = readings.sum(it => it.pump.heat + it.backup)
  expect numbers(tab, ".account .total dd") == [F64(electricity)]
  efficiency = (F64(heat) / F64(electricity)).to_fixed(2)
  expect tab.has_text(
    css(".account"),
    "{heat.with_commas()} Wh of heat at an efficiency of {efficiency}.",
  )
  air = (F64(readings.sum(it => it.outdoor)) / 740.0).abs().to_fixed(0)
  water = (F64(readings.sum(it => it.water)) / 740.0).to_fixed(0)
  expect plain_texts(tab, ".account p")[0].starts_with("With −{air} °C air and {water} °C water")
  expect style_of(tab, ".day .this", "left") == 0.35
    and style_of(tab, ".day .this", "width") == 25.69
  expect tab.count(css(".day span")) == 6 and tab.count(css(".day .hot-water")) == 2
}

test "the charts draw a cycle's readings, from midnight to a quarter of an hour after it" {
  tab = sample_sheet("Åkervägen 15")
  shown = fleet.readings_of(akervagen, 5)[0..78].list()

  water = line_values(tab, ".water-chart", ".water")
  expect water.size == shown.size
  for i, reading in shown { expect water[i].is_near(F64(reading.water) / 10.0, 0.01) }

  // A brick house needs 27 °C water when it's 15 °C outside, and 49 °C when it's -20 °C.
  needed = line_values(tab, ".water-chart", ".needed")
  expect needed.size == 74
  expect needed[0].is_near(27.0 + 22.0 * (15.0 - F64(shown[1].outdoor) / 10.0) / 35.0, 0.11)

  // The shaded area runs along the water, and back along what's needed.
  expect line_values(tab, ".water-chart", ".too-hot")
    == List.filled_by(74, i => max(water[i + 1], needed[i])) + needed.reversed()

  // One reading of the 78 is faded before the cycle, and three after it.
  expect shape_number(tab, ".water-chart rect:first-of-type", "width") == 1.28
  expect shape_number(tab, ".water-chart rect:last-of-type", "x") == 96.15

  // The eighth block tops the first reading with backup heat, after five with one block each.
  top_block = ".power-chart rect:nth-of-type(8)"
  kilowatts = 0.012 * F64(shown[5].pump.electricity + shown[5].backup)
  expect tab.count(css("{top_block}.part-cold_backup")) == 1
  expect read_off(tab, ".power-chart", shape_number(tab, top_block, "y")).is_near(kilowatts, 0.001)

  // The line is 13,552 Wh over 6 hours and 10 minutes.
  expect numbers(tab, ".account dd")[0] == 13_552.0
  expect read_off(tab, ".power-chart", shape_number(tab, "line.expected", "y1"))
    .is_near(2.198, 0.002)
  expect tab.count(css(".block.part-frost_defrost")) == shown.count(it => it.defrost == :iced_coil)
  expect tab.texts(css(".power-chart .across")) == ["00:00", "02:00", "04:00", "06:00"]
}

test "only the runs in the brushed weather are counted" {
  tab = open_tab("/?from=-2&to=2&home={akervagen}")
  cycles = cycles_where(it => it.id == akervagen, low: -2, high: 2)
  expect numbers(tab, "[role=tab] small").sum() == F64(cycles.count(it => it.cycle.job != :standby))
}

test "a hot water cycle isn't shown against what the radiators need" {
  tab = sample_sheet("Åkervägen 15")
  expect tab.is_visible("Expected for room heating") and tab.count(css(".needed")) == 1
  expect tab.has_text(css(".account"), "Overheated radiator water")

  tab.click("Hot water 56")
  expect tab.is_visible("Expected for hot water") and tab.count(css(".needed")) == 0
  expect not tab.has_text(css(".account"), "Overheated radiator water")
}

test "the next home doesn't keep the last one's tab" {
  tab = sample_sheet("Björkvägen 26")
  tab.click("Hot water 56")
  tab.click("Close")
  open_home(tab, "Åkervägen 15")
  expect selected_kind(tab) == "With backup heat 38"
}

test "a file's cycle has its true date and time" {
  tab = file_sheet(small_csv)
  expect tab.texts(css("[role=tab]")) == ["Steady heating 1", "Hot water 1"]
  expect tab.texts(css(".cycle .legend strong"))[0] == "15 Jan 2026"
  expect tab.texts(css(".account h4")) == ["06:00 to 06:10"]
  expect line_values(tab, ".water-chart", ".water") == [55.0, 55.0, 55.0]
}

test "a gap splits a run, and is blank in every chart" {
  tab = file_sheet(small_with([(lulea_heating, "time", "2026-01-15 05:55")]))
  expect selected_kind(tab) == "Steady heating 2"
    and tab.texts(css(".account h4")) == ["05:55 to 06:00"]
  expect tab.texts(css("main .term.total dd")) == ["0.940 kWh"]

  // The charts run from 04:55 to 07:00, so each five minutes are 4% of them.
  expect tab.count(css(".block")) == 4
  expect [1, 2, 3, 4].map(it => shape_number(tab, ".power-chart rect:nth-of-type({it})", "x"))
    == [48.0, 56.0, 60.0, 60.0]
  expect tab.count(css("polyline.water")) == 2
  expect line_values(tab, ".water-chart", ".too-hot") == [55.0, 55.0, 45.0, 45.0]
  expect tab.attribute(css(".needed + .water"), "points") == "48,0 52,0"
  expect tab.attribute(css(".water + .water"), "points") == "58,0 62,0"

  expect tab.is_visible("Blank where nothing was logged") and tab.count(css(".day .logged")) == 2
  expect [1, 2].map(
    it => ["left", "width"].map(side => style_of(tab, ".day div:nth-of-type({it})", side))
  ) == [[24.65, 0.35], [25.35, 0.69]]
  expect not sample_sheet("Åkervägen 15").is_visible("Blank where nothing was logged")
}

test "a run over midnight is two cycles, and each is drawn with its own day's readings" {
  changes = [
    (lulea_heating, "time", "2026-01-14 23:55"),
    (lulea_still_heating, "time", "2026-01-15 00:00"),
    (lulea_still_heating, "water", "50"),
  ]
  tab = file_sheet(small_with(changes))
  expect selected_kind(tab) == "Steady heating 2"
    and tab.texts(css(".account h4")) == ["23:55 to 24:00"]
  expect tab.texts(css(".cycle .legend strong"))[0] == "14 Jan 2026"
    and tab.count(css(".block")) == 1
}
