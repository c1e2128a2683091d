import test_tabs { BrowserTab, css }

import ../helpers/figures { cycles_where }
import ../helpers/screen { number_in, read_across, read_off }
import ../helpers/steps { sample_sheet }

with test_tabs

// Reads "x,y" back as degrees and an efficiency.
fn read_place(tab: BrowserTab, chart: Str, place: Str) -> (F64, F64) {
  (x, y) = place.cut(',')
  (read_across(tab, chart, number_in(x)), read_off(tab, chart, number_in(y else "")))
}

fn curve_at_5_degrees(tab: BrowserTab, chart: Str) -> F64 {
  places = tab.attribute(css("{chart} .curve"), "points") else panic("there's no curve")
  curve = places.split(' ').list().map(place => read_place(tab, chart, place))
  found = curve.first_where(it => it.0.is_near(5.0, 0.01)) else panic("it doesn't reach 5 °C")
  found.1.round_to(2)
}

fn dots_in(tab: BrowserTab, chart: Str, color: Str) -> List<Text> {
  path = tab.attribute(css("{chart} .dots.{color}"), "d") else ""
  path.replace("h0", "").split('M').list().filter(it => not it.is_empty()).map(it => Text(it))
}

test "room heating and hot water each have their own curve" {
  tab = sample_sheet("Åkervägen 15")

  // At 5 °C a brick house needs 33.2 °C water, which is 82% of the way from 5.60 to 4.40.
  expect curve_at_5_degrees(tab, ".rooms-curve") == 4.62

  // The hot water curve falls from 3.00 with 45 °C water to 2.40 with 55 °C.
  tank = cycles_where(it => it.address == "Åkervägen 15").filter(it => it.cycle.job == :hot_water)
  water = F64(tank.sum(it => it.cycle.water)) / F64(10 * tank.size)
  expect tab.has_text(css(".tank-curve"), "Its own curve, at {water.to_fixed(0)}")
  expect curve_at_5_degrees(tab, ".tank-curve").is_near(3.0 - 0.06 * (water - 45.0), 0.01)
}

test "each run is a dot in its own job's chart, at its temperature and efficiency" {
  tab = sample_sheet("Åkervägen 15")
  cycles = cycles_where(it => it.address == "Åkervägen 15")

  colors = losses().map(part => "part-{part.name}") + ["compressor"]
  expect colors.sum(it => dots_in(tab, ".rooms-curve", it).size)
    == cycles.count(it => it.cycle.job == :rooms)
  expect dots_in(tab, ".rooms-curve", "part-tank_boost").is_empty()

  boosted = dots_in(tab, ".tank-curve", "part-tank_boost")
  tank = cycles.filter(it => it.cycle.job == :hot_water)
  expect boosted.size == tank.size
  (degrees, efficiency) = read_place(tab, ".tank-curve", boosted[0])
  first = tank[0].cycle
  expect degrees.is_near(F64(first.outdoor) / 10.0, 0.01)
  expect efficiency.is_near(F64(first.total.heat) / F64(first.total.electricity), 0.006)
}
