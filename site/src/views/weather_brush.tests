import test_tabs { BrowserTab, css, open_blank_tab, open_tab }

import ../helpers/figures { cycles_where, kwh_of, metered_kwh, setting_parts, weather_parts }
import ../helpers/screen { expect_breakdown, plain_texts, style_of }

with test_tabs

// Puts the pointer over the band that has this temperature.
fn point_at_degrees(tab: BrowserTab, degrees: Int) {
  box = tab.bounding_box(css(".chart"))
  tab.point_at(css(".chart"), box.width * (F64(degrees) + 22.5) / 38.0, box.height / 2.0)
}

fn brushed_weather(tab: BrowserTab) -> Text { plain_texts(tab, ".brushes output")[0] }

test "dragging across the weather, in either direction, redraws the breakdown" {
  tab = open_tab("/")
  point_at_degrees(tab, 3)
  tab.pointer_down()
  point_at_degrees(tab, -5)
  expect brushed_weather(tab) == "−6 to 4 °C"
  tab.pointer_up()
  point_at_degrees(tab, -15)

  expect_breakdown(tab, "main", cycles_where(_ => true, low: -6, high: 4))
  expect tab.count(css(".band.chosen")) == 5
  expect tab.value("Coldest") == "-6" and tab.value("Warmest") == "4"

  tab.click("Reset")
  expect brushed_weather(tab) == "All weather" and tab.is_disabled("Reset")
  expect tab.value("Coldest") == "-22" and tab.value("Warmest") == "16"
}

test "a click picks one band, and a second click lets go of it" {
  tab = open_tab("/")
  point_at_degrees(tab, -17)
  for shown in ["−18 to −16 °C", "All weather"] {
    tab.pointer_down()
    tab.pointer_up()
    expect brushed_weather(tab) == shown
  }
}

test "Escape calls off a drag" {
  tab = open_tab("/")
  tab.type("Warmest", "0")
  point_at_degrees(tab, 4)
  tab.pointer_down()
  point_at_degrees(tab, 9)
  expect brushed_weather(tab) == "4 to 10 °C"
  tab.press("escape")
  point_at_degrees(tab, 13)
  tab.pointer_up()
  expect brushed_weather(tab) == "−22 to 0 °C"
}

test "a touch that turns into a scroll leaves the brush as it was" {
  tab = open_blank_tab()
  tab.add_touch_screen()
  tab.visit("/")
  tab.finger_down(css(".chart"), 5.0, 40.0)
  expect brushed_weather(tab) == "−22 to −20 °C"
  tab.cancel_touch()
  expect brushed_weather(tab) == "All weather"
}

test "Back isn't used up on a drag that was called off" {
  tab = open_tab("/")
  tab.click("Kottes VVS")
  point_at_degrees(tab, 4)
  tab.pointer_down()
  tab.press("escape")
  tab.pointer_up()
  tab.back()
  expect tab.address() == "/"
}

// The last of these drags wanders off, and comes back to the bands that it began with.
test "one Back undoes the last thing that changed the page, however a drag went" {
  set_time_limit(120s)
  tab = open_tab("/")
  tab.type("Coldest", "4")
  tab.type("Warmest", "8")
  tab.click("Kottes VVS")
  for (from, via, to) in [(-9, -9, -9), (-9, 1, 11), (4, 13, 7)] {
    for is_called_off in [false, true] {
      point_at_degrees(tab, from)
      tab.pointer_down()
      point_at_degrees(tab, via)
      point_at_degrees(tab, to)
      if is_called_off { tab.press("escape") }
      tab.pointer_up()
      if brushed_weather(tab) != "4 to 8 °C" { tab.back() }
      expect tab.address() == "/?from=4&to=8&installers=kotte"
      tab.back()
      expect tab.address() == "/?from=4&to=8"
      tab.forward()
    }
  }
}

test "the slider brushes too, and always keeps one band" {
  tab = open_tab("/")
  tab.type("Coldest", "6")
  expect_breakdown(tab, "main", cycles_where(_ => true, low: 6))
  tab.type("Warmest", "6")
  expect brushed_weather(tab) == "6 to 8 °C" and tab.value("Warmest") == "8"
}

test "each band of the weather chart shows its own losses, on a scale of 20%" {
  tab = open_tab("/")
  expect tab.texts(css(".chart .level")).last() == "20%"

  // The eighth band runs from -8 to -6 °C.
  band = ".chart > div:nth-of-type(8)"
  cycles = cycles_where(_ => true, low: -8, high: -6)
  for part in setting_parts[..] + weather_parts {
    height = style_of(tab, "{band} .part-{part.name}", "flex-basis")
    expect height.is_near(500.0 * kwh_of(cycles, [part]) / metered_kwh(cycles), 0.01)
  }

  settings = (100.0 * kwh_of(cycles, setting_parts) / metered_kwh(cycles)).to_fixed(0)
  weather = (100.0 * kwh_of(cycles, weather_parts) / metered_kwh(cycles)).to_fixed(0)
  expect tab.attribute(css(band), "data-tip")
    == "−8 to −6\u{a0}°C: {settings}% lost to settings, {weather}% to weather"
}
