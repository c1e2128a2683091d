import test_tabs { css, open_tab }

import ../helpers {
  cycles_where, heat_kwh, kwh_of, metered_kwh, read_across, read_off, setting_parts, style_of,
}

with test_tabs

const drop = ".drop[aria-label^='Sjövägen 20']"

test "a home hangs from what it could reach to what it did, at its mean temperature" {
  tab = open_tab("/")
  expect tab.count(css(".drop")) == 48
  tab.click("Blåmes Energi")
  tab.type("Warmest", "2")
  expect tab.count(css(".drop")) == 11

  cycles = cycles_where(it => it.address == "Sjövägen 20", high: 2)
  well_set = metered_kwh(cycles) - kwh_of(cycles, setting_parts)
  ring = read_off(tab, ".fleet-chart", style_of(tab, drop, "top"))
  dot = read_off(tab, ".fleet-chart", 100.0 - style_of(tab, drop, "bottom"))
  expect ring.is_near(heat_kwh(cycles) / well_set, 0.006)
  expect dot.is_near(heat_kwh(cycles) / metered_kwh(cycles), 0.006)

  degree_minutes = cycles.sum(it => it.cycle.outdoor * it.cycle.span.minutes())
  mean = F64(degree_minutes) / F64(10 * cycles.sum(it => it.cycle.span.minutes()))
  expect read_across(tab, ".fleet-chart", style_of(tab, drop, "left")).is_near(mean, 0.06)
}

test "a dot has its setting's color, and opens its home" {
  tab = open_tab("/")
  expect tab.count(css("{drop}.part-overheated_water")) == 1
  expect tab.attribute(css(drop), "data-tip")
    == "Sjövägen 20, Uppsala: 2.16, and 3.18 with good settings"
  tab.click("Sjövägen 20 in the chart")
  expect tab.texts(css("dialog h2")) == ["Sjövägen 20, Uppsala"]
}
