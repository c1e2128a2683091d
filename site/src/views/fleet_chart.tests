import test_tabs { BrowserTab, becomes_true, css, open_blank_tab, open_tab, wait }

import ../helpers/cases { file_of, lulea_heating, lund_heating }
import ../helpers/figures { cycles_where, heat_kwh, kwh_of, metered_kwh, setting_parts }
import ../helpers/screen { read_across, read_off, style_of }
import ../helpers/steps { search, tab_with }

with test_tabs

const drop = ".drop[aria-label^='Sjövägen 20']"

test "a home hangs from what it could reach to what it did, at its mean temperature" {
  tab = open_tab("/")
  expect tab.count(css(".drop")) == 48
  tab.click("Blåmes Energi")
  tab.type("Warmest", "2")
  expect tab.count(css(".drop")) == 11

  cycles = cycles_where(it => it.address == "Sjövägen 20", high: 2)
  well_set = metered_kwh(cycles) - kwh_of(cycles, setting_parts)
  ring = read_off(tab, ".fleet-chart", style_of(tab, drop, "top"))
  dot = read_off(tab, ".fleet-chart", 100.0 - style_of(tab, drop, "bottom"))
  expect ring.is_near(heat_kwh(cycles) / well_set, 0.006)
  expect dot.is_near(heat_kwh(cycles) / metered_kwh(cycles), 0.006)

  degree_minutes = cycles.sum(it => it.cycle.outdoor * it.cycle.span.minutes())
  mean = F64(degree_minutes) / F64(10 * cycles.sum(it => it.cycle.span.minutes()))
  expect read_across(tab, ".fleet-chart", style_of(tab, drop, "left")).is_near(mean, 0.06)
}

test "a dot has its setting's color, and opens its home" {
  tab = open_tab("/")
  expect tab.count(css("{drop}.part-overheated_water")) == 1
  expect tab.attribute(css(drop), "data-tip")
    == "Sjövägen 20, Uppsala: 2.16, and 3.18 with good settings"
  tab.click("Sjövägen 20 in the chart")
  expect tab.texts(css("dialog h2")) == ["Sjövägen 20, Uppsala"]
}

const style_sheet: [u8] = embed "../../style.css"

// A test can't ask for an element's color, so this finds the classes that are given one with
// Standby.
fn classes_in_standby_gray() -> Text {
  rule = style_sheet.utf8_lossy().lines().first_where(it => it.contains(".part-standby"))
    else panic("Standby has a color")
  rule.cut('{').0
}

test "just the homes where nothing stands out have the gray of the waterfall's Standby" {
  tab = open_tab("/")
  gray = ":is({classes_in_standby_gray()})"
  expect tab.texts(css(".step{gray} .name")).has("Standby")
  expect tab.count(css(".drop{gray}")) == 13

  tab.type("Rows per page", "25")
  search(tab, "Nothing stands out")
  addresses = tab.texts(css(".ranking .address"))
  expect addresses.size == 13 and addresses.has("Ringvägen 23")
  expect addresses.all(it => tab.count(css(".drop{gray}[aria-label='{it} in the chart']")) == 1)
}

test "what has no efficiency isn't drawn as if it were zero" {
  tab = tab_with(file_of([
    lulea_heating.replace(",310,200,", ",9000,1,"),
    lund_heating.replace(",320,130,", ",320,0,"),
  ]))
  expect tab.count(css(".drop")) == 1
  expect tab.attribute(css(".drop"), "data-tip")
    == "Storgatan 1, Luleå: 9,000.00, and – with good settings"
  expect style_of(tab, ".drop", "top") + style_of(tab, ".drop", "bottom") == 100.0

  tab.click(css("tbody tr:nth-child(2) .address"))
  expect tab.texts(css("dialog h2")) == ["Storgatan 1, Lund"]
  expect tab.count(css(".rooms-curve .dots")) > 0
    and tab.count(css(".rooms-curve .dots:not([d=''])")) == 0
}

// The middle of a home's dot, in pixels from the chart's corner. It's at the foot of its line.
fn dot_of(tab: BrowserTab, address: Str) -> (F64, F64) {
  chart = tab.bounding_box(css(".fleet-chart"))
  line = tab.bounding_box(css(".drop[aria-label='{address} in the chart']"))
  (line.x + line.width / 2.0 - chart.x, line.y + line.height - chart.y)
}

fn point_to(tab: BrowserTab, x: F64, y: F64) { tab.point_at(css(".fleet-chart"), x, y) }

fn expect_opened(tab: BrowserTab, address: Str) {
  expect tab.attribute(css("dialog"), "aria-label") == address
  tab.click("Close")
}

// Ekstigen 6's line runs up through the other two dots.
test "a dot on another home's line opens its own, even when the pointer comes up that line" {
  set_time_limit(120s)
  tab = open_tab("/?from=0&to=16")
  for width in [390, 1400] {
    tab.resize(width, 800)
    for address in ["Granstigen 5", "Björkvägen 1", "Ekstigen 6"] {
      (x, y) = dot_of(tab, address)
      (_, foot) = dot_of(tab, "Ekstigen 6")
      for step in 0..=4 { point_to(tab, x, foot + (y - foot) * F64(step) / 4.0) }
      wait(1s)
      expect tab.texts(css("[role=tooltip]"))[0].starts_with("{address}, ")
      tab.pointer_down()
      tab.pointer_up()
      expect_opened(tab, address)
    }
  }
}

fn expect_tooltip_of(tab: BrowserTab, address: Str) {
  expect becomes_true(
    1s,
    () => tab.texts(css("[role=tooltip]")) is [tip] and tip.starts_with("{address}, "),
  )
}

fn is_under_tooltip(tab: BrowserTab, x: F64, y: F64) -> Bool {
  (chart, tip) = (tab.bounding_box(css(".fleet-chart")), tab.bounding_box(css("[role=tooltip]")))
  tip.x < chart.x + x < tip.x + tip.width and tip.y < chart.y + y < tip.y + tip.height
}

// Nothing here may scroll. `point_at` scrolls to a point that's covered or out of sight, and the
// browser can report that after the pointer's move, which calls off the new tooltip for good.
test "a dot can be reached once Escape has hidden the tooltip of the one above it" {
  set_time_limit(120s)
  tab = open_tab("/?from=0&to=16")
  tab.resize(1280, 1400)
  (upper_x, upper_y) = dot_of(tab, "Björkvägen 1")
  (lower_x, lower_y) = dot_of(tab, "Granstigen 5")
  point_to(tab, upper_x, upper_y)
  expect_tooltip_of(tab, "Björkvägen 1")
  expect is_under_tooltip(tab, lower_x, lower_y)

  tab.press("escape")
  expect becomes_true(1s, () => tab.count(css("[role=tooltip]")) == 0)
  point_to(tab, lower_x, lower_y)
  expect_tooltip_of(tab, "Granstigen 5")
}

test "a tap on a dot that's on another home's line opens its own" {
  tab = open_blank_tab()
  tab.add_touch_screen()
  tab.resize(390, 800)
  tab.visit("/?from=0&to=16")
  for address in ["Granstigen 5", "Björkvägen 1", "Ekstigen 6"] {
    (x, y) = dot_of(tab, address)
    tab.finger_down(css(".fleet-chart"), x, y)
    tab.finger_up()
    expect_opened(tab, address)
  }
}

// Each dot's home and middle, in the order that they're drawn.
fn all_dots(tab: BrowserTab) -> List<(Text, F64, F64)> {
  tab.type("Rows per page", "50")
  tab.texts(css(".ranking .address")).map(address => {
    (x, y) = dot_of(tab, address)
    (address, x, y)
  })
}

// A dot's radius is 6 pixels, its pale rim is 1 more, and it's drawn at the nearest whole pixel.
// It's none if the point is too near the rim to call.
fn top_dot_at(dots: [(Text, F64, F64)], x: F64, y: F64) -> Text? {
  for (address, across, down) in reverse dots {
    distance = ((x - across) * (x - across) + (y - down) * (y - down)).sqrt()
    if distance < 7.7 {
      return if distance < 4.5 { address } else { none }
    }
  }

  none
}

fn expect_pointer_on_each_dot(brush: Str, width: Int) {
  tab = open_tab(brush)
  tab.resize(width, 800)
  dots = all_dots(tab)
  var tried = 0
  for (_, x, y) in dots {
    for (right, down) in [(0.0, 0.0), (0.0, -4.0), (3.0, 3.0), (-4.0, 0.0)] {
      address = top_dot_at(dots, x + right, y + down) else continue
      point_to(tab, x + right, y + down)
      expect tab.attribute(css(".drop:hover"), "aria-label") == "{address} in the chart"
      tried += 1
    }
  }

  expect tried >= 2 * dots.size
}

test "wherever a dot shows, the pointer is on its home" {
  set_time_limit(120s)
  expect_pointer_on_each_dot("/", 1400)
}

test "wherever a dot shows on a phone in mild weather, the pointer is on its home" {
  set_time_limit(120s)
  expect_pointer_on_each_dot("/?from=0&to=16", 390)
}

test "wherever a dot shows among homes whose weather is much alike, the pointer is on its home" {
  set_time_limit(120s)
  expect_pointer_on_each_dot("/?from=-4&to=0", 1400)
}

test "wherever a dot shows, a tap opens its home" {
  set_time_limit(120s)
  tab = open_blank_tab()
  tab.add_touch_screen()
  tab.resize(390, 800)
  tab.visit("/?from=0&to=16")
  dots = all_dots(tab)
  for i, (_, x, y) in dots {
    down = [-3.0, 0.0, 3.0][i % 3]
    address = top_dot_at(dots, x, y + down) else continue
    tab.finger_down(css(".fleet-chart"), x, y + down)
    tab.finger_up()
    expect_opened(tab, address)
  }
}
