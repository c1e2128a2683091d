// Reads back what the page shows.
import test_tabs { BrowserTab, css }

import ../rules/homes { Judged }
import ../rules/ledger { Part }
import ./figures {
  heat_kwh, kwh_of, metered_kwh, nearest, setting_parts, watt_hours_of, weather_parts,
}

// The page keeps a number and its unit together with a space that doesn't break.
pub fn with_plain_spaces(text: Str) -> Text { text.replace("\u{a0}", " ") }

pub fn plain_texts(tab: BrowserTab, selector: Str) -> List<Text> {
  tab.texts(css(selector)).map(it => with_plain_spaces(it))
}

// The tooltip of the weather chart's band that starts at this temperature.
pub fn band_tip(tab: BrowserTab, from_degrees: Int) -> Text {
  band = ".chart > div:nth-of-type({(from_degrees + 22) / 2 + 1})"
  with_plain_spaces(tab.attribute(css(band), "data-tip") else panic("each band has one"))
}

// Reads a figure such as "−1,234 kWh" or "12%".
pub fn number_in(text: Str) -> F64 {
  (figure, _) = with_plain_spaces(text).trim().cut(' ')
  figure.replace(",", "").replace("−", "-").replace("%", "").to_float()
    else panic("{text} isn't a number")
}

pub fn numbers(tab: BrowserTab, selector: Str) -> List<F64> {
  tab.texts(css(selector)).map(text => number_in(text))
}

// Reads figures in kWh as whole watt-hours, so that they can be added up exactly.
pub fn watt_hours(tab: BrowserTab, selector: Str) -> List<Int> {
  numbers(tab, selector).map(kwh => (1000.0 * kwh).round().to_int() else panic("it's too large"))
}

// A percentage in an element's style, such as its width.
pub fn style_of(tab: BrowserTab, selector: Str, property: Str) -> F64 {
  style = tab.attribute(css(selector), "style") else panic("{selector} has no style")
  for rule in style.split(';') {
    (name, value) = rule.cut(':')
    if name.trim() == property { return number_in(value else "") }
  }

  panic("{selector} has no {property}")
}

pub fn heading(tab: BrowserTab) -> Text { tab.texts(css(".source"))[0] }

// What's metered, what's ticked, and the home that's open.
pub fn showing(tab: BrowserTab) -> Text {
  ticked = tab.texts(css(".option input + span")).filter(it => tab.is_checked(it))
  (tab.texts(css("main .term.total dd")) + ticked + tab.texts(css("dialog h2"))).join(", ")
}

pub fn asks_for_file(tab: BrowserTab) -> Bool { tab.screen().contains("must be opened again") }

// The page's sum or a sheet's, as it's read out.
pub fn sum_shown(tab: BrowserTab, within: Str = "main") -> Text {
  terms = tab.texts(css("{within} .term dd"))
  expect terms.size == 5
  "{terms[..4].join(" + ")} = {terms[4]}"
}

// A number in an attribute of an SVG's shape.
pub fn shape_number(tab: BrowserTab, selector: Str, name: Str) -> F64 {
  number_in(tab.attribute(css(selector), name) else panic("{selector} has no {name}"))
}

// Turns a distance from the top of a plot, in percent, back into what its labels say it means.
pub fn read_off(tab: BrowserTab, plot: Str, down: F64) -> F64 {
  labels = numbers(tab, "{plot} .up")
  (bottom, top) = (labels[0], labels[labels.size - 1])
  top - (top - bottom) * down / 100.0
}

// The same for a distance from its left.
pub fn read_across(tab: BrowserTab, plot: Str, across: F64) -> F64 {
  labels = numbers(tab, "{plot} .across")
  labels[0] + (labels[labels.size - 1] - labels[0]) * across / 100.0
}

// Checks the sum and the waterfall in one part of the page against these cycles.
pub fn expect_breakdown(tab: BrowserTab, within: Str, cycles: [Judged]) {
  decimals = match metered_kwh(cycles).floor().to_int() else panic("it's a number") {
    0 => 3
    1..=9 => 2
    10..=99 => 1
    else => 0
  }

  step = 10.pow(3 - decimals)
  figures = tab.texts(css("{within} .term dd, {within} .waterfall .amount"))
  expect figures.all(it => (it.replace(" kWh", "").cut('.').1 else "").size == decimals)

  [expected, settings, weather, other, metered] =
    watt_hours(tab, "{within} .term dd") else panic("the sum has five terms")
  expect metered == nearest(cycles.sum(it => it.cycle.total.electricity), step)
  expect expected + settings + weather + other == metered
  expect settings == nearest(watt_hours_of(cycles, setting_parts), step)
  expect (weather - watt_hours_of(cycles, weather_parts)).abs() < step
  expect (expected - watt_hours_of(cycles, [:expected_rooms, :expected_tank])).abs() < step

  expect watt_hours(tab, "{within} .waterfall h3 .amount") == [settings, weather, other]
  expect watt_hours(tab, "{within} li.step .amount").sum() == metered - expected
  expect watt_hours(tab, "{within} .step.total .amount") == [metered - expected]
  for part in Part.all.filter(it => it.group != :expected) {
    shown = watt_hours(tab, "{within} .step.part-{part.name} .amount")[0]
    expect (shown - watt_hours_of(cycles, [part])).abs() < step
  }

  [measured, possible] = numbers(tab, "{within} .efficiencies dd") else panic("there are two")
  expect measured == (heat_kwh(cycles) / metered_kwh(cycles)).round_to(2)
  well_set = metered_kwh(cycles) - kwh_of(cycles, setting_parts)
  expect possible == (heat_kwh(cycles) / well_set).round_to(2)
}
