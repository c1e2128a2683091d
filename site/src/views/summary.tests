// What the page says of readings that don't fit the curves.
import test_tabs { BrowserTab, css, open_tab }

import ../helpers/cases { file_of, home_file }
import ../helpers/screen { style_of }
import ../helpers/steps { open_file, search, tab_with }

with test_tabs

const warning = "Far from the curve: check the pump and its meters."

// The headline's warning and its efficiency with good settings, or the sheet's.
fn judgment(tab: BrowserTab, within: Str) -> (Bool, Text) {
  (tab.has_text(css(within), warning), tab.texts(css("{within} .efficiencies dd"))[1])
}

test "a pump is far from its curve when over a quarter is unexplained, in either direction" {
  tab = open_tab("/")
  expect judgment(tab, ".summary") == (false, "2.88")
  for (reading, is_far, possible) in [
    ("06:00,rooms,-5,35,200,190,0,off", true, "–"),
    ("06:00,rooms,-5,35,384,160,0,off", false, "2.40"),
    ("06:00,rooms,-5,35,384,161,0,off", true, "–"),
    ("06:00,rooms,-5,35,384,96,0,off", false, "4.00"),
    ("06:00,rooms,-5,35,384,95,0,off", true, "–"),
    ("06:00,rooms,-5,35,384,0,0,off", true, "–"),
    ("06:00,standby,0,30,0,0,0,off", false, "–"),
  ] {
    open_file(tab, "one.csv", home_file([reading]))
    expect judgment(tab, ".summary") == (is_far, Text(possible))
    expect tab.texts(css(".ranking .check"))
      == [if is_far { "Far from the curve" } else { "Nothing stands out" }]
    tab.click("Storgatan 1")
    expect judgment(tab, "dialog") == (is_far, Text(possible))
    tab.click("Close")
  }
}

test "a pump that far beats its curve is promised nothing, and keeps its loss and its advice" {
  tab = tab_with(home_file(["06:00,rooms,7,55,600,100,0,off"], house: "Low-energy"))
  expect judgment(tab, ".summary") == (true, "–")
  expect tab.texts(css(".ranking :is(.amount, .check)")) == ["0.099", "Heating curve"]
  expect style_of(tab, ".drop", "top") + style_of(tab, ".drop", "bottom") == 100.0
  expect tab.attribute(css(".drop"), "data-tip")
    == "Storgatan 1, Lund: 6.00, and – with good settings"

  tab.click("Storgatan 1")
  expect judgment(tab, "dialog") == (true, "–") and tab.is_visible("Check first: Heating curve")
}

// A is only broken at -5 °C, B is sound, and C's water is too hot.
const three_homes = file_of([
  "A,Lund,Syd,1920s timber,2026-01-15 06:00,rooms,-5,35,200,190,0,off",
  "A,Lund,Syd,1920s timber,2026-01-15 12:00,rooms,5,25,560,100,0,off",
  "B,Lund,Syd,1920s timber,2026-01-15 06:00,rooms,-5,35,640,200,0,off",
  "C,Lund,Syd,1920s timber,2026-01-15 06:00,rooms,-5,55,630,300,0,off",
])

test "the headline goes by all that's brushed, and a home by its own part of that" {
  tab = tab_with(three_homes)
  expect not judgment(tab, ".summary").0
  tab.click("A")
  expect judgment(tab, "dialog") == (true, "–")
  tab.click("Close")

  tab.type("Coldest", "0")
  expect tab.texts(css(".ranking .check")) == ["Nothing stands out"]
  tab.click("A")
  expect judgment(tab, "dialog") == (false, "5.60")
}

test "'Far from the curve' is searched for and sorted as 'Nothing stands out' is" {
  tab = tab_with(three_homes)
  for _ in 0..2 {
    tab.click("Check first")
    expect tab.texts(css(".ranking .address")) == ["C", "A", "B"]
  }

  for (words, home) in [
    ("Far from the curve", "A"), ("Nothing stands out", "B"), ("Heating curve", "C"),
  ] {
    search(tab, words)
    expect tab.texts(css(".ranking :is(.address, .check)")) == [home, words]
  }
}
