// Losses that can't be written as a share of the bill.
import test_tabs { BrowserTab, css, open_tab }

import ../helpers/cases { home_file }
import ../helpers/screen { band_tip, number_in, plain_texts }
import ../helpers/steps { file_sheet, open_file, tab_with }

with test_tabs

fn sentences(tab: BrowserTab) -> List<Text> {
  plain_texts(tab, ".finding, .verdict .reason, .cost > *")
}

test "a loss of more than the bill is in kWh in the headline, and has no share elsewhere" {
  tab = file_sheet(home_file(["06:00,rooms,0,65,500,100,0,off"], house: "Low-energy"))
  expect sentences(tab)[0]
    == "In 1 home, bad settings wasted 0.138 kWh, or under 10 kr on the logged days. "
      + "Frost and cold took 0%."
  expect sentences(tab)[2..]
    == ["0.138 kWh", "on the logged days", "under 10 kr on the logged days"]
  expect tab.texts(css(".installers .share")) == ["–"]
  expect band_tip(tab, 0) == "0 to 2 °C: 0% lost to weather"
  expect tab.texts(css(".chart .level")).filter(it => not it.is_empty()) == ["0%", "50%", "100%"]
}

// Making the 100 Wh again takes 18 more, on top of the 80 that were metered.
test "a loss to the weather of more than the bill is in kWh, and has no share" {
  tab = file_sheet(home_file(["06:00,rooms,5,25,-100,80,0,iced_coil"]))
  expect sentences(tab) == [
    "In 1 home, bad settings wasted 0% of the electricity, or about 0 kr on the logged days. "
      + "Frost and cold took 0.098 kWh.",
    "None cost as much as 3% of the bill.",
  ]
  expect band_tip(tab, 4) == "4 to 6 °C: 0% lost to settings"
}

test "where both losses are more than the bill, the headline has kWh and the tooltip no share" {
  tab = tab_with(home_file([
    "06:00,rooms,5,25,-900,50,0,clear_coil", "06:05,rooms,5,25,-900,50,0,iced_coil",
  ]))
  expect sentences(tab) == [
    "In 1 home, bad settings wasted 0.211 kWh, or under 10 kr on the logged days. "
      + "Frost and cold took 0.211 kWh.",
  ]
  expect band_tip(tab, 4) == "4 to 6 °C"
}

test "a loss of the whole bill is 100%" {
  tab = tab_with(home_file(["06:00,rooms,5,25,0,80,0,clear_coil"]))
  expect sentences(tab)[0].contains("wasted 100% of the electricity")
}

test "nothing is a share of a bill of nothing" {
  tab = file_sheet(home_file(["06:00,standby,0,30,0,0,0,off"]))
  expect sentences(tab) == [
    "In 1 home, bad settings wasted 0.000 kWh, or about 0 kr on the logged days. "
      + "Frost and cold took 0.000 kWh.",
    "None cost as much as 3% of the bill.",
  ]
}

test "the timer's reason gives no share of defrosts that used nothing" {
  tab = file_sheet(home_file(["06:00,rooms,5,25,-100,0,250,clear_coil"]))
  expect sentences(tab)[1].starts_with("The pump defrosted a coil with no ice. Switch")
}

// Reads all that shows, so that it also covers a share that's added to the page later.
fn expect_possible_shares(tab: BrowserTab) {
  shown = tab.texts(css("body *:not(:has(*)), p")) + [band_tip(tab, 4)]
  for text in shown {
    for word in text.words() {
      if word.cut('%') is (figure, some(_)) { expect 0.0 <= number_in(figure) <= 100.0 }
    }
  }

  expect not (sentences(tab) + [band_tip(tab, 4)]).any(it => it.contains("–"))
}

test "whatever a reading is, each share is from 0 to 100%, and no sentence has a dash for one" {
  set_time_limit(120s)
  tab = open_tab("/")
  for job in ["rooms", "hot_water", "standby"] {
    for defrost in ["off", "iced_coil", "clear_coil"] {
      for energy in ["0,0,0", "-900,0,0", "-900,50,0", "900,0,0", "900,50,0", "-900,0,300"] {
        open_file(tab, "odd.csv", home_file(["06:00,{job},5,65,{energy},{defrost}"]))
        tab.click("Storgatan 1")
        expect_possible_shares(tab)
        tab.click("Close")
      }
    }
  }
}
