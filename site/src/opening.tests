// Opening a file in place of the sample.
import test_tabs { css, open_tab, wait }

import ./helpers/cases {
  file_of, fleet_file, lund_standby, lund_standby_again, small_csv, small_from_a_spreadsheet,
  small_with, small_with_four_faults, steady_rows,
}
import ./helpers/screen { heading, plain_texts, sum_shown }
import ./helpers/steps { file_sheet, open_file, tab_with }

with test_tabs

test "a file's readings take the sample's place, however it's written" {
  for contents in [small_csv, small_from_a_spreadsheet] {
    tab = tab_with(contents)
    expect heading(tab) == "small.csv has 2 homes and 7 readings, from 15 Jan 2026."
    expect sum_shown(tab) == "0.785 + 0.145 + 0.000 + 0.010 = 0.940 kWh"
    expect tab.texts(css(".efficiencies dd"))[0] == "1.71"
    expect tab.texts(css(".waterfall li.step .amount"))[..5]
      == ["0.065", "0.000", "0.020", "0.000", "0.060"]
    expect tab.texts(css(".ranking .home small")) == ["Luleå · Terraced", "Lund · 1920s timber"]
    expect tab.texts(css(".ranking .amount")) == ["0.085", "0.060"]
    expect tab.texts(css(".ranking .check")) == ["Heating curve", "Start and stop gap"]
    expect tab.texts(css(".installers input + span")) == ["Norr VVS", "Syd Energi"]

    tab.click("Syd Energi")
    expect sum_shown(tab).ends_with("= 0.270 kWh")
    tab.click("Reset")
    tab.type("Warmest", "-10")
    expect sum_shown(tab).ends_with("= 0.670 kWh")
  }
}

test "the small file in README.md reads as it says there" {
  tab = file_sheet(small_csv)
  expect plain_texts(tab, ".finding") == [
    "In 2 homes, bad settings wasted 15% of the electricity, or under 10 kr on the logged days. "
      + "Frost and cold took 0%.",
  ]
  expect tab.texts(css(".ranking .amount")) == ["0.085", "0.060"]
  expect tab.texts(css("dialog h2, .verdict h3"))
    == ["Storgatan 1, Luleå", "Check first: Heating curve"]
  expect plain_texts(tab, ".verdict .reason")[0]
    .contains("averaged 55 °C, where 45 °C would have kept")
}

test "a run beside a gap isn't short" {
  tab = tab_with(small_with([(lund_standby_again, "time", "2026-01-15 06:20")]))
  expect sum_shown(tab) == "0.785 + 0.085 + 0.000 + 0.070 = 0.940 kWh"
  expect tab.texts(css(".part-unexplained .amount")) == ["0.060"]
  expect tab.texts(css(".ranking .amount")) == ["0.085", "0"]
  expect tab.texts(css(".ranking .check")) == ["Heating curve", "Nothing stands out"]
}

test "a refused file changes nothing but the message" {
  tab = tab_with(small_csv)
  tab.click("Syd Energi")
  tab.type("Find a home", "Lund")
  wait(1s)
  (screen, address) = (tab.screen(), tab.address())

  open_file(tab, "copy.csv", small_with_four_faults())
  expect tab.texts(css(".refusal p")) == ["copy.csv was refused. It has 4 bad lines."]
  expect tab.texts(css(".refusal li strong")) == ["Line 3:", "Line 4:", "Line 5:", "Line 8:"]
  expect tab.texts(css(".refusal li"))[3]
    == "Line 8: time is the same as on line 7, for the same home."
  expect heading(tab).starts_with("small.csv") and sum_shown(tab).ends_with("= 0.270 kWh")
  expect tab.is_checked("Syd Energi") and tab.value("Find a home") == "Lund"

  tab.click("Dismiss")
  expect tab.screen() == screen and tab.address() == address
  tab.back()
  expect sum_shown(tab).ends_with("= 0.940 kWh")
}

test "a time that's given twice is found, though a week's readings come between" {
  week = steady_rows(5, 2017)
  expect tab_with(file_of(week + week[..1])).texts(css(".refusal li"))
    == ["Line 2019: time is the same as on line 2, for the same home."]
}

test "a line that has a bad cell and passes two limits is told all three, in order" {
  one_more = "500,Lund,50,Terraced,2026-01-10 00:00,cooling,0,40,1,1,0,off"
  expect tab_with(fleet_file(0, 1) + one_more).texts(css(".refusal li")) == [
    "Line 502: job is “cooling”, but must be rooms, hot_water or standby. "
      + "installer makes 51 installers, but a file may have 50. "
      + "address and town make 501 homes, but a file may have 500.",
  ]
}

test "a file that's been mended can be chosen again, and its refusal goes" {
  tab = tab_with("")
  expect tab.has_text(css(".refusal"), "It's empty") and sum_shown(tab).ends_with("= 39,110 kWh")
  open_file(tab, "small.csv", small_csv)
  expect tab.count(css(".refusal")) == 0 and sum_shown(tab).ends_with("= 0.940 kWh")
}

test "a file of one reading that used nothing is shown, and so is its home" {
  tab = tab_with(file_of([lund_standby.replace(",0,5,0,", ",0,0,0,")]))
  expect heading(tab) == "small.csv has 1 home and 1 reading, from 15 Jan 2026."
  expect sum_shown(tab) == "0.000 + 0.000 + 0.000 + 0.000 = 0.000 kWh"
  expect tab.texts(css(".efficiencies dd")) == ["–", "–"]
  tab.click("Storgatan 1")
  expect tab.texts(css("dialog h2")) == ["Storgatan 1, Lund"]
  expect tab.is_visible("The pump never ran in this weather.")
}

test "the largest file opens, and one reading more is refused" {
  set_time_limit(300s)
  text = fleet_file(0, 1000, backup: 1)
  tab = tab_with(text)
  expect heading(tab)
    == "small.csv has 500 homes and 500,000 readings, from 10 Jan 2026 to 13 Jan 2026."
  expect sum_shown(tab).ends_with("= 5,000,250 kWh") and tab.count(css(".installers input")) == 50

  open_file(tab, "more.csv", "{text}0,Lund,0,Terraced,2026-02-01 00:00,rooms,0,40,1,1,0,off")
  expect tab.texts(css(".refusal li"))
    == ["Line 500002: It makes 500,001 readings, but a file may have 500,000."]
}
