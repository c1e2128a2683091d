import random
import test_tabs { css, open_tab }

import ./helpers/cases { a_csv, b_csv, c_csv, file_of, small_csv, small_with_four_faults }
import ./helpers/figures { cycles_where }
import ./helpers/screen { expect_breakdown, numbers, style_of, watt_hours }
import ./helpers/steps { add_readings, open_file }

with test_tabs

test "the first screen accounts for the whole fleet" {
  tab = open_tab("/")
  expect_breakdown(tab, "main", cycles_where(_ => true))
  expect numbers(tab, "main .term dd") == [33_061.0, 3849.0, 1992.0, 208.0, 39_110.0]

  // 3,849 kWh on one day in seven, at 2 kr each, is 53,886 kr.
  expect tab.texts(css(".finding")) == [
    "In 48 homes, bad settings wasted 10% of the electricity, or about 53,890 kr a season. "
      + "Frost and cold took 5%.",
  ]
  expect tab.has_text(css("main .equation"), "29,495 kWh for room heating and 3,566 for hot water")
}

test "each bar is as long as its figure, and starts where the last one ended" {
  tab = open_tab("/")
  amounts = numbers(tab, "main li.step .amount")
  bars = [
    "overheated_water", "early_backup", "tank_boost", "needless_defrost", "short_runs",
    "cold_backup", "frost_defrost", "standby", "unexplained",
  ]
  for i, name in bars {
    bar = "main .step.part-{name} .bar"
    expect style_of(tab, bar, "left").is_near(100.0 * amounts[..i].sum() / 6049.0, 0.03)
    expect style_of(tab, bar, "width").is_near(100.0 * amounts[i] / 6049.0, 0.03)
  }

  expect style_of(tab, "main .step.total .bar", "width") == 100.0
  expect style_of(tab, "main .meter .group-settings", "width") == 9.84
  expect style_of(tab, "main .meter .group-weather", "width") == 5.09
}

test "nothing is cut off, from a phone to a wide screen" {
  tab = open_tab("/")
  for width in [360, 660, 1000, 1089, 1100, 1280, 1600] {
    tab.resize(width, 800)
    expect not tab.overflows_horizontally(css("html"))
    expect not tab.overflows_horizontally(css(".homes"))

    tab.click("Åkervägen 15")
    expect not tab.overflows_horizontally(css("dialog"))
    tab.press("escape")
  }
}

test "figures with three decimals fit their columns" {
  tab = open_tab("/?from=14&to=16&installers=lingon")
  for width in [360, 660, 1100, 1600] {
    tab.resize(width, 800)
    expect not tab.overflows_horizontally(css("html"))
    expect not tab.overflows_horizontally(css(".homes"))
    expect not tab.overflows_horizontally(css("tbody tr:first-child .amount", text: "0.087"))

    tab.click("Sjövägen 22")
    expect not tab.overflows_horizontally(css("dialog"))
    expect not tab.overflows_horizontally(css("dialog .part-unexplained .amount"))
    tab.press("escape")
  }
}

test "a file's long names, its hours and a refusal aren't cut off" {
  set_time_limit(120s)
  long = "Värmepumpsinstallationsaktiebolagsvägen"
  tab = open_tab("/")
  open_file(tab, "{long}_{long}.csv", small_csv.replace("Storgatan", long).replace("Norr", long))
  open_file(tab, "{long}_{long}_2.csv", small_with_four_faults())
  tab.click("What goes in a file of readings")
  for width in [360, 660, 1000, 1089, 1100, 1280, 1600] {
    tab.resize(width, 800)
    expect not tab.overflows_horizontally(css("html"))
    expect not tab.overflows_horizontally(css(".homes"))
    expect not tab.overflows_horizontally(css(".installers label:first-of-type input + span"))
    expect tab.texts(css(".hours")) == ["0.3", "0.3"]

    tab.click(css("tbody tr:first-child .address"))
    expect not tab.overflows_horizontally(css("dialog"))
    tab.press("escape")
  }
}

test "the names of several files aren't cut off, nor is a refusal that names one" {
  set_time_limit(120s)
  long = "Värmepumpsinstallationsaktiebolagets_export"
  tab = open_tab("/")
  open_file(tab, "{long}_{long}_0.csv", a_csv)
  for i, contents in [b_csv, c_csv, a_csv] { add_readings(tab, "{long}_{i + 1}.csv", contents) }
  expect tab.has_text(css(".refusal"), "{long}_{long}_0.csv")
  for width in [360, 660, 1100, 1600] {
    tab.resize(width, 800)
    expect not tab.overflows_horizontally(css("html"))
  }
}

// A narrow band leaves some homes with a single run, or with nothing but standby.
test "every band of weather can be shown, with the last home in its ranking" {
  set_time_limit(120s)
  tab = open_tab("/")
  for low in -22..16 by 2 {
    tab.type("Warmest", "{low + 2}")
    tab.type("Coldest", "{low}")
    [expected, settings, weather, other, metered] =
      watt_hours(tab, "main .term dd") else panic("no sum")
    expect expected + settings + weather + other == metered

    tab.click("Rank")
    tab.click(tab.texts(css("button.address"))[0])
    expect tab.count(css(".verdict")) == 1
    expect tab.count(css(".account")) == 1 or tab.is_visible("The pump never ran in this weather.")
    tab.click("Close")
    tab.click("Rank")
  }
}

fn one_of(choices: [Str], edit dice: random.Rng) -> Text { choices[dice.below(choices.size)] }

// No pump would log these, but they're all within the limits.
test "files of extreme readings add up, and every home and kind of cycle can be shown" {
  set_time_limit(120s)
  tab = open_tab("/")
  times = [
    "0000-01-01 00:00", "2026-01-15 23:45", "2026-01-15 23:50", "2026-01-15 23:55",
    "9999-12-31 23:55",
  ]
  for seed in 0..25 {
    var dice = random.new(seed), rows = List<Text>(), used = 0
    for home in ["A,Lund,Syd,Terraced", "B,Lund,Norr,Low-energy"] {
      for start in times[dice.below(5)..] {
        cells = [
          one_of(["rooms", "rooms", "hot_water", "standby"], edit dice),
          one_of(["-50", "0", "50"], edit dice),
          one_of(["0", "100"], edit dice),
          one_of(["-10000", "0", "1", "10000"], edit dice),
          one_of(["0", "0", "1", "10000"], edit dice),
          one_of(["0", "0", "10000"], edit dice),
          one_of(["off", "off", "iced_coil", "clear_coil"], edit dice),
        ]

        used += cells[4..6].sum(it => it.to_int() else panic("it's a number"))
        rows.push("{home},{start},{cells.join(",")}")
      }
    }

    open_file(tab, "odd.csv", file_of(rows))
    [expected, settings, weather, other, metered] =
      watt_hours(tab, "main .term dd") else panic("no sum")
    expect expected + settings + weather + other == metered and 200 * (metered - used).abs() <= used

    for home in ["A", "B"] {
      tab.click(home)
      for kind in tab.texts(css("[role=tab]")) {
        tab.click(kind)
        account = numbers(tab, ".account dd")
        expect account[..account.size - 1].sum() == account.last()
      }

      tab.click("Close")
    }
  }
}

test "the page stands up to random use" {
  set_time_limit(120s)
  open_tab("/").run_random_steps(40)
}
