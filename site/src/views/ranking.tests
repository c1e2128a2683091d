import test_tabs { BrowserTab, css, open_tab }

import ../helpers/cases {
  file_of, home_file, lulea_heating, lulea_still_heating, lund_standby, small_csv, small_rows,
}
import ../helpers/figures { heat_kwh, kwh_of, metered_kwh, setting_parts, watt_hours_of }
import ../helpers/screen { heading, numbers, style_of }
import ../helpers/steps { add_readings, open_file, search, tab_with }
import ../sample/fleet

with test_tabs

fn addresses(tab: BrowserTab) -> List<Text> { tab.texts(css(".ranking .address")) }

fn losses(tab: BrowserTab) -> List<Text> { tab.texts(css(".ranking .amount")) }

// What the column should read for these losses, which are in watt-hours.
fn column_for(lost: [Int]) -> List<Text> {
  (decimals, step, trace) = match lost.max() else 0 {
    0..=99 => (3, 1, "")
    100..=999 => (2, 10, "<0.01")
    1000..=9999 => (1, 100, "<0.1")
    else => (0, 1000, "<1")
  }

  lost.map(it => {
    if it == 0 { return "0" }
    if 2 * it < step { return trace }
    (F64((it + step / 2) / step * step) / 1000.0).to_fixed(decimals)
  })
}

test "the ranking starts with the ten homes whose settings cost most" {
  tab = open_tab("/")
  expect addresses(tab).size == 10
  expect addresses(tab)[..4] == ["Åkervägen 15", "Sjövägen 20", "Granstigen 30", "Tallbacken 12"]
  expect numbers(tab, ".ranking .amount")[..4] == [317.0, 254.0, 222.0, 203.0]
  expect tab.texts(css(".ranking .check"))[..2] == ["Backup heater start", "Heating curve"]
  expect tab.texts(css(".ranking .home small"))[0] == "Umeå · 1970s brick"

  // The first home has the longest bar, and the fourth lost its 203 kWh to overheated water.
  first = ["overheated_water", "early_backup", "tank_boost"].sum(name => {
    style_of(tab, "tbody tr:nth-child(1) .lost .part-{name}", "flex-basis")
  })

  fourth = style_of(tab, "tbody tr:nth-child(4) .lost .part-overheated_water", "flex-basis")
  expect (fourth / first).is_near(203.0 / 317.0, 0.005)
}

test "brushing reorders the ranking, and changes each home's figures" {
  tab = open_tab("/")
  tab.click("Terraced")
  tab.type("Coldest", "4")

  var logs = fleet.judged_fleet().filter(log => log.home.house == :terraced)
  for edit log in logs { log.cycles.retain(it => it.cycle.outdoor >= 40) }
  logs.retain(log => not log.cycles.is_empty())
  logs.sort_by(log => -kwh_of(log.cycles, setting_parts))
  logs.truncate(10)

  expect addresses(tab) == logs.map(log => log.home.address)
  expect losses(tab) == column_for(logs.map(log => watt_hours_of(log.cycles, setting_parts)))
  expect numbers(tab, ".ranking .efficiency")
    == logs.map(log => (heat_kwh(log.cycles) / metered_kwh(log.cycles)).round_to(2))
}

test "the least efficient homes include one whose only trouble is the cold" {
  tab = open_tab("/")
  tab.click("Efficiency")
  expect numbers(tab, ".ranking .efficiency")[..3] == [1.98, 2.05, 2.1]
  expect tab.texts(css(".ranking .home small"))[1] == "Kiruna · 1920s timber"
  expect tab.texts(css(".ranking .check"))[1] == "Nothing stands out"
}

test "sorting by the loss to settings leaves the weather out" {
  tab = open_tab("/")
  tab.click("kWh lost to settings")
  expect numbers(tab, "tbody td:first-child") == List.filled_by(10, i => F64(48 - i))
}

test "a search finds a town, and keeps each home's rank" {
  tab = open_tab("/")
  search(tab, "umea")
  expect numbers(tab, "tbody td:first-child")[..3] == [1.0, 4.0, 6.0]
  expect addresses(tab).size == 8
}

test "a new brush goes back to the first page" {
  tab = open_tab("/")
  tab.click("Next page")
  expect numbers(tab, "tbody td:first-child")[0] == 11.0
  tab.type("Warmest", "4")
  expect numbers(tab, "tbody td:first-child")[0] == 1.0
}

test "small losses are shown to enough decimals to be told apart" {
  expect losses(open_tab("/?from=14&to=16")) == ["0.11", "0.10", "0.09", "0.07", "0.03", "0.03"]
}

// Hagvägen 31 lost 17 Wh.
test "the column goes by the largest loss under the brush, whatever is searched for" {
  tab = open_tab("/?from=12&to=14")
  expect addresses(tab)[..2] == ["Tallbacken 16", "Ekstigen 8"]
  expect losses(tab)[..2] == ["2.7", "0.7"]
  search(tab, "Hagvägen 31")
  expect losses(tab) == ["<0.1"]
}

test "a few watt-hours don't show as nothing, on any page or in any order" {
  tab = open_tab("/")
  tab.click("Page 5")
  expect addresses(tab)[6..] == ["Ringvägen 23", "Hagvägen 29"]
  expect losses(tab)[6..] == ["<1", "<1"]

  tab.click("kWh lost to settings")
  tab.click("Page 1")
  expect addresses(tab)[0] == "Hagvägen 29" and losses(tab)[0] == "<1"
}

// Ticking an installer leaves out the home that lost most, in some bands.
test "in every band of weather each loss is true to its last digit, and only none is zero" {
  set_time_limit(120s)
  logs = fleet.judged_fleet()
  for is_ticked in [false, true] {
    tab = open_tab(if is_ticked { "/?installers=lingon" } else { "/" })
    tab.type("Rows per page", "50")
    for low in -22..16 by 2 {
      tab.type("Warmest", "{low + 2}")
      tab.type("Coldest", "{low}")

      var lost = List<Int>()
      for log in logs {
        if is_ticked and log.home.installer.name != "lingon" { continue }
        cycles = log.cycles.filter(it => (it.cycle.outdoor.clamp(-220, 159) - 10 * low) is 0..=19)
        if not cycles.is_empty() { lost.push(watt_hours_of(cycles, setting_parts)) }
      }

      shown = losses(tab)
      expect shown == column_for(lost.sorted().reversed())
      for i, check in tab.texts(css(".ranking .check")) {
        expect check == "Nothing stands out" or shown[i].to_float() != 0.0
      }
    }
  }
}

test "a search for 'Nothing stands out' finds the homes that need no visit" {
  tab = open_tab("/")
  tab.type("Rows per page", "25")
  for words in ["Nothing stands out", "nothing"] {
    search(tab, words)
    expect numbers(tab, "tbody td:first-child") == List.filled_by(13, i => F64(36 + i))
    expect addresses(tab)[0] == "Sjövägen 18"
  }
}

test "a setting's name finds the homes that are advised to check it" {
  tab = open_tab("/")
  search(tab, "Defrost timer")
  expect tab.texts(css(".ranking .check")) == List.filled(9, Text("Defrost timer"))
  expect addresses(tab)[0] == "Granstigen 30"
}

test "a home that's far from the curve is found by its setting to check, and by that alone" {
  tab = tab_with(home_file(["06:00,rooms,7,55,600,100,0,off"], house: "Low-energy"))
  expect tab.has_text(css(".summary"), "Far from the curve")
  search(tab, "Heating curve")
  expect addresses(tab) == ["Storgatan 1"]
  search(tab, "Far from the curve")
  expect addresses(tab).is_empty()
}

test "homes that need no visit sort after every setting, in both directions" {
  tab = open_tab("/")
  tab.type("Rows per page", "50")
  for first in ["Backup heater start", "Start and stop gap"] {
    tab.click("Check first")
    checks = tab.texts(css(".ranking .check"))
    expect checks[0] == first and checks[35..] == List.filled(13, Text("Nothing stands out"))
  }
}

test "whatever words a row shows find just the homes that show them" {
  set_time_limit(120s)
  tab = open_tab("/")
  tab.type("Rows per page", "50")
  homes = addresses(tab)
  columns = [".home small", "td:nth-child(3)", ".check"].map(it => tab.texts(css("tbody {it}")))
  for cells in columns {
    expect cells.size == fleet.home_count
    for words in Set.of(cells) {
      search(tab, words.replace(" ·", ""))
      var showing = List<Text>()
      for i, home in homes {
        if cells[i] == words { showing.push(home) }
      }

      expect addresses(tab) == showing
    }
  }
}

test "a search finds a home once, though two files store its å in two ways" {
  split_town = "Lulea\u{30a}"
  tab = tab_with(file_of([lulea_heating]))
  add_readings(tab, "later.csv", file_of([lulea_still_heating.replace("Luleå", split_town)]))
  expect heading(tab).contains("1 home and 2 readings")
  for town in ["Luleå", split_town] {
    search(tab, town)
    expect tab.texts(css(".ranking .home small")) == ["Luleå · Terraced"]
  }
}

// A search ignores most accents, but in these names they're part of the spelling.
test "a search finds a name however it's stored and however it's typed" {
  set_time_limit(120s)
  tab = open_tab("/")
  for spellings in [["Йошкар", "И\u{306}ошкар"], ["かながわ", "かなか\u{3099}わ"]] {
    for stored in spellings {
      open_file(tab, "two.csv", small_csv.replace("Luleå", stored))
      for typed in spellings {
        search(tab, typed)
        expect tab.texts(css(".ranking .home small")) == ["{spellings[0]} · Terraced"]
      }
    }
  }
}

// Lund has an hour more in colder weather, and Luleå is the first home in the file and by name.
test "a file's homes each show all their hours logged, whatever the brush" {
  expect open_tab("/").count(css(".hours")) == 0
  expect tab_with(small_csv).texts(css(".hours")) == ["0.3", "0.3"]

  cold = List.filled_by(
    12,
    i => lund_standby.replace("06:00,standby,-5", "09:{(5 * i).zero_pad(2)},standby,-15"),
  )
  tab = tab_with(file_of(small_rows + cold))
  expect tab.texts(css(".hours")) == ["0.3", "1.3"]
  tab.type("Coldest", "-10")
  expect tab.texts(css(".hours")) == ["1.3"]
  tab.click("Storgatan 1")
  expect tab.has_text(css("dialog header"), "1.3 hours logged")
}

test "the made-up fleet's ranks, efficiencies, losses and settings to check stay as they are" {
  tab = open_tab("/")
  tab.type("Rows per page", "50")
  cells = tab.texts(css(".ranking :is(.address, .efficiency, .amount, .check)"))
  expect cells.chunks(4).map(it => it.join(", ")) == [
    "Åkervägen 15, 2.10, 317, Backup heater start",
    "Sjövägen 20, 2.16, 254, Heating curve",
    "Granstigen 30, 1.98, 222, Defrost timer",
    "Tallbacken 12, 2.24, 203, Heating curve",
    "Granstigen 3, 2.45, 196, Heating curve",
    "Lärkgatan 22, 2.26, 173, Heating curve",
    "Tallbacken 16, 2.74, 160, Heating curve",
    "Lärkgatan 26, 2.64, 159, Heating curve",
    "Tallbacken 14, 2.51, 145, Backup heater start",
    "Smedjegatan 7, 2.70, 130, Heating curve",
    "Ängsgatan 21, 2.57, 121, Defrost timer",
    "Ekstigen 4, 2.64, 108, Backup heater start",
    "Skolgatan 9, 2.29, 106, Defrost timer",
    "Smedjegatan 9, 2.70, 99, Backup heater start",
    "Skolgatan 15, 2.87, 90, Heating curve",
    "Kvarngatan 10, 2.91, 89, Defrost timer",
    "Ekstigen 8, 3.02, 88, Heating curve",
    "Ringvägen 25, 2.76, 86, Defrost timer",
    "Granstigen 1, 2.68, 83, Defrost timer",
    "Ringvägen 29, 3.13, 83, Heating curve",
    "Hagvägen 31, 2.85, 81, Defrost timer",
    "Björkvägen 30, 2.86, 81, Hot water boost",
    "Björkvägen 26, 2.72, 75, Start and stop gap",
    "Skolgatan 11, 2.88, 67, Defrost timer",
    "Ekstigen 6, 2.95, 60, Heating curve",
    "Ringvägen 27, 3.06, 55, Start and stop gap",
    "Granstigen 5, 3.23, 55, Defrost timer",
    "Åkervägen 17, 3.01, 51, Start and stop gap",
    "Kvarngatan 12, 3.27, 50, Start and stop gap",
    "Hagvägen 2, 3.22, 46, Start and stop gap",
    "Åkervägen 19, 3.21, 45, Heating curve",
    "Sjövägen 22, 3.40, 41, Start and stop gap",
    "Ängsgatan 23, 3.22, 40, Start and stop gap",
    "Skolgatan 13, 3.09, 37, Start and stop gap",
    "Björkvägen 1, 3.32, 36, Start and stop gap",
    "Sjövägen 18, 2.70, 18, Nothing stands out",
    "Kvarngatan 8, 2.39, 16, Nothing stands out",
    "Lärkgatan 20, 2.05, 16, Nothing stands out",
    "Björkvägen 28, 2.90, 11, Nothing stands out",
    "Ekstigen 2, 2.15, 10, Nothing stands out",
    "Smedjegatan 5, 2.55, 10, Nothing stands out",
    "Ängsgatan 19, 2.85, 9, Nothing stands out",
    "Sjövägen 16, 2.66, 8, Nothing stands out",
    "Kvarngatan 6, 2.40, 8, Nothing stands out",
    "Åkervägen 13, 2.76, 7, Nothing stands out",
    "Lärkgatan 24, 3.31, 3, Nothing stands out",
    "Ringvägen 23, 2.11, <1, Nothing stands out",
    "Hagvägen 29, 3.13, <1, Nothing stands out",
  ]
}
