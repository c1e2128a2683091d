// Adding a file to the ones that are open.
import test_tabs { BrowserTab, css, open_tab, wait }

import ./helpers/cases { a_csv, b_csv, c_csv, file_of, fleet_file, lulea_heating, steady_rows }
import ./helpers/screen { asks_for_file, heading, showing, sum_shown }
import ./helpers/steps { add_readings, choose_file, open_file }

with test_tabs

table contents_of(name: Str) -> Str {
  "a.csv" => a_csv
  "b.csv" => b_csv
  "c.csv" => c_csv
  else    => panic("there's no such file")
}

// Opens the first, and adds the others.
fn tab_of(names: [Str]) -> BrowserTab {
  tab = open_tab("/")
  for i, name in names {
    contents = contents_of(name)
    if i == 0 { open_file(tab, name, contents) } else { add_readings(tab, name, contents) }
  }

  tab
}

fn brush_mild_frost(tab: BrowserTab) {
  tab.type("Warmest", "0")
  tab.type("Coldest", "-10")
}

fn has_mild_frost(tab: BrowserTab) -> Bool {
  tab.value("Coldest") == "-10" and tab.value("Warmest") == "0"
}

test "a home in two files is one home, and its run goes on from one into the other" {
  tab = tab_of(["a.csv"])
  expect showing(tab) == "0.335 kWh"
  expect tab.texts(css(".ranking .check")) == ["Heating curve", "Nothing stands out"]

  add_readings(tab, "b.csv", b_csv)
  expect heading(tab) == "a.csv and b.csv have 2 homes and 7 readings, from 15 Jan 2026."
  expect sum_shown(tab) == "0.785 + 0.145 + 0.000 + 0.010 = 0.940 kWh"
  expect tab.texts(css(".ranking .home small")) == ["Luleå · Terraced", "Lund · 1920s timber"]
  expect tab.texts(css(".ranking .amount")) == ["0.085", "0.060"]
  expect tab.texts(css(".ranking .check")) == ["Heating curve", "Start and stop gap"]
  expect tab.texts(css(".hours")) == ["0.3", "0.3"]

  tab.click(css("tbody tr:first-child .address"))
  expect tab.texts(css("[role=tab]")) == ["Steady heating 1", "Hot water 1"]
  expect tab.has_text(css("dialog"), "06:00 to 06:10")
}

test "three files show the same figures in any order" {
  set_time_limit(120s)
  tab = tab_of(["a.csv", "b.csv", "c.csv"])
  expect heading(tab)
    == "a.csv, b.csv and c.csv have 3 homes and 8 readings, from 15 Jan 2026 to 1 Feb 2026."
  expect sum_shown(tab) == "0.835 + 0.145 + 0.000 + 0.010 = 0.990 kWh"
  expect tab.texts(css(".efficiencies dd"))[0] == "1.78"
  expect tab.texts(css("button.address")) == ["Storgatan 1", "Storgatan 1", "Kyrkogatan 2"]

  for names in [["c.csv", "b.csv", "a.csv"], ["b.csv", "c.csv", "a.csv"]] {
    other = tab_of(names)
    expect heading(other)
      == heading(tab).replace("a.csv, b.csv and c.csv", "{names[0]}, {names[1]} and {names[2]}")
    expect other.texts(css("main, .brushes")) == tab.texts(css("main, .brushes"))
  }
}

// Mitt Rör sorts first, so Syd Energi gets another number in the address.
test "adding keeps the brush and the ticks, and Back takes the file out again" {
  tab = tab_of(["a.csv"])
  tab.click("Syd Energi")
  brush_mild_frost(tab)
  expect showing(tab) == "0.135 kWh, Syd Energi"

  add_readings(tab, "c.csv", c_csv)
  expect tab.texts(css(".installers input + span")) == ["Mitt Rör", "Norr VVS", "Syd Energi"]
  expect showing(tab) == "0.135 kWh, Syd Energi" and has_mild_frost(tab)
  add_readings(tab, "b.csv", b_csv)
  expect showing(tab) == "0.270 kWh, Syd Energi" and has_mild_frost(tab)

  for names in ["a.csv and c.csv have 3 homes", "a.csv has 2 homes"] {
    tab.back()
    expect heading(tab).starts_with(names)
    expect showing(tab) == "0.135 kWh, Syd Energi" and has_mild_frost(tab)
  }

  tab.forward()
  tab.forward()
  expect showing(tab) == "0.270 kWh, Syd Energi"
}

test "a file that's been taken out is no part of what's added next" {
  tab = tab_of(["a.csv", "b.csv"])
  tab.back()
  add_readings(tab, "c.csv", c_csv)
  expect heading(tab).starts_with("a.csv and c.csv have") and showing(tab) == "0.385 kWh"
  add_readings(tab, "a.csv", b_csv)
  expect heading(tab).starts_with("a.csv, c.csv and a.csv have") and showing(tab) == "0.990 kWh"
}

test "a file that disagrees with an earlier one changes nothing but the message" {
  tab = tab_of(["a.csv"])
  brush_mild_frost(tab)
  (screen, address) = (tab.screen(), tab.address())

  add_readings(tab, "copy.csv", b_csv.replace("Syd Energi", "Norr VVS"))
  expect tab.texts(css(".refusal p")) == ["copy.csv was refused. It has 2 bad lines."]
  expect tab.texts(css(".refusal li")) == [4, 5].map(
    line => "Line {line}: installer is “Norr VVS”, but a.csv has “Syd Energi” for this home."
  )
  expect heading(tab) == "a.csv has 2 homes and 3 readings, from 15 Jan 2026."
  expect showing(tab) == "0.135 kWh" and has_mild_frost(tab)
  tab.click("Dismiss")
  expect tab.screen() == screen and tab.address() == address

  // The refused file's good lines are in this one too, and mustn't count as given twice.
  add_readings(tab, "b.csv", b_csv)
  expect showing(tab) == "0.270 kWh"
  add_readings(tab, "again.csv", b_csv)
  expect tab.texts(css(".refusal li"))[0]
    == "Line 2: time is the same as in b.csv, for the same home."
  tab.back()
  expect showing(tab) == "0.135 kWh" and has_mild_frost(tab)
}

test "a week's export is refused if it shares its first reading with the last one's" {
  set_time_limit(120s)
  tab = open_tab("/")
  open_file(tab, "week1.csv", file_of(steady_rows(5, 2017)))
  expect heading(tab) == "week1.csv has 1 home and 2,017 readings, from 5 Jan 2026 to 12 Jan 2026."
  expect showing(tab) == "202 kWh"

  second_week = steady_rows(12, 2016)
  add_readings(tab, "week2.csv", file_of(second_week))
  expect tab.texts(css(".refusal li"))
    == ["Line 2: time is the same as in week1.csv, for the same home."]
  expect showing(tab) == "202 kWh"

  add_readings(tab, "week2.csv", file_of(second_week[1..]))
  expect heading(tab)
    == "week1.csv and week2.csv have 1 home and 4,032 readings, from 5 Jan 2026 to 18 Jan 2026."
  expect showing(tab) == "403 kWh"
}

test "the limit on homes is for the files together" {
  homes = List.filled_by(500, i => lulea_heating.replace("Storgatan 1,Luleå", "Gatan {i},Lund"))
  tab = open_tab("/")
  open_file(tab, "full.csv", file_of(homes))
  add_readings(tab, "c.csv", c_csv)
  expect tab.texts(css(".refusal li"))
    == ["Line 2: address and town make 501 homes, but the files together may have 500."]
  expect heading(tab).starts_with("full.csv has 500 homes")
}

test "opening replaces every file, and a reload or a link asks for them again" {
  set_time_limit(120s)
  sentence = "Judged against example curves and house types."
  tab = tab_of(["a.csv", "b.csv", "c.csv"])
  expect tab.has_text(css(".masthead hgroup"), sentence)
  tab.click("Kyrkogatan 2")
  expect tab.has_text(css("dialog header"), sentence)
  tab.click("Close")

  open_file(tab, "c.csv", c_csv)
  expect heading(tab).starts_with("c.csv has 1 home") and showing(tab) == "0.050 kWh"
  tab.click("Mitt Rör")
  add_readings(tab, "a.csv", a_csv)
  expect tab.is_visible("Add readings") and heading(tab).starts_with("c.csv and a.csv have")
  expect ["csv", "Mitt"].all(it => not tab.address().contains(it))

  friend = open_tab(tab.address(), browser: "friend")
  tab.reload()
  for it in [tab, friend] {
    expect showing(it) == "39,110 kWh" and asks_for_file(it)
    expect not it.screen().contains(sentence) and not it.screen().contains("Add readings")
  }
}

test "what's ticked while a file is read is kept, and a home that's opened is closed" {
  tab = tab_of(["a.csv"])
  choose_file(tab, "c.csv", c_csv, is_adding: true)
  expect tab.is_disabled("Add readings")
  tab.click("Terraced")
  tab.click("Norr VVS")
  tab.click("Storgatan 1")
  expect showing(tab) == "0.200 kWh, Norr VVS, Terraced, Storgatan 1, Luleå"
  wait(1s)
  expect heading(tab).starts_with("a.csv and c.csv") and not tab.is_disabled("Add readings")
  expect showing(tab) == "0.200 kWh, Norr VVS, Terraced"
}

test "a file isn't added if Back leads to other readings while it's read" {
  tab = tab_of(["a.csv", "c.csv"])
  choose_file(tab, "b.csv", b_csv, is_adding: true)
  tab.back()
  wait(1s)
  expect heading(tab).starts_with("a.csv has") and showing(tab) == "0.335 kWh"
  expect tab.texts(css(".refusal p"))
    == ["b.csv was refused. The readings that it was being added to are no longer showing."]
}

// The four steps come to nearly 2,000,000 readings, so they only fit if each file counts once.
test "files may have 500,000 readings together, and Back still takes each one out" {
  set_time_limit(300s)
  tab = open_tab("/")
  open_file(tab, "most.csv", fleet_file(0, 997))
  for slot in 997..=1000 { add_readings(tab, "{slot}.csv", fleet_file(slot, slot + 1)) }
  expect heading(tab).contains("998.csv and 999.csv have 500 homes and 500,000 readings")
  expect tab.texts(css(".refusal li"))
    == ["Line 2: It makes 500,001 readings, but the files together may have 500,000."]

  for metered in ["5,000,000 kWh", "4,995,000 kWh", "4,990,000 kWh", "4,985,000 kWh"] {
    expect tab.texts(css("main .term.total dd")) == [metered]
    tab.back()
  }
}

test "a home is the same however its å is stored in each file" {
  split_town = "Lulea\u{30a}"
  row = file_of([lulea_heating])
  tab = open_tab("/")
  open_file(tab, "first.csv", row)
  add_readings(tab, "copy.csv", row.replace("Luleå", split_town))
  expect tab.has_text(css(".refusal li"), "Line 2")
  expect tab.has_text(css(".refusal li"), "time is the same as in first.csv")
  expect showing(tab) == "0.200 kWh"

  add_readings(tab, "later.csv", row.replace("Luleå", split_town).replace("06:00", "06:05"))
  expect heading(tab) == "first.csv and later.csv have 1 home and 2 readings, from 15 Jan 2026."
  expect showing(tab) == "0.400 kWh"
}
