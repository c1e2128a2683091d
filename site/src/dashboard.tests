// Changing from one fleet to another.
import test_tabs { BrowserTab, css, open_tab, wait }

import ./helpers/cases { file_of, fleet_file, lulea_heating, lund_heating, small_csv, small_with }
import ./helpers/screen { asks_for_file, heading, showing }
import ./helpers/steps { choose_file, open_file, tab_with }

with test_tabs

// Its installers come in the other order, so a brush that was carried over would pick the wrong
// home.
fn other_file() -> Text {
  small_with([(lulea_heating, "electricity", "260")]).replace("Norr", "Väst")
}

test "a file opens unbrushed, Back undoes a tick, and a reload asks for the file" {
  tab = open_tab("/")
  tab.click("Kottes VVS")
  tab.click("Åkervägen 15")
  tab.click("Close")
  open_file(tab, "small.csv", small_csv)
  expect showing(tab) == "0.940 kWh" and tab.count(css("button.address")) == 2

  tab.click("Norr VVS")
  expect showing(tab) == "0.670 kWh, Norr VVS"
  tab.back()
  expect showing(tab) == "0.940 kWh" and tab.count(css("button.address")) == 2

  tab.click(css("tbody tr:nth-child(2) .address"))
  expect showing(tab) == "0.940 kWh, Storgatan 1, Lund" and not asks_for_file(tab)
  tab.reload()
  expect showing(tab) == "39,110 kWh" and asks_for_file(tab)
}

test "a copied link has nothing of the file's, and brushes nothing in the sample" {
  set_time_limit(120s)
  tab = tab_with(small_csv)
  tab.click("Syd Energi")
  tab.click("1920s timber")
  tab.type("Warmest", "0")
  tab.click("Storgatan 1")
  expect ["small", "Syd", "Storgatan", "Lund"].all(it => not tab.address().contains(it))
  expect tab.stored_keys(:local).is_empty()

  friend = open_tab(tab.address(), browser: "friend")
  expect showing(friend) == "39,110 kWh" and asks_for_file(friend)
  friend.click("Kottes VVS")
  expect friend.address() == "/?installers=kotte" and not asks_for_file(friend)
}

test "Back and Forward show each fleet with its own brush and home" {
  set_time_limit(120s)
  tab = open_tab("/?installers=kotte&home=33")
  first = showing(tab)
  tab.click("Close")
  kotte = showing(tab)
  expect first == "{kotte}, Åkervägen 15, Umeå"

  open_file(tab, "small.csv", small_csv)
  tab.click("Norr VVS")
  open_file(tab, "small.csv", other_file())
  tab.click("Terraced")
  tab.click("Show the sample")
  steps = [
    kotte,
    "0.940 kWh",
    "0.670 kWh, Norr VVS",
    "1.00 kWh",
    "0.730 kWh, Terraced",
    "39,110 kWh",
  ]
  for i, step in reverse steps {
    expect showing(tab) == step and not asks_for_file(tab)
    if i > 0 { tab.back() }
  }

  for step in steps[1..] {
    tab.forward()
    expect showing(tab) == step
  }
}

test "a slider's moves in two fleets are two steps" {
  tab = open_tab("/")
  tab.type("Warmest", "0")
  open_file(tab, "small.csv", small_csv)
  expect tab.value("Warmest") == "16"
  tab.type("Warmest", "-10")
  for warmest in ["-10", "16", "0"] {
    expect tab.value("Warmest") == warmest
    tab.back()
  }
}

test "a step from before a reload doesn't fit a file that's opened after it" {
  tab = tab_with(small_csv)
  tab.click("Norr VVS")
  tab.reload()
  open_file(tab, "small.csv", other_file())
  expect showing(tab) == "1.00 kWh" and not asks_for_file(tab)
  tab.back()
  expect showing(tab) == "39,110 kWh" and asks_for_file(tab)
}

test "a home that's opened while a file is read is closed, and a search is cleared" {
  tab = open_tab("/")
  tab.type("Find a home", "Åkervägen")
  wait(1s)
  choose_file(tab, "small.csv", small_csv)
  tab.click("Åkervägen 15")
  expect tab.count(css("dialog")) == 1
  wait(1s)
  expect showing(tab) == "0.940 kWh" and tab.count(css("button.address")) == 2
}

test "a drag that's under way when the fleet changes is dropped" {
  tab = tab_with(small_csv)
  tab.point_at(css(".weather .chart"), 20.0, 20.0)
  tab.pointer_down()
  expect tab.texts(css("h3 output")) != ["All weather"]
  tab.back()
  tab.pointer_up()
  expect showing(tab) == "39,110 kWh" and tab.address() == "/"
}

test "the last choice wins over a file that's still being read" {
  tab = open_tab("/")
  choose_file(tab, "other.csv", other_file())
  open_file(tab, "small.csv", small_csv)
  wait(1s)
  expect showing(tab) == "0.940 kWh"

  choose_file(tab, "other.csv", other_file())
  tab.click("Show the sample")
  expect tab.is_focused("Open readings")
  wait(1s)
  expect showing(tab) == "39,110 kWh" and tab.address() == "/"
}

// Opens this, a file of 500,000 readings and one of a single reading, and then goes Back twice.
fn back_at_first_of_three(first: Str) -> BrowserTab {
  tab = open_tab("/")
  open_file(tab, "first.csv", first)
  open_file(tab, "second.csv", fleet_file(0, 1000))
  open_file(tab, "third.csv", file_of([lund_heating]))
  expect heading(tab).starts_with("third.csv has 1 home and 1 reading,")
  tab.back()
  expect heading(tab).starts_with("second.csv has 500 homes and 500,000 readings,")
  tab.back()
  tab
}

test "the oldest file is forgotten when there would be 1,000,001 readings in memory" {
  set_time_limit(600s)
  tab = back_at_first_of_three(fleet_file(0, 1000))
  expect showing(tab) == "39,110 kWh" and asks_for_file(tab)
}

test "no file is forgotten with 1,000,000 readings in memory" {
  set_time_limit(600s)
  without_last_row = fleet_file(0, 1000).trim().cut_last('\n').0
  tab = back_at_first_of_three(without_last_row)
  expect heading(tab).starts_with("first.csv has 500 homes and 499,999 readings,")
  expect not asks_for_file(tab)
}
