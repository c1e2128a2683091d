// The advice in a home's sheet.
import test_tabs { BrowserTab, css, open_tab }

import ../helpers/cases { home_file, small_csv }
import ../helpers/screen { plain_texts, sum_shown }
import ../helpers/steps { file_sheet, open_home, sample_sheet, tab_with }

with test_tabs

fn verdict(tab: BrowserTab) -> List<Text> {
  plain_texts(tab, ".verdict h3, .verdict .reason, .cost > *")
}

test "the advice changes with the weather" {
  tab = open_tab("/")
  open_home(tab, "Åkervägen 15")
  expect verdict(tab)[0] == "Check first: Backup heater start"
  tab.click("Close")
  tab.type("Coldest", "-2")
  open_home(tab, "Åkervägen 15")
  expect verdict(tab)[0] == "Check first: Heating curve"
}

// Lärkgatan 22 was made up with its water 12.3 degrees too hot.
test "overheated water is shown against what the house needs" {
  expect verdict(sample_sheet("Lärkgatan 22")) == [
    "Check first: Heating curve",
    "In the heating runs that were too hot, with −5 °C outside on average, "
      + "the radiator water averaged 49 °C, where 37 °C would have kept this house warm. "
      + "Lower the curve a step at a time, with the radiator valves open.",
    "173 kWh",
    "on the logged days",
    "20% of the bill",
    "about 2,420 kr a season",
  ]
}

test "the heater, the timer, the gap and the boost each come with their own evidence" {
  expect verdict(sample_sheet("Ekstigen 4"))[1].starts_with(
    "The backup heater made 165 kWh of heat that the cold didn't call for, on the logged days."
  )
  expect verdict(sample_sheet("Granstigen 1"))[1].contains("79% went on a coil with no ice")
  expect verdict(sample_sheet("Björkvägen 26"))[1]
    .contains("under 20 minutes in 1,240 of 1,357 heating runs")

  // The tank is heated twice a day. This home's other slip isn't in the cost.
  boosted = verdict(sample_sheet("Björkvägen 30"))
  expect boosted[1].contains("in 56 of 56 hot water runs") and boosted[2] == "52 kWh"
}

test "a home that's only cold gets no visit" {
  expect verdict(sample_sheet("Ringvägen 23")) == [
    "No setting stands out",
    "None cost as much as 3% of the bill. Frost and cold took 13%, which a visit wouldn't change.",
  ]
}

test "under a weather brush, a share is of the bill in that weather" {
  tab = open_tab("/?from=14&to=16")
  tab.click("Ekstigen 8")
  expect verdict(tab)[2..] == [
    "0.110 kWh",
    "on the logged days",
    "21% of the bill in this weather",
    "under 10 kr a season",
  ]

  tab.visit("/?to=-10")
  open_home(tab, "Ringvägen 23")
  expect verdict(tab)[1].starts_with("None cost as much as 3% of the bill in this weather. ")
}

test "ticking an installer or a house type leaves a home's whole bill" {
  tab = open_tab("/?installers=tjader&houses=terraced")
  tab.click("Lärkgatan 22")
  expect verdict(tab)[4] == "20% of the bill"
}

// Its settings cost 317 kWh in all, which would be 4,440 kr.
test "the advice's kWh, share and kronor are the advised setting's alone" {
  shown = verdict(sample_sheet("Åkervägen 15"))
  expect shown[0] == "Check first: Backup heater start"
  expect shown[2..]
    == ["157 kWh", "on the logged days", "12% of the bill", "about 2,200 kr a season"]
}

test "a file's kronor are for the logged days, and nothing speaks of a season" {
  tab = tab_with(small_csv)
  expect plain_texts(tab, ".finding")[0].contains("or under 10 kr on the logged days.")
  expect not tab.screen().contains("season")

  tab.click(css("tbody tr:first-child .address"))
  expect verdict(tab)[2..]
    == ["0.065 kWh", "on the logged days", "10% of the bill", "under 10 kr on the logged days"]
}

test "a heater that heats the tank in July is put down to the boost" {
  tab = file_sheet(home_file(["06:00,hot_water,25,55,750,246,500,off"]))
  expect sum_shown(tab) == "0.410 + 0.336 + 0.000 + 0.000 = 0.746 kWh"
  expect verdict(tab)[0] == "Check first: Hot water boost"
  expect verdict(tab)[1].contains("took over in 1 of 1 hot water run.")
  expect tab.count(css(".block.part-tank_boost")) == 1
  expect tab.count(css(".block.part-cold_backup")) == 0
}

test "a heater that heats the rooms in mild weather has started early" {
  tab = file_sheet(home_file(["06:00,rooms,12,29,750,118,500,off"]))
  expect sum_shown(tab) == "0.196 + 0.422 + 0.000 + 0.000 = 0.618 kWh"
  expect verdict(tab)[0] == "Check first: Backup heater start"
  expect verdict(tab)[1].contains("made 0.500 kWh of heat that the cold didn't call for")
}

const lower_it = "Lower the curve a step at a time, with the radiator valves open."
const lower_some = "Other runs were too cool, so lower it only where it's too hot."

// At -20 °C this house needs 53 °C water.
test "the reason covers just the runs that were too hot, and the remedy minds the cool ones" {
  set_time_limit(120s)
  reason = "In the heating runs that were too hot, with 5 °C outside on average, the radiator "
    + "water averaged 42 °C, where 34 °C would have kept this house warm."
  for (cold_run, remedy) in [
    ("06:00,rooms,-20,42,400,203,0,off", lower_some),
    ("06:00,rooms,-20,50.9,400,230,0,off", lower_some),
    ("06:00,rooms,-20,51,400,230,0,off", lower_it),
    ("06:00,rooms,-20,53,400,230,0,off", lower_it),
    ("06:00,hot_water,-20,42,400,203,0,off", lower_it),
  ] {
    tab = file_sheet(home_file([cold_run, "12:00,rooms,5,42,400,107,0,off"]))
    expect verdict(tab)[..3] == ["Check first: Heating curve", "{reason} {remedy}", "0.018 kWh"]
  }
}

test "a cool run that's outside the brush doesn't change the remedy" {
  tab = tab_with(home_file(["06:00,rooms,-20,42,400,203,0,off", "12:00,rooms,5,42,400,107,0,off"]))
  tab.type("Coldest", "0")
  tab.click("Storgatan 1")
  expect verdict(tab)[1].ends_with(lower_it)
}

test "two water temperatures that would read the same get a decimal" {
  barely = List.filled_by(11, i => "07:{(5 * i).zero_pad(2)},rooms,15,27.1,10,1,0,off")
  readings = ["06:00,rooms,15,30,700,104,0,off"] + barely.map(it => it[..])
  tab = file_sheet(home_file(readings, house: "Low-energy"))
  expect verdict(tab)[1].contains("averaged 27.3 °C, where 27.0 °C would have kept this house warm")
}

test "a made-up home that's always too hot is still told to lower its curve" {
  expect verdict(sample_sheet("Sjövägen 20"))[1]
    .ends_with("averaged 47 °C, where 36 °C would have kept this house warm. {lower_it}")
}

// Its heater made 48,391 Wh that the compressor had room for.
test "the advice's evidence has the decimals of its sheet" {
  tab = open_tab("/?from=-8&to=-6")
  open_home(tab, "Ekstigen 4")
  expect tab.has_text(css(".verdict .reason"), "The backup heater made 48.4 kWh of heat")
}
