import test_tabs { becomes_true, css, open_tab }

import ../helpers/screen { plain_texts, sum_shown }
import ../helpers/steps { open_file }
import ../rules/rows { gather }
import ./contents { read_rows }

test "every made-up reading is read back from the sample's file, for its own home" {
  set_time_limit(120s)
  gathered = gather(read_rows(sample_file()))
  expect gathered.logs.size == fleet.home_count
  for made in fleet.judged_fleet() {
    log = gathered.logs.first_where(it => it.home.address == made.home.address)
      else panic("it's lost")
    expect log.home.town == made.home.town and log.home.installer.label == made.home.installer.label
    expect gathered.stretches[log.home.id] == fleet.stretches_at(made.home.id)
    expect log.cycles == made.cycles
  }
}

test "the downloaded sample has the same figures, but its kronor are for the logged days"
    with test_tabs {
  set_time_limit(300s)
  tab = open_tab("/")
  tab.click("Download the sample")
  expect becomes_true(60s, () => not tab.is_disabled("Download the sample"))
  [saved] = tab.downloads() else panic("one file is saved")
  open_file(tab, saved.name, saved.body)

  expect tab.texts(css(".source"))
    == ["heat-pump-sample.csv has 48 homes and 387,072 readings, from 8 Oct 2025 to 15 Apr 2026."]
  expect sum_shown(tab) == "33,061 + 3,849 + 1,992 + 208 = 39,110 kWh"
  expect plain_texts(tab, ".finding")[0].contains("about 7,700 kr on the logged days.")
  tab.type("Rows per page", "50")
  expect tab.texts(css(".ranking .amount"))[..3] == ["317", "254", "222"]
  expect tab.texts(css(".hours")) == List.filled(48, Text("672.0"))

  for cost in ["about 310 kr on the logged days", "about 2,200 kr a season"] {
    tab.click("Åkervägen 15")
    advice = plain_texts(tab, ".cost > *")
    expect advice[0] == "157 kWh" and advice[3] == cost
    tab.click("Close")
    if tab.is_visible("Show the sample") { tab.click("Show the sample") }
  }
}
