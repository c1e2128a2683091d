import test_tabs { css, open_tab }

import ../helpers/cases { home_file }
import ../helpers/figures { cycles_where }
import ../helpers/screen { expect_breakdown }
import ../helpers/steps { file_sheet }

with test_tabs

test "a home opens with its own breakdown, for the weather that's brushed" {
  tab = open_tab("/")
  tab.type("Warmest", "-4")
  tab.click("Åkervägen 15")
  expect tab.texts(css("dialog h2")) == ["Åkervägen 15, Umeå"]
  expect tab.has_text(css("dialog header"), "Installed by Kottes VVS · −22 to −4")
  expect_breakdown(tab, "dialog", cycles_where(it => it.address == "Åkervägen 15", high: -4))

  tab.click("Close")
  expect tab.count(css("dialog")) == 0 and tab.is_focused("Åkervägen 15")
  tab.click("Sjövägen 20")
  expect tab.texts(css("dialog h2")) == ["Sjövägen 20, Uppsala"]
  tab.press("escape")
  expect tab.count(css("dialog")) == 0
}

test "real cold is below 0 °C, or while an iced coil is defrosted" {
  for (reading, early, cold) in [
    ("06:00,rooms,0,35,625,164,500,off", "0.368", "0.000"),
    ("06:00,rooms,-0.1,35,625,164,500,off", "0.000", "0.368"),
    ("06:00,rooms,5,25,-100,80,500,iced_coil", "0.000", "0.411"),
  ] {
    tab = file_sheet(home_file([reading]))
    expect tab.texts(css("dialog .step:is(.part-early_backup, .part-cold_backup) .amount"))
      == [early, cold]
  }
}
