import test_tabs { css, open_tab }

import ../helpers/cases { header }

with test_tabs

test "the page explains each column of a file" {
  tab = open_tab("/")
  tab.click("What goes in a file of readings")
  expect tab.texts(css(".file-help dt")).join(",") == header
  expect tab.texts(css(".file-help dd"))[5]
    == "What the pump was doing. Give rooms, hot_water or standby."
  expect tab.has_text(css(".file-help"), "500,000 readings, 500 homes and 50 installers")
  expect tab.has_text(css(".file-help"), "limits are then for all of them together")
}
