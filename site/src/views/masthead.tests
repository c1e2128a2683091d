import test_tabs { open_tab, wait }

import ../helpers/cases { lulea_hot_water, lund_heating, small_with }
import ../helpers/screen { heading }
import ../helpers/steps { choose_file }

with test_tabs

test "the page says that it's reading, and then doesn't call the readings made up" {
  tab = open_tab("/")
  expect tab.screen().contains("made-up")
  choose_file(tab, "winter.csv", small_with([
    (lulea_hot_water, "time", "2025-12-31 23:55"),
    (lund_heating, "time", "2026-03-01 00:00"),
  ]))
  expect tab.is_visible("Reading winter.csv…")

  wait(1s)
  expect not tab.is_visible("Reading winter.csv…") and not tab.screen().contains("made-up")
  expect heading(tab) == "winter.csv has 2 homes and 7 readings, from 31 Dec 2025 to 1 Mar 2026."
}
