import test_tabs { css }

import ../helpers/cases { small_csv }
import ../helpers/steps { tab_with }

test "a file's heading and sheets say that the curves are examples, and the sample's don't"
    with test_tabs {
  sentence = "Judged against example curves and house types."
  tab = tab_with(small_csv)
  expect tab.has_text(css(".masthead hgroup"), sentence)
  tab.click(css("tbody tr:first-child .address"))
  expect tab.has_text(css("dialog header"), sentence)
  tab.click("Close")

  tab.click("Show the sample")
  expect not tab.screen().contains(sentence)
  tab.click("Åkervägen 15")
  expect not tab.has_text(css("dialog"), sentence)
}
