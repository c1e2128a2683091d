import test_tabs { css, open_tab }

import ../helpers/figures { cycles_where }
import ../helpers/screen { expect_breakdown, sum_shown }

with test_tabs

test "a few kWh are shown to two decimals, so that a real loss isn't zero" {
  tab = open_tab("/?from=14&to=16")
  expect sum_shown(tab) == "1.57 + 0.42 + 0.00 + 0.58 = 2.57 kWh"
  expect tab.has_text(css("main .equation"), "1.57 kWh for room heating and 0.00 for hot water")
  expect tab.texts(css("main li.step .amount"))
    == ["0.28", "0.00", "0.00", "0.00", "0.14", "0.00", "0.00", "0.47", "0.11"]
}

test "tens of kWh are shown to one decimal, and thousands to none" {
  expect sum_shown(open_tab("/?from=12&to=14")) == "38.5 + 8.9 + 0.0 + 9.3 = 56.7 kWh"
  expect sum_shown(open_tab("/")) == "33,061 + 3,849 + 1,992 + 208 = 39,110 kWh"
}

test "a home's sheet goes by its own use, and its advice does too" {
  tab = open_tab("/?from=14&to=16")
  tab.click("Ekstigen 8")
  expect sum_shown(tab, within: "dialog") == "0.369 + 0.110 + 0.000 + 0.036 = 0.515 kWh"
  expect tab.texts(css(".verdict h3, .cost strong")) == ["Check first: Heating curve", "0.110 kWh"]
}

// Between them, the fleet and its first home are shown to each number of decimals.
test "every line is true to its last digit, as the weather narrows" {
  set_time_limit(120s)
  tab = open_tab("/")
  for low in [10, 12, 14] {
    tab.type("Coldest", "{low}")
    expect_breakdown(tab, "main", cycles_where(_ => true, low: low))

    address = tab.texts(css("button.address"))[0]
    tab.click(address)
    expect_breakdown(tab, "dialog", cycles_where(it => it.address == address, low: low))
    tab.click("Close")
  }
}

// These are 110 and 144 Wh, which come to about 2 kr.
test "a small cost is under 10 kr, in the advice and in the finding" {
  tab = open_tab("/?from=14&to=16")
  tab.click("Ekstigen 8")
  expect tab.texts(css(".cost span")).last() == "under 10 kr a season"

  tab.click("Close")
  tab.click("Lingon Värme")
  expect tab.texts(css(".finding")) == [
    "In 3 homes, bad settings wasted 14% of the electricity, or under 10 kr a season. "
      + "Frost and cold took 0%.",
  ]
}
