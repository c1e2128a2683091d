import test_tabs { BrowserTab, css, open_tab }

with test_tabs

fn sum_in(tab: BrowserTab, within: Str) -> List<Text> { tab.texts(css("{within} .term dd")) }

test "a few kWh are shown to two decimals, so that a real loss isn't zero" {
  tab = open_tab("/?from=14&to=16")
  expect sum_in(tab, "main") == ["1.57", "0.42", "0.00", "0.58", "2.57 kWh"]
  expect tab.has_text(css("main .equation"), "1.57 kWh for room heating and 0.00 for hot water")
  expect tab.texts(css("main li.step .amount"))
    == ["0.28", "0.00", "0.00", "0.00", "0.14", "0.00", "0.00", "0.47", "0.11"]
}

test "tens of kWh are shown to one decimal, and thousands to none" {
  expect sum_in(open_tab("/?from=12&to=14"), "main") == ["38.5", "8.9", "0.0", "9.3", "56.7 kWh"]
  expect sum_in(open_tab("/"), "main") == ["33,061", "3,849", "1,992", "208", "39,110 kWh"]
}

test "a home's sheet goes by its own use, and its advice does too" {
  tab = open_tab("/?from=14&to=16")
  tab.click("Ekstigen 8")
  expect sum_in(tab, "dialog") == ["0.369", "0.110", "0.000", "0.036", "0.515 kWh"]
  expect tab.texts(css(".verdict h3, .cost strong")) == ["Check first: Heating curve", "0.110 kWh"]
}
