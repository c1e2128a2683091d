import test_tabs { css, open_tab }

test "the maker's curves are drawn from the datasheet" with test_tabs {
  tab = open_tab("/")

  // The chart runs from 6.00 at its top to 1.00, so 1.95 is 81% down and 5.90 is 2%.
  expect tab.attribute(css(".rooms-sheet svg:first-of-type polyline"), "points")
    == "0,81 25,70 50,56 75,32 100,2"
  expect tab.attribute(css(".tank-sheet svg:last-of-type polyline"), "points")
    == "0,95 25,89 50,82 75,72 100,59"
}

test "the method says what real cold is, and what's far from the curve" with test_tabs {
  tab = open_tab("/")
  expect tab.has_text(
    css(".method"),
    "0\u{a0}°C or warmer, the rest of the backup heat is a setting's",
  )
  expect tab.has_text(css(".method"), "in either direction, is over a quarter of what was metered")
}
