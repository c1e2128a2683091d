test "a curve gives its own figures at the grid's points" {
  expect supplied.rooms.at(-250, 250) == 235
  expect supplied.rooms.at(50, 350) == 440
  expect supplied.rooms.at(150, 650) == 270
  expect supplied.hot_water.at(50, 550) == 240
}

test "a curve is read in straight lines between its points" {
  expect supplied.rooms.at(0, 350) == 380
  expect supplied.rooms.at(-50, 375) == 305

  // This is halfway between 290 at -5 °C and 393 at 5 °C.
  expect supplied.rooms.at(0, 400) == 342
}

test "a curve holds its edge's value beyond the grid" {
  expect supplied.rooms.at(-400, 100) == 235
  expect supplied.rooms.at(300, 900) == 270
}

test "hotter water and colder air never raise efficiency" {
  for curve in [supplied.rooms, supplied.hot_water] {
    for outdoor in -260..160 {
      for water in 240..660 {
        expect curve.at(outdoor, water + 1) <= curve.at(outdoor, water)
        expect curve.at(outdoor - 1, water) <= curve.at(outdoor, water)
      }
    }
  }
}

expect electricity_for(1000, 250) == 400
expect rated_output(0) == 625 and rated_output(-150) == 462
