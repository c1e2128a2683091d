part of datasheet

// Blending two rounded figures, and rounding again, is off by at most two halves.
proof fn two_roundings(
  rating: Int,
  colder: Int,
  warmer: Int,
  exact_colder: Int,
  exact_warmer: Int,
  down: Int,
) {
  require 0 <= down <= 100
  require (100 * colder - exact_colder).abs() <= 50 and (100 * warmer - exact_warmer).abs() <= 50
  require (100 * rating - weighted(colder, warmer, down)).abs() <= 50
  claim (10_000 * rating - weighted(exact_colder, exact_warmer, down)).abs() <= 10_000
}

// Between the grid's points too, the same heat never takes less electricity with hotter water.
pub proof fn hotter_water_costs_more(
  curve: Curve,
  outdoor: Tenths,
  cool: Tenths,
  hot: Tenths,
  heat: Int,
) {
  require cool <= hot and heat >= 0
  claim if curve.at(outdoor, cool) returns better and curve.at(outdoor, hot) returns worse {
    curve_needs(heat, better) <= curve_needs(heat, worse)
  }

  if curve.at(outdoor, cool) returns better and curve.at(outdoor, hot) returns worse {
    (row, down) = locate(outdoor - first_outdoor)
    row_falls(curve, row, cool, hot)
    row_falls(curve, row + 1, cool, hot)
    blend_keeps_order(
      along_row(curve, row, hot),
      along_row(curve, row + 1, hot),
      along_row(curve, row, cool),
      along_row(curve, row + 1, cool),
      down,
    )
    prove worse <= better
  }
}

spec fn along_row(curve: Curve, row: Int, water: Tenths) -> Rating {
  (column, across) = locate(water.clamp(250, 650) - first_water)
  blend(curve.grid[row][column], curve.grid[row][column + 1], across)
}

proof fn row_falls(curve: Curve, row: Int, cool: Tenths, hot: Tenths) {
  require 0 <= row < 5 and cool <= hot
  claim along_row(curve, row, hot) <= along_row(curve, row, cool)
}

proof fn blend_keeps_order(a: Rating, b: Rating, c: Rating, d: Rating, along: Tenths) {
  require a <= c and b <= d and 0 <= along <= grid_step
  claim blend(a, b, along) <= blend(c, d, along)
}
