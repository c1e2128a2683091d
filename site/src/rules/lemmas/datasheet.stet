part of datasheet

// Blending two rounded figures, and rounding again, is off by at most two halves.
proof fn two_roundings(
  rating: Int,
  colder: Int,
  warmer: Int,
  exact_colder: Int,
  exact_warmer: Int,
  down: Int,
) {
  require 0 <= down <= 100
  require (100 * colder - exact_colder).abs() <= 50 and (100 * warmer - exact_warmer).abs() <= 50
  require (100 * rating - weighted(colder, warmer, down)).abs() <= 50
  claim (10_000 * rating - weighted(exact_colder, exact_warmer, down)).abs() <= 10_000
}
