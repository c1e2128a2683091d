part of judge

// The ledger adds up, so once the other parts are right, the shortfall has to be too.
proof fn shortfall_is_what_is_left(ledger: Ledger, cycle: Cycle, ratings: Ratings) {
  require cycle.job != :standby and ledger.amount(:standby) == 0
  require ledger.amount(:expected_rooms) + ledger.amount(:expected_tank)
    == curve_needs(cycle.total.heat, ratings.fair)
  require ledger.metered == cycle.total and has_true_costs(ledger, cycle, ratings)
  claim has_true_shortfall(ledger, cycle, ratings)

  (needless, frost) = (cycle.needless_defrost, cycle.frost_defrost)
  six_roundings(
    cycle.total.heat,
    cycle.backup.uncalled_for,
    cycle.backup.needed,
    needless.heat + cycle.backup.catch_up,
    frost.heat,
    ratings.fair,
  )
}

spec fn needed_for_rest(total: Int, a: Int, b: Int, c: Int, d: Int, rating: Rating) -> Int {
  curve_needs(total, rating)
    - curve_needs(a, rating)
    - curve_needs(b, rating)
    - curve_needs(c, rating)
    - curve_needs(d, rating)
}

proof fn six_roundings(total: Int, a: Int, b: Int, c: Int, d: Int, rating: Rating) {
  claim (
    needed_for_rest(total, a, b, c, d, rating) - curve_needs(total - a - b - c - d, rating)
  ).abs() <= 2
}
