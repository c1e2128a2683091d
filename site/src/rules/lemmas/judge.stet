part of judge

// The ledger adds up, so once the other parts are right, the shortfall has to be too.
proof fn shortfall_is_what_is_left(ledger: Ledger, cycle: Cycle, rating: Rating) {
  require cycle.job != :standby and ledger.amount(:standby) == 0
  require ledger.metered == cycle.total and has_true_costs(ledger, cycle, rating)
  claim has_true_shortfall(ledger, cycle, rating)

  (needless, frost) = (cycle.needless_defrost, cycle.frost_defrost)
  five_roundings(
    cycle.total.heat, cycle.spare_backup, cycle.needed_backup, needless.heat, frost.heat, rating,
  )
  backup = cycle.spare_backup + cycle.needed_backup
  shortfall = ledger.amount(:unexplained) + ledger.amount(:short_runs)
  prove cycle.total.electricity - backup - needless.electricity - frost.electricity - shortfall
    == needed_for_rest(
      cycle.total.heat, cycle.spare_backup, cycle.needed_backup, needless.heat, frost.heat, rating,
    )
}

spec fn needed_for_rest(total: Int, a: Int, b: Int, c: Int, d: Int, rating: Rating) -> Int {
  curve_needs(total, rating)
    - curve_needs(a, rating)
    - curve_needs(b, rating)
    - curve_needs(c, rating)
    - curve_needs(d, rating)
}

proof fn five_roundings(total: Int, a: Int, b: Int, c: Int, d: Int, rating: Rating) {
  claim 2
      * (needed_for_rest(total, a, b, c, d, rating) * rating - 100 * (total - a - b - c - d)).abs()
    <= 5 * rating
}
