part of rows

// With no time given twice, a home's rows have only one order in time.
proof fn same_log(rows: [Row], shuffled: [Row], home: Household) {
  require is_permutation(rows, shuffled)
  require rows.all_distinct(it => (it.home, it.timed.day, it.timed.slot))
  claim if in_time(rows.filter(it => it.home == home)) returns first
      and in_time(shuffled.filter(it => it.home == home)) returns second {
    identical(first, second)
  }

  (own, others) = (rows.filter(it => it.home == home), shuffled.filter(it => it.home == home))
  if in_time(own) returns first and in_time(others) returns second {
    permutation_filter(rows, shuffled, it => it.home == home)
    permutation_map(own, others, it => it.timed)
    prove is_permutation(second, first)
    prove own.all_distinct(it => (it.home, it.timed.day, it.timed.slot))
    prove own.map(it => it.timed).all_distinct(it => (it.day, it.slot))
    permutation_distinct(first, own.map(it => it.timed), it => (it.day, it.slot))

    // So nothing ties, and both sorts end the same.
    permutation_sorted(second, first, (a, b) => (a.day, a.slot) < (b.day, b.slot))
  }
}

proof fn same_homes(rows: [Row], shuffled: [Row]) {
  require is_permutation(rows, shuffled)
  require rows.all_distinct(it => (it.home, it.timed.day, it.timed.slot))
  claim if by_home(rows) returns first and by_home(shuffled) returns second {
    identical(first, second)
  }

  if by_home(rows) returns first and by_home(shuffled) returns second {
    permutation_has_same_items(rows, shuffled)
    same_members_sorted(first.map(it => it.order), second.map(it => it.order), (a, b) => a < b)
    prove every i in 0..first.size { identical(first[i], second[i]) } by {
      same_log(rows, shuffled, first[i].home)
    }
  }
}

// Two homes never tie.
proof fn strictly_in_order(homes: [HomeRows]) {
  require homes.all_distinct(it => it.home) and homes.is_sorted_by(it => it.order)
  require every it in homes { is_order_of(it.order, it.home) }
  claim every b in 0..homes.size {
    every a in 0..b { homes[a].order < homes[b].order }
  }
}
