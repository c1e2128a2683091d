part of rows

// With no time given twice, a home's rows have only one order in time.
proof fn same_log(rows: [Row], shuffled: [Row], home: Household) {
  require is_permutation(rows, shuffled)
  require rows.all_distinct(it => (it.home, it.timed.day, it.timed.slot))
  claim if in_time(rows.filter(it => it.home == home)) returns first
      and in_time(shuffled.filter(it => it.home == home)) returns second {
    identical(first, second)
  }

  (own, others) = (rows.filter(it => it.home == home), shuffled.filter(it => it.home == home))
  if in_time(own) returns first and in_time(others) returns second {
    permutation_filter(rows, shuffled, it => it.home == home)
    permutation_map(own, others, it => it.timed)
    prove is_permutation(second, first)
    prove own.all_distinct(it => (it.home, it.timed.day, it.timed.slot))
    prove own.map(it => it.timed).all_distinct(it => (it.day, it.slot))
    permutation_distinct(first, own.map(it => it.timed), it => (it.day, it.slot))

    // So nothing ties, and both sorts end the same.
    permutation_sorted(second, first, (a, b) => (a.day, a.slot) < (b.day, b.slot))
  }
}

proof fn same_homes(rows: [Row], shuffled: [Row]) {
  require is_permutation(rows, shuffled)
  require rows.all_distinct(it => (it.home, it.timed.day, it.timed.slot))
  claim if by_home(rows) returns first and by_home(shuffled) returns second {
    identical(first, second)
  }

  if by_home(rows) returns first and by_home(shuffled) returns second {
    permutation_has_same_items(rows, shuffled)
    same_members_sorted(first.map(it => it.order), second.map(it => it.order), (a, b) => a < b)
    prove every i in 0..first.size { identical(first[i], second[i]) } by {
      same_log(rows, shuffled, first[i].home)
    }
  }
}

// Two homes never tie.
proof fn strictly_in_order(homes: [HomeRows]) {
  require homes.all_distinct(it => it.home) and homes.is_sorted_by(it => it.order)
  require every it in homes { is_order_of(it.order, it.home) }
  claim every b in 0..homes.size {
    every a in 0..b { homes[a].order < homes[b].order }
  }
}

spec fn HomeRows.count_of(self, row: Row) -> Int {
  if @home == row.home { @log.count_of(row.timed) } else { 0 }
}

proof fn count_in_logs(fleet: Gathered, homes: [HomeRows], row: Row) {
  require fleet.logs.size == homes.size and fleet.stretches.size == homes.size
  require every id, log in fleet.logs {
    log.home.id == id
      and household_of(log.home) == homes[id].home
      and fleet.stretches[id].flat_map(it => it.placed()) == placed(homes[id].log)
  }

  claim times_held(row, fleet.logs, fleet.stretches) == homes.sum(it => it.count_of(row))

  prove every id, log in fleet.logs {
    times_logged(row, log.home, fleet.stretches[id]) == homes[id].count_of(row)
  }
}

proof fn count_in_home(home: HomeRows, rows: [Row], row: Row) {
  require is_permutation(home.log, rows.filter(it => it.home == home.home).map(it => it.timed))
  claim home.count_of(row) == if home.home == row.home { rows.count_of(row) } else { 0 }

  own = rows.filter(it => it.home == home.home)
  permutation_count_of(home.log, own.map(it => it.timed), row.timed)
}

// Only a row's own home has it.
proof fn count_in_homes(homes: [HomeRows], rows: [Row], row: Row) {
  require homes.all_distinct(it => it.home)
  require every home in homes {
    is_permutation(home.log, rows.filter(it => it.home == home.home).map(it => it.timed))
  }

  claim homes.sum(it => it.count_of(row))
    == if homes.any(it => it.home == row.home) { rows.count_of(row) } else { 0 }

  if homes.size > 0 {
    count_in_homes(homes[..homes.size - 1], rows, row)
    count_in_home(homes[homes.size - 1], rows, row)
  }
}
