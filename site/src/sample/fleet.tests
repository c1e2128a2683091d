import ../rules/readings { readings_per_day }

test "every home has an address of its own" {
  expect Set.of(List.filled_by(home_count, id => home_of(id).address)).size == home_count
}

test "a day's readings are the same each time that they're made" {
  expect readings_of(7, 12) == readings_of(7, 12)
  expect readings_of(7, 12) != readings_of(7, 13)
  expect readings_of(7, 12).size == readings_per_day
}

test "each home's cycles hold all that its meters counted" {
  for log in judged_fleet() {
    var metered = 0
    for day in 0..days_logged {
      metered += readings_of(log.home.id, day).sum(it => it.pump.electricity + it.backup)
    }

    expect log.cycles.sum(it => it.ledger.amounts.sum()) == metered
  }
}
