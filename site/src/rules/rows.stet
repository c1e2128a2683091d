// Gathers a file's rows into its homes.
import extra/text_order

import ./brush { Choice, all_weather }
import ./homes { Home, HomeLog, Installer }
import ./houses { House }
import ./stretches { Stretch, Timed, log_of, placed, stretches_of }
import ./totals { combine, home_totals, rank }

part lemmas/rows

// What a row says of its home. A file is refused unless the first two settle the others.
pub data Household { address: Text, town: Text, installer: Text, house: House }

pub data Row { home: Household, timed: Timed }

// A home's id is its position in both `logs` and `stretches`.
pub data Gathered {
  installers: List<Installer>,
  logs: List<HomeLog>,
  stretches: List<List<Stretch>>,
}

type Order = (Text, Text, Text, Text, Text, Int)

data HomeRows { home: Household, order: Order, log: List<Timed> }

pub fn gather(rows: [Row]) -> Gathered {
  // Between them, the homes have all that the file's meters counted.
  claim result.logs.sum(log => log.cycles.sum(it => it.ledger.metered.electricity))
    == rows.sum(it => it.timed.reading.used())
  claim result.logs.sum(log => log.cycles.sum(it => it.ledger.metered.heat))
    == rows.sum(it => it.timed.reading.made())

  // Each home's cycles are made from its own rows and no others, and so are its charts.
  claim result.stretches.size == result.logs.size
  claim every id, log in result.logs {
    log.home.id == id
      and result.stretches[id]
        == stretches_of(in_time(rows.filter(it => it.home == household_of(log.home))))
      and log.cycles == HomeLog(log.home, result.stretches[id]).cycles
  }

  // No home is there twice, and they're in order of address and then town.
  claim every b in 0..result.logs.size {
    every a in 0..b {
      order_of(household_of(result.logs[a].home)) < order_of(household_of(result.logs[b].home))
    }
  }

  // Nothing else depends on the rows.
  claim identical(result, judge_homes(by_home(rows)))

  judge_homes(by_home(rows))
}

// The rows that were gathered, so that a file needn't be held twice to be joined to others.
pub fn rows_in(logs: [HomeLog], stretches: [List<Stretch>]) -> List<Row> {
  claim every row: Row { result.count_of(row) == times_held(row, logs, stretches) }

  var rows = List<Row>()
  for log in logs { rows.append(rows_of_home(log.home, stretches[log.home.id])) }
  rows
}

// How many times these homes have this very reading, at its time and for its home.
pub spec fn times_held(row: Row, logs: [HomeLog], stretches: [List<Stretch>]) -> Int {
  logs.sum(log => times_logged(row, log.home, stretches.get(log.home.id) else []))
}

spec fn times_logged(row: Row, home: Home, stretches: [Stretch]) -> Int {
  if row.home != household_of(home) { return 0 }
  stretches
    .flat_map(it => it.placed())
    .count_of((Int(row.timed.day), Int(row.timed.slot), row.timed.reading))
}

fn rows_of_home(home: Home, stretches: [Stretch]) -> List<Row> {
  claim every row: Row { result.count_of(row) == times_logged(row, home, stretches) }

  Home { address, town, installer, house, .. } = home
  household = Household { address, town, installer: installer.label, house }
  log_of(stretches).map(timed => Row { home: household, timed })
}

spec fn household_of(home: Home) -> Household {
  Household {
    address: home.address,
    town: home.town,
    installer: home.installer.label,
    house: home.house,
  }
}

fn by_home(rows: [Row]) -> List<HomeRows> {
  claim every it in result { it.log == in_time(rows.filter(row => row.home == it.home)) }
  claim every it in result {
    it.order == order_of(it.home) and is_order_of(it.order, it.home)
  }

  claim every it in result { rows.any(row => row.home == it.home) }
  claim every row in rows { result.any(it => it.home == row.home) }
  claim every b in 0..result.size {
    every a in 0..b { result[a].order < result[b].order }
  }

  claim result.sum(home => home.log.sum(it => it.reading.used()))
    == rows.sum(it => it.timed.reading.used())
  claim result.sum(home => home.log.sum(it => it.reading.made()))
    == rows.sum(it => it.timed.reading.made())

  groups = rows.group_by(it => it.home)
  proof sum_by_groups(rows, it => it.home, groups, it => it.timed.reading.used())
  proof sum_by_groups(rows, it => it.home, groups, it => it.timed.reading.made())
  homes = groups.map((home, own) => HomeRows { home, order: order_of(home), log: in_time(own) })
  prove homes.all_distinct(it => it.home)
  prove homes.sum(home => home.log.sum(it => it.reading.used()))
    == rows.sum(it => it.timed.reading.used())
  prove homes.sum(home => home.log.sum(it => it.reading.made()))
    == rows.sum(it => it.timed.reading.made())
  spec unsorted = homes
  in_order = homes.sorted_by(it => it.order)
  proof permutation_distinct(in_order, unsorted, it => it.home)
  proof strictly_in_order(in_order)
  in_order
}

// The ranking keeps this order among homes that lost the same. It's the order of its column of
// homes, and names that tie in that go by their bytes.
fn order_of(home: Household) -> Order {
  claim is_order_of(result, home)

  (
    text_order.sort_key(home.address),
    text_order.sort_key(home.town),
    home.address,
    home.town,
    home.installer,
    Int(home.house),
  )
}

spec fn is_order_of(order: Order, home: Household) -> Bool {
  order.2 == home.address
    and order.3 == home.town
    and order.4 == home.installer
    and order.5 == Int(home.house)
}

fn in_time(rows: [Row]) -> List<Timed> {
  claim is_permutation(result, rows.map(it => it.timed))
  claim result.is_sorted_by(it => (it.day, it.slot))
  claim result.sum(it => it.reading.used()) == rows.sum(it => it.timed.reading.used())
  claim result.sum(it => it.reading.made()) == rows.sum(it => it.timed.reading.made())

  rows.map(it => it.timed).sorted_by(it => (it.day, it.slot))
}

fn judge_homes(homes: [HomeRows]) -> Gathered {
  claim result.logs.size == homes.size and result.stretches.size == homes.size
  claim every id, log in result.logs {
    log.home.id == id
      and household_of(log.home) == homes[id].home
      and result.stretches[id] == stretches_of(homes[id].log)
      and log.cycles == HomeLog(log.home, result.stretches[id]).cycles
  }

  claim every id, own in result.stretches {
    own.flat_map(it => it.placed()) == placed(homes[id].log)
  }

  claim result.logs.sum(log => log.cycles.sum(it => it.ledger.metered.electricity))
    == homes.sum(home => home.log.sum(it => it.reading.used()))
  claim result.logs.sum(log => log.cycles.sum(it => it.ledger.metered.heat))
    == homes.sum(home => home.log.sum(it => it.reading.made()))

  installers = installers_of(homes.map(it => it.home.installer))
  var logs = List<HomeLog>(), stretches = List<List<Stretch>>()
  for id, it in homes {
    own = stretches_of(it.log)
    logs.push(HomeLog(home_of(id, it.home, installers), own))
    stretches.push(own)
  }

  Gathered { installers, logs, stretches }
}

// With no brush, metered use is the file's electricity plus its backup, and likewise its heat.
pub proof fn shows_all_that_was_metered(rows: [Row]) {
  claim if gather(rows) returns fleet
      and home_totals(fleet.logs, all_weather) returns each_home
      and rank(each_home, Choice {}) returns ranking
      and combine(ranking) returns shown {
    shown.metered.electricity
        == rows.sum(it => it.timed.reading.pump.electricity + it.timed.reading.backup)
      and shown.metered.heat == rows.sum(it => it.timed.reading.pump.heat + it.timed.reading.backup)
  }

  if gather(rows) returns fleet { totals.shows_all_without_a_brush(fleet.logs) }
}

// A file that gives one home the same time twice is refused.
pub proof fn order_changes_nothing(rows: [Row], shuffled: [Row]) {
  require is_permutation(rows, shuffled)
  require rows.all_distinct(it => (it.home, it.timed.day, it.timed.slot))
  claim if gather(rows) returns first and gather(shuffled) returns second {
    identical(first, second)
  }

  same_homes(rows, shuffled)
}

// No row is lost, repeated or changed by being gathered.
pub proof fn holds_each_row(rows: [Row], row: Row) {
  claim if gather(rows) returns fleet {
    times_held(row, fleet.logs, fleet.stretches) == rows.count_of(row)
  }

  if gather(rows) returns fleet and by_home(rows) returns homes {
    count_in_logs(fleet, homes, row)
    count_in_homes(homes, rows, row)
  }
}

// They go by numbers in a link, so that nothing from the file gets into the browser's history.
pub fn installers_of(named: [Text]) -> List<Installer> {
  labels = named.group_by(it => it).keys().sorted_by(it => (text_order.sort_key(it), it))
  List.filled_by(labels.size, i => Installer { name: "{i}", label: labels[i] })
}

fn home_of(id: Size, household: Household, installers: [Installer]) -> Home {
  installer = installers.first_where(it => it.label == household.installer)
    else panic("each home's installer is listed")
  Home { id, address: household.address, town: household.town, installer, house: household.house }
}
