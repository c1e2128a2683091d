import random

import ./energy { Energy }
import ./homes { account_of }
import ./model
import ./readings { Job, Reading }

fn row_at(address: Str, town: Str) -> Row {
  reading = Reading { job: :standby, outdoor: 0, water: 300, pump: Energy { electricity: 2 } }
  Row {
    home: Household { address, town, installer: "VVS i {town}", house: :brick },
    timed: Timed { day: 0, slot: 0, reading },
  }
}

test "homes that lost the same are ranked by address and then town" {
  names = [
    ("Algatan 2", "Ystad"), ("Algatan 10", "Lund"), ("Storgatan 1", "Luleå"),
    ("storgatan 1", "Luleå"), ("Storgatan 1", "Lund"),
  ]
  gathered = gather(names.reversed().map(((address, town)) => row_at(address, town)))
  expect rank(home_totals(gathered.logs, all_weather), Choice {})
      .map(it => "{it.home.address}, {it.home.town}")
    == names.map(((address, town)) => "{address}, {town}")
  expect gathered.installers.map(it => it.label) == ["VVS i Luleå", "VVS i Lund", "VVS i Ystad"]
}

// Three homes each log some of the eight readings round one midnight.
data Drawn {
  home: Int where 0 <= it < 3,
  at: Int where 284 <= it < 292,
  job: Job,
  heat: i8,
  electricity: u8,
  backup: u8,
}

const households = [
  Household { address: "Storgatan 1", town: "Luleå", installer: "Norr VVS", house: :terraced },
  Household { address: "Storgatan 1", town: "Lund", installer: "Syd Energi", house: :timber },
  Household { address: "Storgatan 2", town: "Lund", installer: "Norr VVS", house: :modern },
]

fn rows_of(drawn: [Drawn]) -> List<Row> {
  Map.of(drawn, it => ((it.home, it.at), it)).values().map(it => {
    pump = Energy { heat: it.heat, electricity: it.electricity }
    reading = Reading { job: it.job, outdoor: -50, water: 500, pump, backup: it.backup }
    Row { home: households[it.home], timed: Timed { day: it.at / 288, slot: it.at % 288, reading } }
  })
}

test "each home has the model's cycles for its own rows, and the meter has them all" (
  drawn: List<Drawn>,
) {
  rows = rows_of(drawn)
  logs = gather(rows).logs
  present = households.filter(home => rows.any(it => it.home == home))
  expect logs.map(it => (it.home.address, it.home.town, it.home.installer.label))
    == present.map(it => (it.address, it.town, it.installer))

  for id, home in present {
    for day in 0..2 {
      var readings: List<Reading?> = List.filled(288, none)
      for row in rows {
        if row.home == home and row.timed.day == day {
          readings[row.timed.slot] = row.timed.reading
        }
      }

      expect logs[id].cycles.filter(it => it.day == day).map(account_of)
        == model.accounts(readings, home.house)
    }
  }

  expect combine(rank(home_totals(logs, all_weather), Choice {})).metered.electricity
    == rows.sum(it => it.timed.reading.pump.electricity + it.timed.reading.backup)
}

test "the order of rows changes nothing" (drawn: List<Drawn>, seed: u16) {
  var shuffled = rows_of(drawn), dice = random.new(seed)
  dice.shuffle(edit shuffled)
  expect gather(shuffled) == gather(rows_of(drawn))
}
