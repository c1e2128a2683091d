const good = [
  "Storgatan 1", "Luleå", "Norr VVS", "Terraced", "2026-01-15 06:10", "hot_water", "-20.5", "55",
  "280", "200", "70", "iced_coil",
]

fn with_cell(column: Column, cell: Str, dialect: Dialect = :commas) -> Cells {
  Cells.read(Column.all.map(it => if it == column { cell } else { good[Int(it)] }), dialect)
}

fn accepts(column: Column, cell: Str) -> Bool {
  cells = with_cell(column, cell)
  expect Column.all.all(it => it == column or not cells.is_bad(it))
  not cells.is_bad(column)
}

test "each cell goes to its own part of a row" {
  Row { home, timed } = Cells.read(good, :commas).row() else panic("it's a good line")
  expect home
    == Household { address: "Storgatan 1", town: "Luleå", installer: "Norr VVS", house: :terraced }
  expect "{time.Date.from_day_number(timed.day)}" == "2026-01-15" and timed.slot == 74
  expect timed.reading == Reading {
    job: :hot_water,
    outdoor: -205,
    water: 550,
    pump: Energy { heat: 280, electricity: 200 },
    backup: 70,
    defrost: :iced_coil,
  }
}

test "no cell may be blank" (column: Column) { expect not accepts(column, "") }

test "a number may reach its limits, and no further" {
  for (column, within, beyond) in [
    (Column.outdoor, ["-50", "50.0"], ["-50.1", "50.1"]),
    (:water, ["0", "100.0"], ["-0.1", "100.1"]),
    (:heat, ["-10000", "10000"], ["-10001", "10001"]),
    (:electricity, ["0", "10000"], ["-1", "10001"]),
    (:backup, ["0", "10000"], ["-1", "10001"]),
  ] {
    expect within.all(it => accepts(column, it)) and not beyond.any(it => accepts(column, it))
  }
}

test "every temperature is read to the tenth, with the file's own decimal mark" {
  for tenths in -500..=500 {
    written = (F64(tenths) / 10.0).to_fixed(1)
    for text in [written, written.replace("-", "−")] {
      expect with_cell(:outdoor, text).outdoor == tenths
      expect with_cell(:outdoor, text.replace(".", ","), dialect: :semicolons).outdoor == tenths
      expect with_cell(:outdoor, text, dialect: :semicolons).outdoor is none
      expect with_cell(:outdoor, text.replace(".", ",")).outdoor is none
    }
  }
}

test "what's only like a number is refused" {
  for cell in [
    "5.25",
    "5.",
    ".5",
    "-",
    "-.5",
    "5.-",
    "--5",
    "−-5",
    "1e1",
    "0x5",
    "1_0",
    "NaN",
    "9".repeat(30),
  ] {
    expect not accepts(:outdoor, cell) and not accepts(:heat, cell)
  }

  expect not accepts(:heat, "1.5") and not accepts(:heat, "1,000") and not accepts(:heat, "1 000")
}

test "a time is real, and on a multiple of five minutes" {
  // Swedish clocks skip that hour in March, but a log's doesn't.
  for cell in ["2028-02-29 00:00", "2026-03-29 02:30", "1969-12-31 23:55"] {
    expect accepts(:time, cell)
  }

  for cell in [
    "2026-02-30 06:00",
    "2026-01-15 06:02",
    "2026-01-15 24:00",
    "2026-01-15 06:60",
    "2026-01-15 06:00:30",
    "2026-01-15",
  ] {
    expect not accepts(:time, cell)
  }
}

test "the words that a refusal offers are the ones that are taken" {
  for (column, count) in [
    (Column.house, House.all.size),
    (:job, Job.all.size),
    (:defrost, Defrost.all.size),
  ] {
    offered = column.must_be.replace(" or ", ", ")
    words = offered.split_text(", ").list()
    expect words.size == count and words.all(it => accepts(column, it))
    expect not accepts(column, "cooling")
  }
}
