import ../helpers/cases {
  a_csv, b_csv, c_csv, file_of, header, lulea_heating, lulea_hot_water, lulea_still_heating,
  lund_standby, lund_still_heating, small_csv, small_from_a_spreadsheet, small_rows, small_with,
  small_with_four_faults,
}

// The reason, and then each bad line.
fn refusal_of(bytes: [u8], earlier: [EarlierFile] = [], limit: Int = most_readings) -> List<Text> {
  _ = read_rows(bytes, earlier: earlier, limit: limit) catch refusal {
    return [refusal.reason] + refusal.lines.map(it => "{it.number}: {it.faults.join(" ")}")
  }

  []
}

test "a spreadsheet's file has the same rows, in its own order" {
  rows = read_rows(small_csv)
  expect rows.size == 7 and read_rows(small_from_a_spreadsheet) == rows.reversed()
}

test "other columns are ignored, whatever they're called or hold" {
  for (heading, cell) in [(",a;b;c;d;e;f;g;h;i;j;k;l;m", ",;"), (",note,note,", ",\"1\n2\",,x")] {
    wider = file_of(small_rows.map(it => "{it}{cell}"), under: "{header}{heading}")
    expect read_rows(wider) == read_rows(small_csv)
  }
}

test "each bad line is listed, and a clash names the earlier line" {
  expect refusal_of(small_with_four_faults()) == [
    "It has 4 bad lines.",
    "3: job is “cooling”, but must be rooms, hot_water or standby.",
    "4: installer is “Syd Energi”, but line 2 has “Norr VVS” for this home.",
    "5: time is “2026-01-15 06:02”, but must be a real date and time like 2026-01-15 06:05, on a multiple of five minutes.",
    "8: time is the same as on line 7, for the same home.",
  ]
}

test "a file needs its header and a reading" {
  expect refusal_of("") == ["It's empty, with no header and no readings."]
  expect refusal_of(file_of([])) == ["It has a header, but no readings."]
  without_backup = small_csv.lines().map(line => {
    cells = line.split(',').list()
    "{cells[..10].join(",")},{cells[11]}\n"
  })

  expect refusal_of(without_backup.join(""))[1..] == ["1: The column backup is missing."]
  expect refusal_of("\n{header},heat")[1..] == ["2: The column heat is named more than once."]
  expect refusal_of("address;town;\"installer")[1].starts_with("1: Column 3 can't be read")
}

test "one bad cell refuses the file" {
  for (column, cell) in [
    ("time", "2026-02-30 06:00"), ("water", "55.25"), ("electricity", "-1"), ("backup", "10001"),
  ] {
    [_, line] =
      refusal_of(small_with([(lulea_heating, column, cell)])) else panic("one line is bad")
    expect line.starts_with("2: {column} is “{cell}”, but must be")
  }

  expect refusal_of(small_with([(lulea_heating, "town", " ")]))[1..]
    == ["2: town is blank, but must be a town's name."]
  expect refusal_of(small_from_a_spreadsheet.replace("-5,0;30", "-5.0;30"))[1]
    .ends_with("This file has semicolons and decimal commas.")
}

test "a line has all its faults, and a bad line can still be clashed with" {
  changes = [
    (lulea_heating, "heat", "x"),
    (lulea_still_heating, "time", "2026-01-15 06:00"),
    (lulea_still_heating, "house", "Low-energy"),
    (lulea_still_heating, "defrost", ""),
  ]
  expect refusal_of(small_with(changes))[2..] == [
    "3: defrost is blank, but must be off, iced_coil or clear_coil. "
      + "house is “Low-energy”, but line 2 has “Terraced” for this home. "
      + "time is the same as on line 2, for the same home.",
  ]
}

test "a line whose cells can't be told apart names the column where it breaks" {
  rows = [
    lulea_heating.replace(",off", ""),
    lulea_still_heating.replace("-20", "-20,5"),
    lulea_hot_water.replace("Norr", "\"Norr"),
  ]
  expect refusal_of(concat([
    file_of(rows),
    lund_standby.replace("Lund", "Lule").bytes.replace("Lule", [u8(0xe5)]),
  ]))[1..]
    == [
      "2: defrost is missing. The line has 11 cells, but the header has 12.",
      "3: Column 13 has no heading. The line has 13 cells, but the header has 12.",
      "4: installer can't be read, since a quote isn't closed.",
      "5: town isn't UTF-8 text. Save the file as UTF-8.",
    ]
}

test "only the first ten bad lines are listed" {
  listed = refusal_of(file_of([lulea_heating, ""] + List.filled(30, lulea_heating)))
  expect listed[0] == "These are its first ten bad lines."
  expect listed[1..]
    == List.filled_by(10, i => "{i + 4}: time is the same as on line 2, for the same home.")
}

test "the line that passes the limit on readings is listed last, and may be the tenth" {
  repeated = file_of(List.filled(30, lulea_heating))
  for (limit, reason) in [
    (9, "It has too many readings."),
    (10, "These are its first ten bad lines."),
  ] {
    listed = refusal_of(repeated, limit: limit)
    expect listed.size == limit + 1 and listed[0] == reason
    expect listed.last()
      == "{limit + 2}: It makes {limit + 1} readings, but a file may have {limit}."
  }
}

fn many(homes: Int, installers: Int) -> Text {
  file_of(
    List.filled_by(
      homes,
      i => lulea_heating.replace("Storgatan 1", "Gatan {i}").replace("Norr", "{i % installers}"),
    )
  )
}

test "a file may reach its limits, and no further" {
  expect read_rows(many(500, 50)).size == 500
  expect refusal_of(many(501, 50))[1..]
    == ["502: address and town make 501 homes, but a file may have 500."]
  expect refusal_of(many(60, 51))[1..]
    == ["52: installer makes 51 installers, but a file may have 50."]

  expect most_readings == 500_000 and refusal_of(small_csv, limit: 7).is_empty()
  expect refusal_of(small_csv, limit: 6)
    == ["It has too many readings.", "8: It makes 7 readings, but a file may have 6."]
}

fn accepted(name: Str, bytes: [u8]) -> EarlierFile { EarlierFile { name, rows: read_rows(bytes) } }

test "a clash with an earlier file names the first that it's with" {
  earlier = [accepted("c.csv", c_csv), accepted("a.csv", a_csv), accepted("b.csv", b_csv)]
  rows = [
    lulea_heating,
    lulea_still_heating,
    lund_still_heating.replace("06:10", "07:00").replace("Syd Energi", "Norr VVS"),
    lund_still_heating.replace("06:10", "07:05").replace("1920s timber", "Terraced"),
    lund_still_heating.replace("06:10", "07:05"),
    lund_still_heating.replace("06:10", "07:10"),
  ]
  expect refusal_of(file_of(rows), earlier: earlier) == [
    "It has 5 bad lines.",
    "2: time is the same as in a.csv, for the same home.",
    "3: time is the same as in b.csv, for the same home.",
    "4: installer is “Norr VVS”, but a.csv has “Syd Energi” for this home.",
    "5: house is “Terraced”, but a.csv has “1920s timber” for this home.",
    "6: time is the same as on line 5, for the same home.",
  ]
}

test "a file that's added needs a reading of its own" {
  expect refusal_of(file_of([]), earlier: [accepted("a.csv", a_csv)])
    == ["It has a header, but no readings."]
}

test "the files may reach their limits together, and no further" {
  expect refusal_of(c_csv, earlier: [accepted("x.csv", many(499, 49))]).is_empty()
  expect refusal_of(c_csv, earlier: [accepted("x.csv", many(500, 1))])[1..]
    == ["2: address and town make 501 homes, but the files together may have 500."]
  expect refusal_of(c_csv, earlier: [accepted("x.csv", many(50, 50))])[1..]
    == ["2: installer makes 51 installers, but the files together may have 50."]

  // A home or an installer that's in both counts once.
  full = many(500, 50)
  expect refusal_of(full.replace("06:00", "06:05"), earlier: [accepted("x.csv", full)]).is_empty()

  earlier = [accepted("a.csv", a_csv), accepted("c.csv", c_csv)]
  expect refusal_of(b_csv, earlier: earlier, limit: 8).is_empty()
  expect refusal_of(b_csv, earlier: earlier, limit: 7)
    == ["It has too many readings.", "5: It makes 8 readings, but the files together may have 7."]
}

data Drawn {
  is_north: Bool,
  is_first: Bool,
  minute: Int where 0 <= it < 10,
  slip: Int where 0 <= it < 8,
}

// The slips are another installer, another house and a bad job.
fn Drawn.line(self) -> Text {
  cells = [
    if @is_first { "Storgatan 1" } else { "Storgatan 2" },
    if @is_north { "Luleå" } else { "Lund" },
    if @slip == 1 { "Syd Energi" } else { "Norr VVS" },
    if @slip == 2 { "Low-energy" } else { "Terraced" },
  ]

  job = if @slip == 3 { "cooling" } else { "rooms" }
  "{cells.join(",")},2026-01-15 06:{(5 * @minute).zero_pad(2)},{job},0,40,1,1,0,off"
}

fn Drawn.is_bad_after(self, before: [Drawn]) -> Bool {
  earlier = before.filter(other => other.is_north == @is_north and other.is_first == @is_first)
  first = earlier.first() else self
  differs = (first.slip == 1) != (@slip == 1) or (first.slip == 2) != (@slip == 2)
  @slip == 3 or differs or earlier.any(other => other.minute == @minute)
}

fn drawn_file(drawn: [Drawn]) -> Text { file_of(drawn.map(it => it.line())) }

// `before` has the lines of the `earlier` files.
fn expect_bad_lines(drawn: [Drawn], before: [Drawn], earlier: [EarlierFile]) {
  var bad = List<Int>()
  for i, it in drawn {
    if it.is_bad_after(before + drawn[..i]) { bad.push(i + 2) }
  }

  rows = read_rows(drawn_file(drawn), earlier: earlier) catch refusal {
    expect drawn.is_empty() or not bad.is_empty()
    expect refusal.lines.map(it => it.number) == bad[..min(10, bad.size)]
    return
  }

  expect bad.is_empty() and rows.size == drawn.size
}

test "a line is bad just when it has a bad cell, or clashes with an earlier one of its home" (
  drawn: List<Drawn>,
) {
  expect_bad_lines(drawn, [], [])
}

test "a line clashes with an earlier file just when it would with that file's lines" (
  offered: List<Drawn>,
  drawn: List<Drawn>,
) {
  var before = List<Drawn>()
  for it in offered {
    if not it.is_bad_after(before) { before.push(it) }
  }

  expect_bad_lines(drawn, before, before.chunks(3).map(it => accepted("x.csv", drawn_file(it))))
}

test "an address, a town or an installer is the same however its accents are stored" {
  for column in ["address", "town", "installer"] {
    for (whole, split) in [
      ("Åre", "A\u{30a}re"),
      ("Åre", "\u{212b}re"),
      ("Rör é", "Ro\u{308}r e\u{301}"),
      ("Việt", "Vie\u{302}\u{323}t"),
    ] {
      plain = small_with([
        (lulea_heating, column, whole),
        (lulea_still_heating, column, whole),
        (lulea_hot_water, column, whole),
      ])
      mixed = small_with([
        (lulea_heating, column, split),
        (lulea_still_heating, column, whole),
        (lulea_hot_water, column, split),
      ])
      expect refusal_of(mixed).is_empty() and read_rows(mixed) == read_rows(plain)
      expect refusal_of(mixed, earlier: [accepted("x.csv", plain)])[1]
        == "2: time is the same as in x.csv, for the same home."
    }
  }
}

test "a town that's spelled with another letter, case or width is another town" {
  towns = ["Luleå", "Lulea", "luleå", "Luleä", "\u{ff2c}uleå"]
  rows = read_rows(file_of(towns.map(it => lulea_heating.replace("Luleå", it))))
  expect rows.map(it => it.home.town) == towns.map(it => Text(it))
}
