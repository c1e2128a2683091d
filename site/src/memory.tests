import ./fleets { Opened }

fn five_readings() -> Frozen<Fleet> {
  opened = Opened { names: ["a.csv"], reading_count: 5, first_day: 0, last_day: 0 }
  Frozen.of(Fleet { source: :files(opened), installers: [], logs: [] })
}

test "the oldest files are forgotten first, apart from the one that's showing" {
  for (showing, room, left) in [("c", 15, "abc"), ("c", 14, "bc"), ("a", 10, "ac"), ("b", 5, "b")] {
    var files = ["a", "b", "c"].map(token => Kept { token, fleet: five_readings() })
    make_room(edit files, Text(showing), room)
    expect files.map(it => it.token).join("") == left
  }
}

test "files that are showing all stay, and a forgotten one takes those that were added to it" {
  held = [
    Kept { token: "a", fleet: five_readings() },
    Kept { token: "b", added_to: ["a"], fleet: five_readings() },
    Kept { token: "c", added_to: ["a", "b"], fleet: five_readings() },
    Kept { token: "d", added_to: ["a"], fleet: five_readings() },
    Kept { token: "e", fleet: five_readings() },
  ]
  for (showing, room, left) in [
    ("c", 25, "abcde"), ("c", 15, "abc"), ("d", 20, "ade"), ("e", 20, "e"),
  ] {
    var files = held.list()
    make_room(edit files, Text(showing), room)
    expect files.map(it => it.token).join("") == left
  }
}
