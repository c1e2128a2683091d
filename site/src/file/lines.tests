fn listed(bytes: [u8], dialect: Dialect = :commas) -> List<Text> {
  var lines = Lines(bytes, dialect), found = List<Text>()
  while lines.next() is some(line) {
    shown = match line {
      :whole => List.filled_by(lines.cell_count(), i => Text(lines.cell(i))).join("|")
      :broken(cell, _) => "broken at {cell}"
    }

    found.push("{lines.number()} {shown}")
  }

  found
}

expect listed("").is_empty() and listed("\u{feff}\r\n").is_empty()

test "lines have an editor's numbers, whatever is blank or quoted" {
  expect listed("\u{feff}\"a\",b\r\n\r\n  \n,\n\"c,\nd\", e\u{a0}\n\"f\"\"\",")
    == ["1 a|b", "5 c,\nd|e", "7 f\"|"]
  expect listed("1,5;\"a;b\"\n", dialect: :semicolons) == ["1 1,5|a;b"]
}

test "a misplaced quote spoils just its own line" {
  expect listed("\"a,b\",c\"d,e\n\"f\"g,h\ni,\"j,k\n\"l\",m\nn,\"o\np,q")
    == ["1 broken at 1", "2 broken at 0", "3 broken at 1", "4 l|m", "5 broken at 1", "6 p|q"]
}

test "a letter that isn't UTF-8 spoils just its own line" {
  expect listed(concat(["a,Lule", [u8(0xe5)], ",b\nc,d\n"])) == ["1 broken at 1", "2 c|d"]
}

test "a line may be longer than the reader's usual limit" {
  expect listed("a,{"b".repeat(1_100_000)}")[0].size == 1_100_004
}

test "any bytes are split to their end, in lines whose numbers rise" (picks: List<u8>) {
  alphabet = concat(["a,;\" \r\n", [u8(0xe5)]])
  var lines = Lines(picks.map(it => alphabet[Int(it) % alphabet.size]), :commas), last = 0
  while lines.next() is not none {
    expect lines.number() > last
    last = lines.number()
  }
}
