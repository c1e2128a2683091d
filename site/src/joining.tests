import random

import ./helpers/cases { file_of }

// Each file is read after the ones before it. It's none if any is refused.
fn joined(files: [Text]) -> Frozen<Fleet>? {
  var accepted = List<Frozen<Fleet>>()
  for i, text in files {
    :accepted(own) = read_file("{i}.csv", text, accepted) else return none
    accepted.push(Frozen.of(own))
  }

  whole = join(accepted)
  expect installers_in(accepted) == whole.installers
  whole
}

// All but the files' names.
fn figures_of(files: [Text]) -> Fleet? {
  whole = try joined(files)
  :files(opened) = whole.source else panic("it isn't the sample")
  Fleet { ..whole.value, source: :files(Opened { ..opened, names: [] }) }
}

// Three homes each log some of the eight readings round one midnight, in any of four files.
data Drawn {
  file: Int where 0 <= it < 4,
  home: Int where 0 <= it < 3,
  at: Int where 284 <= it < 292,
  job: Int where 0 <= it < 3,
  heat: i8,
  electricity: u8,
  backup: u8,
}

fn Drawn.line(self) -> Text {
  home = ["B,Lund,Syd,Terraced", "A,Lund,Norr,Low-energy", "A,Luleå,Syd,1970s brick"][@home]
  minutes = 5 * (@at % 288)
  start = "2026-01-{15 + @at / 288} {(minutes / 60).zero_pad(2)}:{(minutes % 60).zero_pad(2)}"
  job = ["rooms", "hot_water", "standby"][@job]
  "{home},{start},{job},-5,50,{@heat},{@electricity},{@backup},off"
}

fn drawn_file(drawn: [Drawn]) -> Text { file_of(drawn.map(it => it.line())) }

test "files in any order come to the same as their rows pasted into one, or are refused as that is" (
  first: Drawn,
  others: List<Drawn>,
  seed: u16,
) {
  drawn = [first] + others
  distinct = Map.of(drawn, it => ((it.home, it.at), it)).values()
  expect figures_of([drawn_file(distinct)]) is not none

  var dice = random.new(seed)
  for lines in [drawn, distinct] {
    var files = lines.group_by(it => it.file).values().map(it => drawn_file(it))
    dice.shuffle(edit files)
    expect figures_of(files) == figures_of([drawn_file(lines)])
    if joined(files) is some(whole) {
      expect whole.names() == List.filled_by(files.size, i => "{i}.csv")
    }
  }
}
