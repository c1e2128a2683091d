import ./energy { Energy }

fn split(times: [(Int, Int)]) -> List<(Int, Int, Int)> {
  reading = Reading { job: :rooms, outdoor: 0, water: 400, pump: Energy {} }
  log = times.map(((day, slot)) => Timed { day, slot, reading })
  stretches_of(log).map(it => (it.day, it.start, it.end()))
}

expect split([]).is_empty()

test "one missing reading ends a stretch" {
  expect split([(0, 72), (0, 73), (0, 75)]) == [(0, 72, 74), (0, 75, 76)]
}

test "midnight ends a stretch, and so does a gap of just a day" {
  expect split([(-1, 287), (0, 0), (0, 1), (1, 2)]) == [(-1, 287, 288), (0, 0, 2), (1, 2, 3)]
}
