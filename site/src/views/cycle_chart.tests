import ../sample/fleet

// This is a midwinter day at Granstigen 30, whose heater runs for both the cold and the timer.
test "each color in a cycle's bars adds up to what its account was made from" {
  day = fleet.readings_of(44, 14)
  (cycles, bars) = (divide(day), bars_of([Stretch { day: 0, start: 0, readings: day }]))
  expect cycles.any(it => it.catch_up_backup > 0 and it.needed_backup > 0)
  for cycle in cycles {
    blocks = bars[cycle.span.start..cycle.span.end].flat_map(bar => bar)
    heights = [Part.cold_backup, :needless_defrost].map(part => {
      blocks.filter(it => it.part == part).sum(it => it.top - it.bottom)
    })

    expect heights
      == [cycle.needed_backup, cycle.needless_defrost.electricity + cycle.catch_up_backup]
  }
}
