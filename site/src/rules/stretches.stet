// Splits a home's log at its gaps and at midnight. Nothing is ever filled in.
import time

import ./readings { Reading, readings_per_day }

// Which five minutes of a day, counted from midnight.
pub type Slot = Int where 0 <= it < readings_per_day

pub data Timed { day: time.DayNumber, slot: Slot, reading: Reading }

// Readings that follow each other within one day. The first is in the slot `start`.
pub data Stretch { day: time.DayNumber, start: Slot, readings: List<Reading> }

pub fn Stretch.end(self) -> Int { @start + @readings.size }

// `log` is in order of time.
pub fn stretches_of(log: [Timed]) -> List<Stretch> {
  var stretches = List<Stretch>(), start: Size = 0
  while start < log.size {
    end = end_of_stretch(log, start)
    readings = log[start..end].map(it => it.reading)
    stretches.push(Stretch { day: log[start].day, start: log[start].slot, readings })
    start = end
  }

  stretches
}

fn end_of_stretch(log: [Timed], start: Size) -> Size {
  require start < log.size

  var end = start + 1
  while end < log.size
      and log[end].day == log[start].day
      and log[end].slot == log[end - 1].slot + 1 {
    end += 1
  }

  end
}
