// Splits a home's log at its gaps and at midnight. Nothing is ever filled in.
import time

import ./readings { Reading, readings_per_day }

// Which five minutes of a day, counted from midnight.
pub type Slot = Int where 0 <= it < readings_per_day

pub data Timed { day: time.DayNumber, slot: Slot, reading: Reading }

// Readings that follow each other within one day. The first is in the slot `start`.
pub data Stretch { day: time.DayNumber, start: Slot, readings: List<Reading> }

pub fn Stretch.end(self) -> Int { @start + @readings.size }

// A reading with its day and its slot.
pub spec fn placed(log: [Timed]) -> [(Int, Int, Reading)] {
  log.map(it => (Int(it.day), Int(it.slot), it.reading))
}

pub spec fn Stretch.placed(self) -> [(Int, Int, Reading)] {
  range_list(0, @readings.size).map(i => (Int(@day), @start + i, @readings[i]))
}

// `log` is in order of time.
pub fn stretches_of(log: [Timed]) -> List<Stretch> {
  // Each reading is there once, at its true time, and no other is. So no stretch has a gap in it.
  claim result.flat_map(it => it.placed()) == placed(log)
  claim result.sum(it => it.readings.sum(reading => reading.used()))
    == log.sum(it => it.reading.used())
  claim result.sum(it => it.readings.sum(reading => reading.made()))
    == log.sum(it => it.reading.made())

  // Only a gap or midnight ends one.
  claim every it in result { it.start < it.start + it.readings.size <= readings_per_day }
  claim every i in 1..result.size {
    result[i].day != result[i - 1].day
      or result[i].start != result[i - 1].start + result[i - 1].readings.size
  }

  var stretches = List<Stretch>(), start: Size = 0
  while start < log.size {
    end = end_of_stretch(log, start)
    readings = log[start..end].map(it => it.reading)
    stretches.push(Stretch { day: log[start].day, start: log[start].slot, readings })
    start = end
  }

  stretches
}

// The log that these stretches were made from.
pub fn log_of(stretches: [Stretch]) -> List<Timed> {
  claim placed(result) == stretches.flat_map(it => it.placed())

  var log = List<Timed>()
  for stretch in stretches { log.append(stretch.timed()) }
  log
}

fn Stretch.timed(self) -> List<Timed> {
  claim placed(result) == @placed()

  List.filled_by(@readings.size, i => Timed { day: @day, slot: @start + i, reading: @readings[i] })
}

fn end_of_stretch(log: [Timed], start: Size) -> Size {
  require start < log.size
  claim start < result <= log.size
  claim every i in start..result {
    log[i].day == log[start].day and log[i].slot == log[start].slot + i - start
  }

  claim result == log.size
    or log[result].day != log[start].day
    or log[result].slot != log[start].slot + result - start

  var end = start + 1
  while end < log.size
      and log[end].day == log[start].day
      and log[end].slot == log[end - 1].slot + 1 {
    end += 1
  }

  end
}
