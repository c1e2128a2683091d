// A home, and its judged cycles. This is all that the analysis knows: it never sees the settings.
import time

import ./cycles { Cycle, divide }
import ./datasheet { supplied }
import ./houses { House }
import ./judge { judge }
import ./ledger { Ledger }
import ./stretches { Stretch }

// `name` stands for it in a link.
pub data Installer { key name: Text, label: Text }

pub data Home { key id: Size, address: Text, town: Text, installer: Installer, house: House }

// Its cycle's span counts from that day's midnight.
pub type Judged {
  pub readonly day: time.DayNumber,
  pub readonly cycle: Cycle,
  pub readonly ledger: Ledger,
}
  claim @ledger.metered == @cycle.total
  claim @ledger.has_no_saving()

  // The page only adds up and shows cycles of this type, so these two cover all the code that feeds
  // it. A ledger is always what `judge` makes of the maker's own datasheet.
  claim any house: House { @ledger == judge(@cycle, house, supplied) }

  // Hot water is held to the maker's curve for hot water, and to nothing that's meant for rooms.
  claim if @cycle.job == :hot_water { is_held_to_hot_water_curve(@cycle, @ledger) }

pub fn Judged.new(day: time.DayNumber, cycle: Cycle, house: House) -> Judged {
  claim result.day == day and result.cycle == cycle
  claim result.ledger == judge(cycle, house, supplied)

  Judged { day, cycle, ledger: judge(cycle, house, supplied) }
}

spec fn is_held_to_hot_water_curve(cycle: Cycle, ledger: Ledger) -> Bool {
  rating = supplied.hot_water.at(cycle.outdoor, cycle.water)
  2 * (ledger.amount(:expected_tank) * rating - 100 * cycle.total.heat).abs() <= rating
    and ledger.amount(:expected_rooms) == 0
    and ledger.amount(:overheated_water) == 0
    and ledger.amount(:short_runs) == 0
}

pub data HomeLog { home: Home, cycles: List<Judged> }

pub fn HomeLog.new(home: Home, stretches: [Stretch]) -> HomeLog {
  claim result.home == home
  claim result.cycles == stretches.flat_map(it => judge_stretch(it, home.house))
  claim result.cycles.sum(it => it.ledger.metered.electricity)
    == stretches.sum(it => it.readings.sum(reading => reading.used()))
  claim result.cycles.sum(it => it.ledger.metered.heat)
    == stretches.sum(it => it.readings.sum(reading => reading.made()))

  var cycles = List<Judged>()
  for i, stretch in stretches {
    invariant cycles.sum(it => it.ledger.metered.electricity)
      == stretches[..i].sum(it => it.readings.sum(reading => reading.used()))

    cycles.append(judge_stretch(stretch, home.house))
  }

  HomeLog { home, cycles }
}

pub fn HomeLog.minutes_logged(self) -> Int { @cycles.sum(it => it.cycle.span.minutes()) }

// Each stretch is divided by itself, so no cycle crosses a gap, and no run beside one is short.
pub fn judge_stretch(stretch: Stretch, house: House) -> List<Judged> {
  claim result.sum(it => it.ledger.metered.electricity) == stretch.readings.sum(it => it.used())
  claim result.sum(it => it.ledger.metered.heat) == stretch.readings.sum(it => it.made())

  // These are the stretch's own cycles, at their true times of day, each judged for this house by
  // the maker's own datasheet.
  claim result.map(it => it.cycle) == divide(stretch.readings).map(it => it.later_by(stretch.start))
  claim every it in result {
    it.day == stretch.day and it.ledger == judge(it.cycle, house, supplied)
  }

  cycles = divide(stretch.readings)
  var judged = List<Judged>()
  for i, cycle in cycles {
    invariant judged.sum(it => it.ledger.metered.heat) == cycles[..i].sum(it => it.total.heat)
    invariant judged.sum(it => it.ledger.metered.electricity)
      == cycles[..i].sum(it => it.total.electricity)

    judged.push(Judged(stretch.day, cycle.later_by(stretch.start), house))
  }

  judged
}
