// Adds up the cycles that a brush selects, and ranks the homes.
import ./brush { Band, Bands, Choice, all_weather, band_count, band_of }
import ./energy { divide_rounded }
import ./homes { Home, HomeLog, Installer, Judged }
import ./houses { House }
import ./ledger { Figure, Ledger }
import ./readings { Tenths }

part lemmas/totals

// What one home used in some weather, and how cold that weather was on average.
pub data HomeTotal { home: Home, ledger: Ledger, outdoor: Tenths }

spec fn had_weather(cycles: [Judged], weather: Bands) -> Bool {
  cycles.any(it => weather.covers(it.cycle.outdoor))
}

spec fn in_weather(cycles: [Judged], weather: Bands, figure: Figure) -> Int {
  cycles.sum(it => if weather.covers(it.cycle.outdoor) { it.ledger.figure(figure) } else { 0 })
}

// What a brush should show: a figure's sum over the chosen homes' cycles in that weather.
spec fn brushed(logs: [HomeLog], weather: Bands, choice: Choice, figure: Figure) -> Int {
  logs.sum(log => if choice.includes(log.home) {
    in_weather(log.cycles, weather, figure)
  } else {
    0
  })
}

spec fn of_chosen(totals: [HomeTotal], choice: Choice, figure: Figure) -> Int {
  totals.sum(it => if choice.includes(it.home) { it.ledger.figure(figure) } else { 0 })
}

// Leaves out the homes that never had such weather.
pub fn home_totals(logs: [HomeLog], weather: Bands) -> List<HomeTotal> {
  // One cycle is enough for a home to be here, however brief it was.
  spec kept = logs.filter(log => had_weather(log.cycles, weather))
  claim result.size == kept.size
  claim every i, total in result { total.home == kept[i].home }
  claim every i, total in result {
    every figure: Figure {
      total.ledger.figure(figure) == in_weather(kept[i].cycles, weather, figure)
    }
  }

  // So nothing is lost with the homes that are left out.
  claim every choice: Choice {
    every figure: Figure {
      of_chosen(result, choice, figure) == brushed(logs, weather, choice, figure)
    }
  }

  totals = logs.filter_map(log => {
    outdoor = try mean_outdoor(log.cycles, weather)
    HomeTotal { home: log.home, ledger: tally(log.cycles, weather), outdoor }
  })

  prove every choice: Choice {
    every figure: Figure {
      of_chosen(totals, choice, figure) == brushed(logs, weather, choice, figure)
    }
  } by {
    totals_add_up(totals, kept, weather, choice, figure)
    the_rest_add_nothing(logs, weather, choice, figure)
  }

  totals
}

pub fn tally(cycles: [Judged], weather: Bands) -> Ledger {
  claim every figure: Figure { result.figure(figure) == in_weather(cycles, weather, figure) }

  // So one setting's saving can never cancel another's cost, and leave a loss of zero.
  claim result.has_no_saving()

  var total = Ledger()
  for judged in cycles {
    if weather.covers(judged.cycle.outdoor) { total.add(judged.ledger) }
  }

  total
}

// Each cycle counts for as long as it lasted.
fn mean_outdoor(cycles: [Judged], weather: Bands) -> Tenths? {
  claim (result is not none) == had_weather(cycles, weather)

  var minutes = 0, degree_minutes = 0
  for judged in cycles {
    if not weather.covers(judged.cycle.outdoor) { continue }
    minutes += judged.cycle.span.minutes()
    degree_minutes += judged.cycle.span.minutes() * judged.cycle.outdoor
  }

  if minutes == 0 { return none }
  divide_rounded(degree_minutes, minutes)
}

// The chosen homes, with the one that lost the most to its settings first. The weather has no say.
pub fn rank(totals: [HomeTotal], choice: Choice) -> List<HomeTotal> {
  claim is_permutation(result, totals.filter(it => choice.includes(it.home)))
  claim every i in 1..result.size {
    result[i - 1].ledger.subtotal(:settings) >= result[i].ledger.subtotal(:settings)
  }

  // Homes that lost the same stay in the fleet's order.
  claim if (every b in 0..totals.size {
    every a in 0..b { totals[a].home.id < totals[b].home.id }
  }) {
    every i in 1..result.size {
      result[i - 1].ledger.subtotal(:settings) > result[i].ledger.subtotal(:settings)
        or result[i - 1].home.id < result[i].home.id
    }
  }

  claim every figure: Figure {
    result.sum(it => it.ledger.figure(figure)) == of_chosen(totals, choice, figure)
  }

  totals.filter(it => choice.includes(it.home)).sorted_by(it => -it.ledger.subtotal(:settings))
}

pub fn combine(totals: [HomeTotal]) -> Ledger {
  claim every figure: Figure {
    result.figure(figure) == totals.sum(it => it.ledger.figure(figure))
  }

  var sum = Ledger()
  for total in totals { sum.add(total.ledger) }
  sum
}

// The dashboard takes these three steps in turn. Between them, no selected cycle is lost or counted
// twice, and no other is counted at all.
pub proof fn shows_what_is_brushed(
  logs: [HomeLog],
  weather: Bands,
  choice: Choice,
  figure: Figure,
) {
  claim if home_totals(logs, weather) returns totals
      and rank(totals, choice) returns ranking
      and combine(ranking) returns shown {
    shown.figure(figure) == brushed(logs, weather, choice, figure)
  }
}

pub proof fn shows_all_without_a_brush(logs: [HomeLog]) {
  claim if home_totals(logs, all_weather) returns totals
      and rank(totals, Choice {}) returns ranking
      and combine(ranking) returns shown {
    shown.metered.electricity
        == logs.sum(log => log.cycles.sum(it => it.ledger.metered.electricity))
      and shown.metered.heat == logs.sum(log => log.cycles.sum(it => it.ledger.metered.heat))
  }

  // No brush is the same as one that selects everything.
  shows_what_is_brushed(logs, all_weather, Choice {}, :electricity)
  shows_what_is_brushed(logs, all_weather, Choice {}, :heat)
  nothing_is_left_out(logs)
}

// What would be shown if just this installer were chosen. The choice of houses still applies.
pub fn of_installer(totals: [HomeTotal], choice: Choice, installer: Installer) -> Ledger {
  claim every figure: Figure {
    result.figure(figure) == of_chosen(totals, Choice { ..choice, installers: [installer] }, figure)
  }

  combine(rank(totals, Choice { installers: [installer], houses: choice.houses }))
}

pub fn of_house(totals: [HomeTotal], choice: Choice, house: House) -> Ledger {
  claim every figure: Figure {
    result.figure(figure) == of_chosen(totals, Choice { ..choice, houses: [house] }, figure)
  }

  combine(rank(totals, Choice { installers: choice.installers, houses: [house] }))
}

spec fn only(band: Band) -> Bands { Bands { first: band, last: band } }

// A ledger for each band of weather, from the coldest.
pub fn by_band(logs: [HomeLog], choice: Choice) -> List<Ledger> {
  // Each has what brushing just that band would show.
  claim result.size == band_count
  claim every band: Band {
    every figure: Figure {
      result[band].figure(figure) == brushed(logs, only(band), choice, figure)
    }
  }

  var ledgers = List.filled(band_count, Ledger())
  for log in logs {
    if not choice.includes(log.home) { continue }
    spec before = ledgers
    for i, judged in log.cycles {
      invariant every band: Band {
        every figure: Figure {
          ledgers[band].figure(figure)
            == before[band].figure(figure) + in_weather(log.cycles[..i], only(band), figure)
        }
      }

      ledgers[band_of(judged.cycle.outdoor)].add(judged.ledger)
    }
  }

  ledgers
}
