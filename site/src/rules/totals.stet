// Adds up the cycles that a brush selects, and ranks the homes.
import ./brush { Bands, Choice, band_count, band_of }
import ./energy { divide_rounded }
import ./homes { Home, HomeLog, Installer, Judged }
import ./houses { House }
import ./ledger { Ledger, Part }
import ./readings { Tenths }

// What one home used in some weather, and how cold that weather was on average.
pub data HomeTotal { home: Home, ledger: Ledger, outdoor: Tenths }

// Leaves out the homes that never had such weather.
pub fn home_totals(logs: [HomeLog], weather: Bands) -> List<HomeTotal> {
  logs.filter_map(log => {
    outdoor = try mean_outdoor(log.cycles, weather)
    HomeTotal { home: log.home, ledger: tally(log.cycles, weather), outdoor }
  })
}

pub fn tally(cycles: [Judged], weather: Bands) -> Ledger {
  claim result.metered.electricity == cycles.sum(it => {
    if weather.covers(it.cycle.outdoor) { it.ledger.metered.electricity } else { 0 }
  })

  claim result.metered.heat == cycles.sum(it => {
    if weather.covers(it.cycle.outdoor) { it.ledger.metered.heat } else { 0 }
  })

  claim every part: Part {
    result.amount(part) == cycles.sum(it => {
      if weather.covers(it.cycle.outdoor) { it.ledger.amount(part) } else { 0 }
    })
  }

  var total = Ledger()
  for judged in cycles {
    if weather.covers(judged.cycle.outdoor) { total.add(judged.ledger) }
  }

  total
}

// Each cycle counts for as long as it lasted.
fn mean_outdoor(cycles: [Judged], weather: Bands) -> Tenths? {
  var minutes = 0, degree_minutes = 0
  for judged in cycles {
    if not weather.covers(judged.cycle.outdoor) { continue }
    minutes += judged.cycle.span.minutes()
    degree_minutes += judged.cycle.span.minutes() * judged.cycle.outdoor
  }

  if minutes == 0 { return none }
  divide_rounded(degree_minutes, minutes)
}

// The chosen homes, with the one that lost the most to its settings first. The weather has no say.
pub fn rank(totals: [HomeTotal], choice: Choice) -> List<HomeTotal> {
  claim is_permutation(result, totals.filter(it => choice.includes(it.home)))
  claim every i in 1..result.size {
    result[i - 1].ledger.subtotal(:settings) >= result[i].ledger.subtotal(:settings)
  }

  totals.filter(it => choice.includes(it.home)).sorted_by(it => -it.ledger.subtotal(:settings))
}

pub fn combine(totals: [HomeTotal]) -> Ledger {
  claim result.metered.electricity == totals.sum(it => it.ledger.metered.electricity)
  claim result.metered.heat == totals.sum(it => it.ledger.metered.heat)
  claim every part: Part {
    result.amount(part) == totals.sum(it => it.ledger.amount(part))
  }

  var sum = Ledger()
  for total in totals { sum.add(total.ledger) }
  sum
}

// What would be shown if just this installer were chosen. The choice of houses still applies.
pub fn of_installer(totals: [HomeTotal], choice: Choice, installer: Installer) -> Ledger {
  combine(rank(totals, Choice { installers: [installer], houses: choice.houses }))
}

pub fn of_house(totals: [HomeTotal], choice: Choice, house: House) -> Ledger {
  combine(rank(totals, Choice { installers: choice.installers, houses: [house] }))
}

// A ledger for each band of weather, from the coldest.
pub fn by_band(logs: [HomeLog], choice: Choice) -> List<Ledger> {
  var ledgers = List.filled(band_count, Ledger())
  for log in logs {
    if not choice.includes(log.home) { continue }
    for judged in log.cycles { ledgers[band_of(judged.cycle.outdoor)].add(judged.ledger) }
  }

  ledgers
}
