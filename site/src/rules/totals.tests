import ../sample/fleet { Firm }
import ./brush { all_weather }
import ./cycles { Cycle, Span }
import ./energy { Energy }

// A run whose only losses are these watt-hours, which it spent on defrosting.
fn run(outdoor: Tenths, readings: Size, to_settings: Int, to_weather: Int = 0) -> Judged {
  electricity = to_settings + to_weather
  cycle = Cycle {
    job: :rooms,
    span: Span { start: 0, end: readings },
    outdoor,
    water: 250,
    total: Energy { heat: 3 * electricity, electricity },
    needless_defrost: Energy { electricity: to_settings },
    frost_defrost: Energy { electricity: to_weather },
  }

  Judged(0, cycle, :timber)
}

fn log(id: Size, firm: Firm, house: House, take cycles: List<Judged>) -> HomeLog {
  HomeLog { home: Home { id, address: "", town: "", installer: firm.installer(), house }, cycles }
}

fn three_homes() -> List<HomeLog> {
  [
    log(0, :snosparv, :timber, [run(-150, 30, 0, to_weather: 900), run(10, 10, 5)]),
    log(1, :lingon, :modern, [run(0, 2, 40), run(80, 2, 30)]),
    log(2, :lingon, :timber, [run(19, 9, 60)]),
  ]
}

fn ranked_ids(weather: Bands, choice: Choice) -> List<Size> {
  rank(home_totals(three_homes(), weather), choice).map(it => it.home.id)
}

const just_above_zero = Bands { first: 11, last: 11 }

test "homes are ranked by what their settings cost in the chosen weather" {
  expect ranked_ids(all_weather, Choice {}) == [1, 2, 0]
  expect ranked_ids(just_above_zero, Choice {}) == [2, 1, 0]
  expect ranked_ids(Bands { first: 0, last: 10 }, Choice {}) == [0]
}

test "a home has to match both the installers and the houses" {
  lingon = Firm.lingon.installer()
  expect ranked_ids(all_weather, Choice { installers: [lingon] }) == [1, 2]
  expect ranked_ids(all_weather, Choice { installers: [lingon], houses: [:timber] }) == [2]
  expect ranked_ids(all_weather, Choice { houses: [:timber, :modern] }) == [1, 2, 0]
  expect ranked_ids(all_weather, Choice { installers: [Firm.kotte.installer()] }).is_empty()
}

test "the mean temperature goes by time, and not by cycles" {
  expect home_totals(three_homes(), all_weather).map(it => it.outdoor) == [-110, 40, 19]
}

test "each band has what brushing just that band would show" (
  band: Band,
  firms: List<Firm>,
  houses: List<House>,
) {
  choice = Choice { installers: firms.map(it => it.installer()), houses }
  totals = home_totals(three_homes(), Bands { first: band, last: band })
  expect by_band(three_homes(), choice)[band] == combine(rank(totals, choice))
}
