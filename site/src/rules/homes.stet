// A home, and its judged cycles. This is all that the analysis knows: it never sees the settings.
import ./cycles { Cycle, divide }
import ./datasheet { supplied }
import ./houses { House }
import ./judge { judge }
import ./ledger { Ledger }
import ./readings { Reading }

pub table Installer | label: Str {
  blames            | "Blåmes Energi"
  kotte             | "Kottes VVS"
  lingon            | "Lingon Värme"
  snosparv          | "Snösparv Kyla"
  tjader            | "Tjäders Rör"
}

pub data Home { key id: Size, address: Text, town: Text, installer: Installer, house: House }

// `day` counts the logged days from 0.
pub data Judged { day: Size, cycle: Cycle, ledger: Ledger }

pub data HomeLog { home: Home, cycles: List<Judged> }

pub fn judge_day(day: Size, readings: [Reading], house: House) -> List<Judged> {
  claim result.sum(it => it.ledger.metered.electricity)
    == readings.sum(it => it.total().electricity)
  claim result.sum(it => it.ledger.metered.heat) == readings.sum(it => it.total().heat)

  cycles = divide(readings)
  var judged = List<Judged>()
  for i, cycle in cycles {
    invariant judged.sum(it => it.ledger.metered.heat) == cycles[..i].sum(it => it.total.heat)
    invariant judged.sum(it => it.ledger.metered.electricity)
      == cycles[..i].sum(it => it.total.electricity)

    judged.push(Judged { day, cycle, ledger: judge(cycle, house, supplied) })
  }

  judged
}
