// Gathers a file's rows into its homes.
import extra/text_order

import ./homes { Home, HomeLog, Installer }
import ./houses { House }
import ./stretches { Stretch, Timed, stretches_of }

// What a row says of its home. A file is refused unless the first two settle the others.
pub data Household { address: Text, town: Text, installer: Text, house: House }

pub data Row { home: Household, timed: Timed }

// A home's id is its position in both `logs` and `stretches`.
pub data Gathered {
  installers: List<Installer>,
  logs: List<HomeLog>,
  stretches: List<List<Stretch>>,
}

pub fn gather(rows: [Row]) -> Gathered {
  groups = rows.group_by(it => it.home)
  households = groups.keys().sorted_by(order_of)
  installers = installers_of(households)
  stretches = households.map(it => stretches_of(in_time(groups[it])))
  logs = List.filled_by(households.size, id => {
    HomeLog(home_of(id, households[id], installers), stretches[id])
  })

  Gathered { installers, logs, stretches }
}

// The ranking keeps this order among homes that lost the same. It's the order of its column of
// homes, and names that tie in that go by their bytes.
fn order_of(home: Household) -> (Text, Text, Text, Text) {
  (text_order.sort_key(home.address), text_order.sort_key(home.town), home.address, home.town)
}

fn in_time(rows: [Row]) -> List<Timed> {
  rows.map(it => it.timed).sorted_by(it => (it.day, it.slot))
}

// They go by numbers in a link, so that nothing from the file gets into the browser's history.
fn installers_of(households: [Household]) -> List<Installer> {
  labels =
    households.group_by(it => it.installer).keys().sorted_by(it => (text_order.sort_key(it), it))
  List.filled_by(labels.size, i => Installer { name: "{i}", label: labels[i] })
}

fn home_of(id: Size, household: Household, installers: [Installer]) -> Home {
  installer = installers.first_where(it => it.label == household.installer)
    else panic("each home's installer is listed")
  Home { id, address: household.address, town: household.town, installer, house: household.house }
}
