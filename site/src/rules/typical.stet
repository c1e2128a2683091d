// Sorts a home's runs into kinds, and picks one that's typical of each.
import ./advice { Setting }
import ./cycles { Cycle }
import ./energy { Energy }
import ./homes { Judged }

pub table Kind | label: Str {
  steady       | "Steady heating"
  defrosting   | "With defrosts"
  backed_up    | "With backup heat"
  short        | "Short runs"
  hot_water    | "Hot water"
}

// A pause has no kind. A run that could be of several kinds is of the first that's tried here.
pub fn kind_of(cycle: Cycle) -> Kind? {
  claim (result == :hot_water) == (cycle.job == :hot_water)
  claim (result is none) == (cycle.job == :standby)

  // Any backup heat counts, whoever is to blame for it, unless the run is short or for hot water.
  claim (result == :short) == (cycle.job == :rooms and cycle.is_short_run)
  spec backup = cycle.backup.uncalled_for + cycle.backup.catch_up + cycle.backup.needed
  claim (result == :backed_up) == (cycle.job == :rooms and not cycle.is_short_run and backup > 0)

  if cycle.job == :standby { return none }
  if cycle.job == :hot_water { return :hot_water }
  if cycle.is_short_run { return :short }
  if cycle.backup.total() > 0 { return :backed_up }
  has_defrost = cycle.needless_defrost != Energy {} or cycle.frost_defrost != Energy {}
  if has_defrost { :defrosting } else { :steady }
}

pub fn of_kind(cycles: [Judged], kind: Kind) -> List<Judged> {
  cycles.filter(it => kind_of(it.cycle) == kind)
}

// A real cycle whose efficiency is in the middle: no more than half of the electricity went on
// worse ones, and no more than half on better ones. Counting cycles instead would favor the scraps
// of runs that midnight and hot water leave.
pub fn typical(cycles: [Judged]) -> Judged? {
  claim (result is none) == cycles.is_empty()
  claim if result is some(chosen) { cycles.has(chosen) }

  in_order = cycles.sorted_by(it => it.cycle.total.efficiency() else 0)
  total = cycles.sum(it => it.cycle.total.electricity)
  var so_far = 0
  for judged in in_order {
    so_far += judged.cycle.total.electricity
    if 2 * so_far >= total { return judged }
  }

  in_order.last()
}

// The kind of run in which a setting's fault shows best. With no fault, it's the kind that used the
// most electricity.
pub fn most_telling(cycles: [Judged], setting: Setting?) -> Kind? {
  kinds = Kind.all.filter(kind => cycles.any(it => kind_of(it.cycle) == kind))
  kinds.max_by(kind => {
    of_kind(cycles, kind).sum(it => {
      if setting is some(fault) { it.ledger.amount(fault.part) } else { it.cycle.total.electricity }
    })
  })
}
