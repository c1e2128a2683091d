// An account of where metered electricity went.
import ./energy { Energy }

pub type Group = settings | weather | other | expected

// The order of these rows matters. A ledger's amounts are in it, and the waterfall steps down it,
// so each bar starts at the sum of the rows above (`excess_before` in views/breakdown.stet).
// `Statement.new` rounds a running total down it too, which keeps a subtotal true only if its
// group's rows are together.
pub table Part     | group: Group | label: Str {
  overheated_water | :settings    | "Overheated radiator water"
  early_backup     | :settings    | "Backup heater, started early"
  tank_boost       | :settings    | "Backup heater, for hot water"
  needless_defrost | :settings    | "Defrosting a clear coil"
  short_runs       | :settings    | "Short runs"
  cold_backup      | :weather     | "Backup heater, in real cold"
  frost_defrost    | :weather     | "Defrosting real frost"
  standby          | :other       | "Standby"
  unexplained      | :other       | "Unexplained"
  expected_rooms   | :expected    | "Room heating"
  expected_tank    | :expected    | "Hot water"
}

// So the parts go group by group, in the groups' own order, which has expected use last.
claim every earlier: Part {
  every later: Part {
    Int(earlier) > Int(later) or Int(earlier.group) <= Int(later.group)
  }
}

pub const part_count = 11

expect Part.all.size == part_count

pub fn Group.parts(self) -> List<Part> { Part.all.filter(part => part.group == self) }

// Expected use and the named differences add up exactly to metered use. No code can make a Ledger
// in which they don't.
pub type Ledger { pub readonly metered: Energy, pub readonly amounts: [Int; part_count] }
  claim @amounts.sum() == @metered.electricity

// Starts with all of the electricity unexplained.
pub fn Ledger.new(metered: Energy = Energy {}) -> Ledger {
  var amounts = [0; part_count]
  amounts[Int(Part.unexplained)] = metered.electricity
  Ledger { metered, amounts }
}

pub fn Ledger.amount(self, part: Part) -> Int { @amounts[Int(part)] }

// Any one of a ledger's numbers, so that a claim can speak of them all.
pub type Figure = heat | electricity | amount(Part)

pub spec fn Ledger.figure(self, figure: Figure) -> Int {
  match figure {
    :heat => @metered.heat
    :electricity => @metered.electricity
    :amount(part) => @amount(part)
  }
}

pub spec fn Ledger.has_no_saving(self) -> Bool {
  every part: Part { part.group is :other | :expected or @amount(part) >= 0 }
}

// Gives a name to some of what was unexplained.
pub fn Ledger.explain(edit self, part: Part, amount: Int) {
  claim @metered == old @metered
  claim every it: Part {
    gained = if it == part { amount } else { 0 }
    lost = if it == :unexplained { amount } else { 0 }
    @amount(it) == (old self).amount(it) + gained - lost
  }

  @amounts[Int(part)] += amount
  @amounts[Int(Part.unexplained)] -= amount
}

pub fn Ledger.add(edit self, other: Ledger) {
  claim every it: Figure { @figure(it) == (old self).figure(it) + other.figure(it) }

  @metered = @metered.plus(other.metered)
  for i in 0..part_count { @amounts[i] += other.amounts[i] }
}

pub fn Ledger.subtotal(self, group: Group) -> Int {
  // Homes are ranked by this one, so no weather may get into it.
  claim if group == :settings {
    result
      == @amount(:overheated_water)
        + @amount(:early_backup)
        + @amount(:tank_boost)
        + @amount(:needless_defrost)
        + @amount(:short_runs)
  }

  // Nor may a setting get into the weather's, or a loss into what's expected.
  claim if group == :weather { result == @amount(:cold_backup) + @amount(:frost_defrost) }
  claim if group == :expected { result == @amount(:expected_rooms) + @amount(:expected_tank) }
  claim if group == :other { result == @amount(:standby) + @amount(:unexplained) }

  Part.all.sum(part => if part.group == group { @amount(part) } else { 0 })
}

// Everything that was used beyond what the curves expect.
pub fn Ledger.excess(self) -> Int {
  claim result == Part.all.sum(part => if part.group == :expected { 0 } else { @amount(part) })

  @metered.electricity - @subtotal(:expected)
}

// Whether over a quarter of the bill is unexplained, in either direction. If so, the curves say too
// little about these readings to vouch for the pump.
pub fn Ledger.is_far_from_curve(self) -> Bool {
  claim result == (100 * @amount(:unexplained).abs() > 25 * @metered.electricity)

  4 * @amount(:unexplained).abs() > @metered.electricity
}

// The same heat, without the electricity that was lost to settings. It's none for readings that are
// far from the curve, since their losses are priced by a curve that they don't follow.
pub fn Ledger.with_good_settings(self) -> Energy? {
  claim if result is some(possible) {
    possible.heat == @metered.heat
      and possible.electricity
        == Part.all.sum(part => if part.group == :settings { 0 } else { @amount(part) })
  }

  // It's only promised where the named parts come to between 75% and 125% of the bill.
  spec named = Part.all.sum(part => if part == :unexplained { 0 } else { @amount(part) })
  claim (result is not none)
    == (75 * @metered.electricity <= 100 * named <= 125 * @metered.electricity)

  if @is_far_from_curve() { return none }
  Energy { heat: @metered.heat, electricity: @metered.electricity - @subtotal(:settings) }
}

test "ledgers add up part by part" {
  var first = Ledger(Energy { heat: 900, electricity: 400 })
  first.explain(:expected_rooms, 250)
  first.explain(:short_runs, 100)

  var both = Ledger(Energy { heat: 300, electricity: 200 })
  both.explain(:expected_tank, 120)
  both.explain(:cold_backup, 90)
  both.add(first)

  expect Group.all.map(group => both.subtotal(group)) == [100, 90, 40, 370]
  expect both.excess() == 230
  expect both.metered.efficiency() == 200 and both.with_good_settings()?.efficiency() == 240
}
