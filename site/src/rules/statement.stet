// A ledger in whole kilowatt-hours, as it's shown.
import ./advice { setting_to_check }
import ./energy { divide_rounded, is_nearest }
import ./ledger { Group, Ledger, Part, part_count }

// The figures that a reader sees add up exactly too.
pub type Statement { pub readonly metered: Int, amounts: [Int; part_count] }
  claim @amounts.sum() == @metered

// Rounding each line by itself could leave the sum a few off. So this rounds the running total, and
// gives each line the step between two of those.
pub fn Statement.new(ledger: Ledger) -> Statement {
  claim result.metered == kilowatt_hours(ledger.metered.electricity)
  claim every part: Part {
    (1000 * result.amount(part) - ledger.amount(part)).abs() < 1000
  }

  // No setting is ever advised beside a cost that shows as zero.
  claim if setting_to_check(ledger) is some(setting) { result.amount(setting.part) > 0 }

  var amounts = [0; part_count], running = 0
  for i in 0..part_count {
    before = kilowatt_hours(running)
    running += ledger.amounts[i]
    amounts[i] = kilowatt_hours(running) - before
  }

  Statement { metered: kilowatt_hours(ledger.metered.electricity), amounts }
}

pub fn Statement.amount(self, part: Part) -> Int { @amounts[Int(part)] }

pub fn Statement.subtotal(self, group: Group) -> Int {
  Part.all.sum(part => if part.group == group { @amount(part) } else { 0 })
}

pub fn Statement.excess(self) -> Int {
  claim if @subtotal(:expected) returns expected { result + expected == @metered }

  @subtotal(:settings) + @subtotal(:weather) + @subtotal(:other)
}

pub fn kilowatt_hours(watt_hours: Int) -> Int {
  claim is_nearest(result, watt_hours, 1000)

  divide_rounded(watt_hours, 1000)
}
