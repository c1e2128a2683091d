// Picks the setting that's most worth checking.
import ./ledger { Ledger, Part }

// Each setting answers for one part of the ledger.
pub table Setting | part: Part        | label: Str {
  heating_curve   | :overheated_water | "Heating curve"
  backup_start    | :early_backup     | "Backup heater start"
  tank_boost      | :tank_boost       | "Hot water boost"
  defrost_timer   | :needless_defrost | "Defrost timer"
  start_gap       | :short_runs       | "Start and stop gap"
}

// The weather is never put down to a setting, and no loss to settings is without one.
claim every part: Part {
  (part.group == :settings) == any it: Setting { it.part == part }
}

// A smaller share of the bill than this isn't worth a visit.
pub const worth_checking_percent = 3

pub fn setting_to_check(ledger: Ledger) -> Setting? {
  claim if result is some(chosen) {
    every other: Setting { ledger.amount(other.part) <= ledger.amount(chosen.part) }
  }

  claim (result is none) == every it: Setting {
    ledger.amount(it.part) <= 0 or 100 * ledger.amount(it.part) < 3 * ledger.metered.electricity
  }

  // Nobody is sent out to change a setting that has cost nothing.
  claim if result is some(chosen) { ledger.amount(chosen.part) > 0 }

  costliest = try Setting.all.max_by(it => ledger.amount(it.part))
  cost = ledger.amount(costliest.part)
  is_worth_it = cost > 0 and 100 * cost >= worth_checking_percent * ledger.metered.electricity
  if is_worth_it { costliest } else { none }
}
