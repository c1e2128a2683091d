// How finely kilowatt-hours are shown.
import ./advice { setting_to_check }
import ./energy { divide_rounded, is_nearest }
import ./ledger { Ledger }
import ./totals { HomeTotal }

// A step is what a figure's last digit counts, in watt-hours.
pub table Precision | decimals: Size | step: Int {
  whole             | 0              | 1000
  tenths            | 1              | 100
  hundredths        | 2              | 10
  thousandths       | 3              | 1
}

claim every it: Precision { it.step * 10.pow(it.decimals) == 1000 }

// The nearest whole number of steps.
pub fn Precision.round(self, watt_hours: Int) -> Int {
  claim is_nearest(result, watt_hours, @step)

  divide_rounded(watt_hours, @step)
}

pub fn Precision.for_breakdown(metered_watt_hours: Int) -> Precision {
  // It's the coarsest in which the bill is 100 steps, so 3% of a bill is always a few.
  claim result == :thousandths or metered_watt_hours >= 100 * result.step
  claim result == :whole or metered_watt_hours < 1000 * result.step

  if metered_watt_hours >= 100_000 { return :whole }
  if metered_watt_hours >= 10_000 { return :tenths }
  if metered_watt_hours >= 1000 { :hundredths } else { :thousandths }
}

pub fn Precision.for_ranking(ranking: [HomeTotal]) -> Precision {
  // It's the coarsest in which the largest loss is 10 steps.
  claim result == :thousandths
    or any it in ranking { it.ledger.subtotal(:settings) >= 10 * result.step }
  claim result == :whole
    or every it in ranking { it.ledger.subtotal(:settings) < 100 * result.step }

  largest = ranking.map(it => it.ledger.subtotal(:settings)).max() else 0
  if largest >= 10_000 { return :whole }
  if largest >= 1000 { return :tenths }
  if largest >= 100 { :hundredths } else { :thousandths }
}

// A loss as the ranking shows it. A trace is one that would round to zero.
pub type Loss = nothing | trace | steps(Int)

pub fn loss_to_settings(ledger: Ledger, precision: Precision) -> Loss {
  spec exact = ledger.subtotal(:settings)
  claim match result {
    :nothing => exact == 0
    :trace => exact != 0 and 2 * exact < precision.step
    :steps(steps) => steps != 0 and is_nearest(steps, exact, precision.step)
  }

  // No setting is ever advised beside a loss that shows as zero. Each `tally` has no saving.
  claim if ledger.has_no_saving() and setting_to_check(ledger) is not none { result != :nothing }

  lost = ledger.subtotal(:settings)
  if lost == 0 { return :nothing }
  steps = precision.round(lost)
  if steps == 0 { :trace } else { :steps(steps) }
}
