// How finely kilowatt-hours are shown.
import ./energy { divide_rounded, is_nearest }

// A step is what a figure's last digit counts, in watt-hours.
pub table Precision | decimals: Size | step: Int {
  whole             | 0              | 1000
  tenths            | 1              | 100
  hundredths        | 2              | 10
  thousandths       | 3              | 1
}

claim every it: Precision { it.step * 10.pow(it.decimals) == 1000 }

// The nearest whole number of steps.
pub fn Precision.round(self, watt_hours: Int) -> Int {
  claim is_nearest(result, watt_hours, @step)

  divide_rounded(watt_hours, @step)
}

pub fn Precision.for_breakdown(metered_watt_hours: Int) -> Precision {
  // It's the coarsest in which the bill is 100 steps, so 3% of a bill is always a few.
  claim result == :thousandths or metered_watt_hours >= 100 * result.step
  claim result == :whole or metered_watt_hours < 1000 * result.step

  if metered_watt_hours >= 100_000 { return :whole }
  if metered_watt_hours >= 10_000 { return :tenths }
  if metered_watt_hours >= 1000 { :hundredths } else { :thousandths }
}

test "a breakdown goes by its metered use before rounding" {
  metered = [100_000, 99_999, 10_000, 9999, 1000, 999, 0]
  expect metered.map(it => Precision.for_breakdown(it).decimals) == [0, 1, 1, 2, 2, 3, 3]
}
