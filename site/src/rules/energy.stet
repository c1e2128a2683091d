// Energy is counted in whole watt-hours, so that every sum on the page is exact.

// An efficiency in hundredths, so 320 means 3.2 units of heat for each unit of electricity.
pub type Hundredths = Int

// The electricity that went in and the heat that came out. Heat is negative while a pump defrosts,
// since it then takes heat back from the house.
pub data Energy { heat: Int = 0, electricity: Int = 0 }

pub fn Energy.plus(self, other: Energy) -> Energy {
  Energy { heat: @heat + other.heat, electricity: @electricity + other.electricity }
}

// Total heat over total electricity, to the nearest hundredth. Every efficiency that's measured
// comes from here, and none is ever an average of others.
pub fn Energy.efficiency(self) -> Hundredths? {
  claim (result is none) == (@electricity <= 0)
  claim if result is some(hundredths) {
    2 * (hundredths * @electricity - 100 * @heat).abs() <= @electricity
  }

  if @electricity <= 0 { return none }
  divide_rounded(100 * @heat, @electricity)
}

// The nearest whole quotient. A half is rounded up.
pub fn divide_rounded(amount: Int, divisor: Int) -> Int {
  require divisor > 0
  claim -divisor < 2 * (result * divisor - amount) <= divisor

  (2 * amount + divisor).floor_div(2 * divisor)
}

// No whole number is nearer to `amount / divisor`.
pub spec fn is_nearest(quotient: Int, amount: Int, divisor: Int) -> Bool {
  2 * (quotient * divisor - amount).abs() <= divisor
}

test "efficiency weighs each run by its electricity" {
  brief = Energy { heat: 500, electricity: 100 }
  long = Energy { heat: 1800, electricity: 900 }

  // The average of 5.0 and 2.0 would be 3.5.
  expect brief.plus(long).efficiency() == 230
}

expect Energy {}.efficiency() is none
expect Energy { heat: 200, electricity: 300 }.efficiency() == 67
expect divide_rounded(-15, 10) == -1 and divide_rounded(-16, 10) == -2
