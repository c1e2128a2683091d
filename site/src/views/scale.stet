// Places numbers along an axis.

pub data Scale { low: Int, high: Int, step: Int = 1 } where low < high and step > 0

// The smallest scale that holds all the values, and that has round ticks about `gaps` apart.
pub fn Scale.around(values: [Int], gaps: Int = 4, least_step: Int = 1) -> Scale {
  (lowest, highest) = (values.min() else 0, values.max() else 0)
  step = round_step(max(least_step, (highest - lowest).ceil_div(gaps)))
  low = lowest.floor_div(step) * step
  Scale { low, high: max(highest.ceil_div(step) * step, low + step), step }
}

// The first of 1, 2, 5, 10, 20 and so on that's at least this large.
fn round_step(least: Int) -> Int {
  var power = 1
  loop {
    for multiple in [1, 2, 5] {
      if multiple * power >= least { return multiple * power }
    }

    power *= 10
  }
}

pub fn Scale.ticks(self) -> List<Int> {
  List.filled_by((@high - @low) / @step + 1, i => @low + i * @step)
}

// How far along the scale a value is, in percent.
pub fn Scale.at(self, value: Int) -> F64 { drawn_length(value - @low, @high - @low) }

// The same from the other end, since a drawing counts down from its top.
pub fn Scale.down(self, value: Int) -> F64 { drawn_length(@high - value, @high - @low) }

// How long to draw a part, in percent of its whole's length. A bar of nothing is just empty. This
// is never written out as a share, which is the job of `format.percent`.
pub fn drawn_length(part: Int, whole: Int) -> F64 {
  if whole <= 0 { return 0.0 }
  (100.0 * F64(part) / F64(whole)).round_to(2)
}

expect Scale.around([198, 340]).ticks() == [150, 200, 250, 300, 350]
expect Scale.around([-71, 38], gaps: 6).ticks() == [-80, -60, -40, -20, 0, 20, 40]
expect Scale.around([]).ticks() == [0, 1]
expect Scale.around([20, 20], least_step: 10).ticks() == [20, 30]
expect Scale { low: -10, high: 30 }.at(0) == 25.0 and Scale { low: -10, high: 30 }.down(0) == 75.0
