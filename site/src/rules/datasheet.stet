// What the maker promises of every unit. The figures are made up, but are like a real pump's.
import ./energy { Hundredths, divide_rounded }
import ./readings { Tenths, readings_per_hour }

part lemmas/datasheet

pub type Rating = Hundredths where 100 <= it <= 900

// Efficiency at every ten degrees. The rows are for outdoor air from -25 to 15 °C, and the columns
// are for water from 25 to 65 °C.
pub type Curve { grid: [[Rating; 5]; 5] }
  // Hotter water never raises efficiency.
  claim every row in 0..5 {
    every column in 0..4 { @grid[row][column + 1] <= @grid[row][column] }
  }

pub data Datasheet { rooms: Curve, hot_water: Curve }

const first_outdoor = -250
const first_water = 250
const grid_step = 100

pub const supplied = Datasheet {
  rooms: Curve {
    grid: [
      [235, 195, 165, 140, 115],
      [300, 250, 205, 170, 140],
      [400, 320, 260, 210, 170],
      [560, 440, 345, 270, 215],
      [760, 590, 455, 350, 270],
    ],
  },
  hot_water: Curve {
    grid: [
      [210, 175, 150, 125, 105],
      [265, 220, 185, 155, 125],
      [345, 280, 230, 190, 155],
      [470, 380, 300, 240, 195],
      [620, 495, 390, 305, 240],
    ],
  },
}

// Reads between the grid's points in straight lines. Past its edge, the edge's value holds.
pub fn Curve.at(self, outdoor: Tenths, water: Tenths) -> Rating {
  // It's within a hundredth of the weighted mean of the four points around it.
  claim (10_000 * result - weighted_corners(self, outdoor, water)).abs() <= 10_000

  (row, down) = locate(outdoor - first_outdoor)
  (column, across) = locate(water - first_water)
  colder = blend(@grid[row][column], @grid[row][column + 1], across)
  warmer = blend(@grid[row + 1][column], @grid[row + 1][column + 1], across)
  rating = blend(colder, warmer, down)
  spec exact_colder = weighted(@grid[row][column], @grid[row][column + 1], across)
  spec exact_warmer = weighted(@grid[row + 1][column], @grid[row + 1][column + 1], across)
  proof two_roundings(rating, colder, warmer, exact_colder, exact_warmer, down)
  rating
}

spec fn weighted_corners(curve: Curve, outdoor: Int, water: Int) -> Int {
  (from_top, from_left) = (outdoor.clamp(-250, 150) + 250, water.clamp(250, 650) - 250)
  (row, column) = (min(from_top / 100, 3), min(from_left / 100, 3))
  (down, across) = (from_top - 100 * row, from_left - 100 * column)
  colder = weighted(curve.grid[row][column], curve.grid[row][column + 1], across)
  warmer = weighted(curve.grid[row + 1][column], curve.grid[row + 1][column + 1], across)
  weighted(colder, warmer, down)
}

// A hundred times the value that's this many percent of the way between two others.
spec fn weighted(from: Int, to: Int, percent: Int) -> Int { (100 - percent) * from + percent * to }

// Which of the grid's four gaps a temperature is in, and how far into it.
fn locate(from_edge: Tenths) -> (Int, Tenths) {
  on_grid = from_edge.clamp(0, 4 * grid_step)
  gap = min(on_grid / grid_step, 3)
  (gap, on_grid - gap * grid_step)
}

fn blend(from: Rating, to: Rating, along: Tenths) -> Rating {
  require 0 <= along <= grid_step
  claim (100 * result - weighted(from, to, along)).abs() <= 50

  from + divide_rounded((to - from) * along, grid_step)
}

// The electricity that it takes to make this much heat at this efficiency.
pub fn electricity_for(heat: Int, rating: Rating) -> Int {
  claim 2 * (result * rating - 100 * heat).abs() <= rating
  claim result == curve_needs(heat, rating)

  divide_rounded(100 * heat, rating)
}

// The same for claims, where it can't overflow.
pub spec fn curve_needs(heat: Int, rating: Rating) -> Int {
  claim -rating < 2 * (result * rating - 100 * heat) <= rating
  claim result <= max(heat, 0)

  (200 * heat + rating).floor_div(2 * rating)
}

// The heat that the compressor is sure to manage in one reading. It's 7.5 kW at 0 °C, and 130 W
// less for each degree of frost.
pub fn rated_output(outdoor: Tenths) -> Size {
  // It's rounded down, and stops changing at -30 and 10 °C.
  spec watts = 7500 + 130 * outdoor.clamp(-300, 100) / 10
  claim 12 * result <= watts < 12 * (result + 1)

  (7500 + 13 * outdoor.clamp(-300, 100)) / readings_per_hour
}
