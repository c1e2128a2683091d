// The kinds of house, and how hot their radiators have to be.
import ./readings { Tenths }

// `design_water` is what the radiators need when it's -20 °C outside.
pub table House | label: Str     | design_water: Tenths {
  timber        | "1920s timber" | 530
  brick         | "1970s brick"  | 490
  terraced      | "Terraced"     | 450
  modern        | "Low-energy"   | 380
}

const mildest_water = 270

// The coolest water that keeps the rooms warm. It rises in a straight line as the weather cools
// from 15 °C, so a cold day is never mistaken for a bad setting.
pub fn House.water_needed(self, outdoor: Tenths) -> Tenths {
  claim if outdoor >= 150 { result == 270 }

  // It's on the line from there to the design temperature, rounded down.
  claim if outdoor < 150 {
    0 <= 270 * (outdoor + 200) + @design_water * (150 - outdoor) - 350 * result < 350
  }

  mildest_water + (@design_water - mildest_water) * max(0, 150 - outdoor) / 350
}

expect House.timber.water_needed(-200) == 530
expect House.timber.water_needed(-25) == 400
expect House.modern.water_needed(200) == 270
