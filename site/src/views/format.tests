import ../fleets { Opened }
import ../helpers/screen { with_plain_spaces }

const a_file =
  Source.files(Opened { names: ["a.csv"], reading_count: 1, first_day: 0, last_day: 0 })

expect whole(-12_345) == "−12,345"
expect Precision.all.map(it => kwh(1230, it)) == ["1,230", "123.0", "12.30", "1.230"]
expect Precision.all.map(it => kwh(-7, it)) == ["−7", "−0.7", "−0.07", "−0.007"]

expect [Precision.whole, :tenths, :hundredths].map(it => loss(:trace, it))
  == ["<1", "<0.1", "<0.01"]

expect Precision.all.all(it => loss(:nothing, it) == "0")
expect rating(305) == "3.05" and rating(-7) == "−0.07"
expect efficiency(Energy {}) == "–"
expect percent(2, 3) == "67%" and percent(3, 3) == "100%"
expect percent(0, 0) is none and percent(1001, 1000) is none
expect degrees(-4) == "0\u{a0}°C" and degrees(-56) == "−6\u{a0}°C"
expect kronor_a_season(101_000) == "about 1,410\u{a0}kr" and kronor_a_season(0) == "about 0\u{a0}kr"
expect kronor_a_season(357) == "under 10\u{a0}kr" and kronor_a_season(358) == "about 10\u{a0}kr"
expect cost(2499, a_file) == "under 10\u{a0}kr on the logged days"
expect cost(2500, a_file) == "about 10\u{a0}kr on the logged days"
expect [5, 15, 20, 60_000].map(it => hours(it)) == ["0.1", "0.3", "0.3", "1,000.0"]
expect clock(97) == "08:05" and clock(288) == "24:00"

test "no cost above zero reads as 0 kr" (drawn: u32) {
  for watt_hours in [Int(drawn) + 1, Int(drawn) % 1000 + 1] {
    expect not [Source.sample, a_file].any(
      it => with_plain_spaces(cost(watt_hours, it)).words().list().has("0")
    )
  }
}

test "hotter water always reads as hotter, from 0 to 100 °C" {
  for cooler in 0..1000 {
    for hotter in cooler + 1..=min(cooler + 20, 1000) {
      (high, low) = degrees_apart(hotter, cooler)
      [high_figure, low_figure] = [high, low].filter_map(
        it => it.replace("\u{a0}°C", "").to_float()
      ) else panic("both are numbers")
      expect high_figure > low_figure
      expect high.contains(".") == ((hotter + 5) / 10 == (cooler + 5) / 10)
    }
  }
}
