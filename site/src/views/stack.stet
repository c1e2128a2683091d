// A bar that's made of the losses to settings and to weather.
import ../rules/ledger { Ledger, Part }
import ./scale { drawn_length }

pub fn losses() -> List<Part> { Part.all.filter(part => part.group is :settings | :weather) }

// What these losses come to, in thousandths of the metered electricity.
pub fn loss_per_mille(ledger: Ledger) -> Int {
  if ledger.metered.electricity <= 0 { return 0 }
  (1000 * (ledger.subtotal(:settings) + ledger.subtotal(:weather))).ceil_div(
    ledger.metered.electricity
  )
}

// `full` is the watt-hours that would fill the whole bar.
pub view Stack(ledger: Ledger, full: Int, is_upright: Bool = false) {
  <span class="stacked" class.upright={is_upright} aria-hidden="true">
    for part in losses() {
      <span
        class="part-{part.name}"
        style.flex-basis="{drawn_length(ledger.amount(part), full)}%"
      ></span>
    }
  </span>
}
