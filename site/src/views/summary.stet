// The finding, in a sentence and a sum.
import icons { Icon }

import ../fleets { Source }
import ../rules/ledger { Ledger }
import ./breakdown { Equation }
import ./format

pub view Summary(ledger: Ledger, home_count: Int, source: Source) {
  lost = ledger.subtotal(:settings)
  metered = ledger.metered.electricity

  <section class="panel summary" aria-label="Summary">
    <header>
      <p class="finding">
        "In {home_count.with_noun("home", "homes")}, bad settings wasted "
        <strong class="group-settings">{format.percent(lost, metered)}</strong>
        " of the electricity, or {format.cost(lost, source)}. Frost and cold took "
        <strong class="group-weather">{format.percent(ledger.subtotal(:weather), metered)}</strong>
        "."
      </p>
      <Efficiencies ledger={ledger}/>
    </header>
    <FarFromCurve ledger={ledger}/>
    <Equation ledger={ledger}/>
  </section>
}

pub view FarFromCurve(ledger: Ledger) {
  if ledger.is_far_from_curve() {
    <p class="far-from-curve">
      <Icon name={icons.triangle_alert}/>
      "Far from the curve: check the pump and its meters."
    </p>
  }
}

pub view Efficiencies(ledger: Ledger) {
  <dl class="efficiencies">
    <div><dt>"Efficiency"</dt><dd>{format.efficiency(ledger.metered)}</dd></div>
    <div>
      <dt>"With good settings"</dt><dd>{format.efficiency(ledger.with_good_settings())}</dd>
    </div>
  </dl>
}
