// The finding, in a sentence and a sum.
import icons { Icon }

import ../fleets { Source }
import ../rules/ledger { Group, Ledger }
import ../rules/statement { Statement }
import ./breakdown { Equation }
import ./format

pub view Summary(ledger: Ledger, home_count: Int, source: Source) {
  lost = ledger.subtotal(:settings)
  is_share = format.percent(lost, ledger.metered.electricity) is not none

  <section class="panel summary" aria-label="Summary">
    <header>
      <p class="finding">
        "In {home_count.with_noun("home", "homes")}, bad settings wasted "
        <strong class="group-settings">{share_or_kwh(ledger, :settings)}</strong>
        if is_share { " of the electricity" }
        ", or {format.cost(lost, source)}. Frost and cold took "
        <strong class="group-weather">{share_or_kwh(ledger, :weather)}</strong>
        "."
      </p>
      <Efficiencies ledger={ledger}/>
    </header>
    <FarFromCurve ledger={ledger}/>
    <Equation ledger={ledger}/>
  </section>
}

// The kWh are rounded as they are in the sum below.
fn share_or_kwh(ledger: Ledger, group: Group) -> Text {
  statement = Statement(ledger)
  format.percent(ledger.subtotal(group), ledger.metered.electricity)
    else "{format.kwh(statement.subtotal(group), statement.precision)} kWh"
}

pub view FarFromCurve(ledger: Ledger) {
  if ledger.is_far_from_curve() {
    <p class="far-from-curve">
      <Icon name={icons.triangle_alert}/>
      "Far from the curve: check the pump and its meters."
    </p>
  }
}

pub view Efficiencies(ledger: Ledger) {
  <dl class="efficiencies">
    <div><dt>"Efficiency"</dt><dd>{format.efficiency(ledger.metered)}</dd></div>
    <div>
      <dt>"With good settings"</dt><dd>{format.efficiency(ledger.with_good_settings())}</dd>
    </div>
  </dl>
}
