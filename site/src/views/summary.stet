// The finding, in a sentence and a sum.
import icons { Icon }

import ../fleets { Source }
import ../rules/ledger { Group, Ledger }
import ../rules/statement { Statement }
import ./breakdown { Equation }
import ./format

pub view Summary(ledger: Ledger, home_count: Int, source: Source) {
  <section class="panel summary" aria-label="Summary">
    <header>
      <p class="finding">
        "In {home_count.with_noun("home", "homes")}, bad settings wasted "
        <ShareOrKwh ledger={ledger} group={:settings} after_share=" of the electricity"/>
        ", or {format.cost(ledger.subtotal(:settings), source)}. Frost and cold took "
        <ShareOrKwh ledger={ledger} group={:weather}/>
        "."
      </p>
      <Efficiencies ledger={ledger}/>
    </header>
    <FarFromCurve ledger={ledger}/>
    <Equation ledger={ledger}/>
  </section>
}

// A loss that has no share is given in kWh, which are rounded as they are in the sum below.
view ShareOrKwh(ledger: Ledger, group: Group, after_share: Str = "") {
  if format.percent(ledger.subtotal(group), ledger.metered.electricity) is some(share) {
    <strong class="group-{group.name}">{share}</strong>
    {after_share}
  } else {
    statement = Statement(ledger)
    <strong class="group-{group.name}">
      "{format.kwh(statement.subtotal(group), statement.precision)} kWh"
    </strong>
  }
}

pub view FarFromCurve(ledger: Ledger) {
  if ledger.is_far_from_curve() {
    <p class="far-from-curve">
      <Icon name={icons.triangle_alert}/>
      "Far from the curve: check the pump and its meters."
    </p>
  }
}

pub view Efficiencies(ledger: Ledger) {
  <dl class="efficiencies">
    <div><dt>"Efficiency"</dt><dd>{format.efficiency(ledger.metered)}</dd></div>
    <div>
      <dt>"With good settings"</dt><dd>{format.efficiency(ledger.with_good_settings())}</dd>
    </div>
  </dl>
}
