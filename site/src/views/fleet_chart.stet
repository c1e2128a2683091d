// Every home's efficiency against how cold it was, and how far its settings pull it down.
import ../rules/advice { setting_to_check }
import ../rules/totals { HomeTotal }
import ./format
import ./plot { Plot, ticks_of }
import ./scale { Scale }

pub view FleetChart(totals: List<HomeTotal>, on.open: Size) {
  // A home whose pump only stood by has no efficiency to speak of, nor has one that used nothing.
  live running =
    totals.filter(it => it.ledger.metered.heat > 0 and it.ledger.metered.electricity > 0)
  live outdoor = Scale.around(@running.map(it => it.outdoor), gaps: 8, least_step: 10)
  live efficiency =
    Scale.around(@running.map(measured) + @running.map(possible), gaps: 10, least_step: 10)

  <p class="legend">
    <span class="key ring">"With good settings"</span>
    <span class="key">"As measured, in the color of the setting to check"</span>
  </p>
  <Plot
    class="fleet-chart"
    across={ticks_of(@outdoor, format.bare_degrees)}
    up={ticks_of(@efficiency, format.rating)}
  >
    for total in @running key total.home.id {
      setting = setting_to_check(total.ledger)

      // The ranking opens the same homes, so these stay out of the Tab key's way.
      <button
        class="plain drop part-{setting?.part.name else "none"}"
        class.no-setting={setting is none}
        tabindex="-1"
        aria-label="{total.home.address} in the chart"
        data-tip={describe(total)}
        style.left="{@outdoor.at(total.outdoor)}%"
        style.top="{@efficiency.down(possible(total))}%"
        style.bottom="{@efficiency.at(measured(total))}%"
        on.click={on.open(total.home.id)}
      >
        <span class="dot"></span>
      </button>
    }
  </Plot>
}

fn measured(total: HomeTotal) -> Int { total.ledger.metered.efficiency() else 0 }

// Where good settings promise nothing, as for a unit far from its curve, the ring stays on the dot.
fn possible(total: HomeTotal) -> Int {
  total.ledger.with_good_settings()?.efficiency() else measured(total)
}

fn describe(total: HomeTotal) -> Text {
  (now, could) =
    (format.rating(measured(total)), format.efficiency(total.ledger.with_good_settings()))
  "{total.home.address}, {total.home.town}: {now}, and {could} with good settings"
}
