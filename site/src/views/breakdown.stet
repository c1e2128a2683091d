// Where the electricity went: the sum that reaches the meter, and a waterfall of the excess.
import ../rules/ledger { Group, Ledger, Part }
import ../rules/statement { Statement }
import ./format
import ./scale { Scale, drawn_length }

table title_of(group: Group) -> Str {
  :expected => "Expected"
  :settings => "Bad settings"
  :weather  => "Cold weather"
  :other    => "Other"
}

const order_of_sum = [Group.expected, :settings, :weather, :other]
const excess_groups = [Group.settings, :weather, :other]

pub view Equation(ledger: Ledger) {
  live statement = Statement(ledger)
  live precision = @statement.precision

  <div class="equation">
    <dl>
      for group in order_of_sum {
        <div class="term group-{group.name}">
          <dt class="swatch">{title_of(group)}</dt>
          <dd>{format.kwh(@statement.subtotal(group), @precision)}</dd>
        </div>
      }
      <div class="term total">
        <dt>"Metered"</dt>
        <dd>"{format.kwh(@statement.metered, @precision)} " <small>"kWh"</small></dd>
      </div>
    </dl>
    <div class="meter" aria-hidden="true">
      for group in order_of_sum {
        <span
          class="group-{group.name}"
          style.width="{drawn_length(max(0, ledger.subtotal(group)), ledger.metered.electricity)}%"
        ></span>
      }
    </div>
    <p class="muted">
      "Expected is {format.kwh(@statement.amount(:expected_rooms), @precision)} kWh for room "
      "heating and {format.kwh(@statement.amount(:expected_tank), @precision)} for hot water, "
      "each by its own curve. The curves already allow for cold air."
    </p>
  </div>
}

// Each bar starts where the one above it ended.
pub view Waterfall(ledger: Ledger) {
  live statement = Statement(ledger)
  live precision = @statement.precision
  live scale = waterfall_scale(ledger)

  <div class="waterfall">
    for group in excess_groups {
      <h3 class="group-{group.name}">
        <span>{title_of(group)}</span>
        <span class="amount">{format.kwh(@statement.subtotal(group), @precision)}</span>
      </h3>
      <ul>
        for part in group.parts() {
          start = excess_before(ledger, part)
          <li class="step part-{part.name}">
            <span class="name">{part.label}</span>
            <Bar scale={@scale} from={start} to={start + ledger.amount(part)}/>
            <span class="amount">{format.kwh(@statement.amount(part), @precision)}</span>
          </li>
        }
      </ul>
    }
    <p class="step total">
      <span class="name">"Excess, in kWh"</span>
      <Bar scale={@scale} from={0} to={ledger.excess()}/>
      <span class="amount">{format.kwh(@statement.excess(), @precision)}</span>
    </p>
  </div>
}

view Bar(scale: Scale, from: Int, to: Int) {
  <span class="track">
    <span
      class="bar"
      class.negative={to < from}
      style.left="{scale.at(min(from, to))}%"
      style.width="{drawn_length((to - from).abs(), scale.high - scale.low)}%"
    ></span>
  </span>
}

// `Part` lists the excess in the waterfall's order, and expected use only after it.
fn excess_before(ledger: Ledger, part: Part) -> Int { ledger.amounts[..Int(part)].sum() }

// A unit can beat its curve, so the running total may step back, and even go below zero.
fn waterfall_scale(ledger: Ledger) -> Scale {
  stops = Part.all.filter(it => it.group != :expected).map(it => excess_before(ledger, it))
  Scale {
    low: min(stops.min() else 0, ledger.excess()),
    high: max(stops.max() else 0, max(ledger.excess(), 1)),
  }
}
