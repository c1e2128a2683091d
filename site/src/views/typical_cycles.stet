// A home's typical cycle of each kind: where it fell in its day, its readings and its own account.
import widgets/tabs

import ../dashboard
import ../rules/advice { Setting }
import ../rules/homes { HomeLog, Judged }
import ../rules/ledger { Ledger, Part }
import ../rules/readings { readings_per_day }
import ../rules/stretches { Stretch }
import ../rules/typical { Kind, kind_of, of_kind, typical }
import ./cycle_chart { CycleChart }
import ./format
import ./scale { drawn_length }

// `cycles` are the ones in the brushed weather.
pub view TypicalCycles(log: HomeLog, cycles: List<Judged>, kind: Kind, on.select: Kind) {
  live kinds = Kind.all.filter(it => not of_kind(cycles, it).is_empty())
  live shown = typical(of_kind(cycles, kind))

  <tabs.Tabs
    id="kinds"
    aria-label="Kinds of cycle"
    items={@kinds}
    selected={kind}
    on.select={on.select(value)}
  >
    view label(tab) {
      "{tab.label} " <small class="muted">{format.whole(of_kind(cycles, tab).size)}</small>
    }
  </tabs.Tabs>
  <tabs.Panel id="kinds" class="cycle">
    if @shown is some(judged) {
      day = dashboard.fleet.stretches_on(log.home.id, judged.day)
      <div>
        <DayStrip log={log} judged={judged} day={day}/>
        <CycleChart judged={judged} day={day} house={log.home.house}/>
      </div>
      <Account judged={judged}/>
    }
  </tabs.Panel>
}

// The whole day, divided into its cycles.
view DayStrip(log: HomeLog, judged: Judged, day: List<Stretch>) {
  runs = log.cycles.filter(it => it.day == judged.day and it.cycle.job != :standby)

  <p class="legend">
    <strong>{format.date(judged.day)}</strong>
    <span class="run-count">"{runs.size.with_noun("run", "runs")}, from midnight to midnight"</span>
    <span class="swatch compressor">"Rooms"</span>
    <span class="swatch hot-water">"Hot water"</span>
    <span class="swatch this">"This cycle"</span>
    if day.sum(it => it.readings.size) < readings_per_day {
      <span class="swatch logged">"Standby"</span>
      <span>"Blank where nothing was logged"</span>
    }
  </p>
  <div class="day" aria-hidden="true">
    for stretch in day key stretch.start {
      <div
        class="logged"
        style.left="{drawn_length(stretch.start, readings_per_day)}%"
        style.width="{drawn_length(stretch.readings.size, readings_per_day)}%"
      ></div>
    }
    for run in runs key run.cycle.span.start {
      span = run.cycle.span
      <span
        class="compressor"
        class.hot-water={run.cycle.job == :hot_water}
        class.this={span == judged.cycle.span}
        style.left="{drawn_length(span.start, readings_per_day)}%"
        style.width="{drawn_length(span.end - span.start, readings_per_day)}%"
      ></span>
    }
  </div>
}

view Account(judged: Judged) {
  cycle = judged.cycle
  ledger = judged.ledger
  curve = if cycle.job == :hot_water { "hot water" } else { "room heating" }

  <div class="account">
    <h4>"{format.clock(cycle.span.start)} to {format.clock(cycle.span.end)}"</h4>
    <p>
      "With {format.degrees(cycle.outdoor)} air and {format.degrees(cycle.water)} water, it made "
      "{format.whole(cycle.total.heat)} Wh of heat at an efficiency of {format.efficiency(cycle.total)}."
    </p>
    <dl>
      <div>
        <dt class="swatch group-expected">"Expected for {curve}"</dt>
        <dd>{format.whole(ledger.subtotal(:expected))}</dd>
      </div>
      for part in Part.all if part.group != :expected and ledger.amount(part) != 0 {
        <div>
          <dt class="swatch part-{part.name}">{part.label}</dt>
          <dd>{format.whole(ledger.amount(part))}</dd>
        </div>
      }
      <div class="total">
        <dt>"Metered, in Wh"</dt><dd>{format.whole(ledger.metered.electricity)}</dd>
      </div>
    </dl>
  </div>
}
