// A home's runs as dots, against the maker's curve for their job.
import ../rules/datasheet { supplied }
import ../rules/energy { divide_rounded }
import ../rules/homes { Judged }
import ../rules/houses { House }
import ../rules/ledger { Part }
import ../rules/readings { Tenths }
import ./format
import ./plot { Drawing, Plot, points, ticks_of }
import ./scale { Scale }
import ./stack { losses }

// A run that lost a smaller share than this to any one cause is drawn in gray.
const notable_percent = 5

pub view CurveCharts(cycles: List<Judged>, house: House) {
  rooms = cycles.filter(it => it.cycle.job == :rooms)
  tank = cycles.filter(it => it.cycle.job == :hot_water)
  tank_water = divide_rounded(tank.sum(it => it.cycle.water), max(1, tank.size))
  across = Scale.around(cycles.map(it => it.cycle.outdoor), gaps: 7, least_step: 10)

  <CurveChart
    class="rooms-curve"
    title="Room heating"
    curve_label="Its curve, with the water that this house needs"
    across={across}
    runs={rooms}
    curve={trace_curve(across, outdoor => supplied.rooms.at(outdoor, house.water_needed(outdoor)))}
  />
  <CurveChart
    class="tank-curve"
    title="Hot water"
    curve_label="Its own curve, at {format.degrees(tank_water)}"
    across={across}
    runs={tank}
    curve={trace_curve(across, outdoor => supplied.hot_water.at(outdoor, tank_water))}
  />
}

// The efficiency at every whole degree across the chart.
fn trace_curve(across: Scale, rating_at: fn(Tenths) -> Int) -> List<(Tenths, Int)> {
  Scale { ..across, step: 10 }.ticks().map(outdoor => (outdoor, rating_at(outdoor)))
}

view CurveChart(
  title: Str,
  curve_label: Str,
  across: Scale,
  runs: List<Judged>,
  curve: List<(Tenths, Int)>,
  ...div,
) {
  // A run that used no electricity has no efficiency to draw.
  drawn = runs.filter(it => it.cycle.total.efficiency() is not none)
  up = Scale.around(drawn.map(efficiency_of) + curve.map(it => it.1), gaps: 5, least_step: 50)

  <div ...>
    <p class="legend">
      <strong>{title}</strong>
      if runs.is_empty() {
        "There were no runs in this weather."
      } else {
        <span class="line-key dashed">{curve_label}</span>
      }
    </p>
    if not runs.is_empty() {
      <Plot
        class="curve-chart"
        across={ticks_of(across, format.bare_degrees)}
        up={ticks_of(up, format.rating)}
      >
        <Drawing label="{title}: the efficiency of each run, by outdoor temperature">
          <path class="dots compressor" d={dots(drawn, none, across, up)}/>
          for part in losses() {
            <path class="dots part-{part.name}" d={dots(drawn, part, across, up)}/>
          }
          <polyline
            class="curve"
            points={points(curve.map(it => (across.at(it.0), up.down(it.1))))}
          />
        </Drawing>
      </Plot>
    }
  </div>
}

// A home can have over a thousand runs, so the dots of one color are a single path. Each is a line
// with round ends and no length.
fn dots(runs: [Judged], loss: Part?, across: Scale, up: Scale) -> Text {
  runs
    .filter(it => largest_loss(it) == loss)
    .map(it => "M{across.at(it.cycle.outdoor)},{up.down(efficiency_of(it))}h0")
    .join("")
}

fn largest_loss(run: Judged) -> Part? {
  part = try losses().max_by(it => run.ledger.amount(it))
  is_notable = 100 * run.ledger.amount(part) >= notable_percent * run.ledger.metered.electricity
  if is_notable { part } else { none }
}

fn efficiency_of(run: Judged) -> Int { run.cycle.total.efficiency() else 0 }
