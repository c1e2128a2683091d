// How the figures are worked out, and the curves that they're held to.
import ../fleets { Source }
import ../rules/backup { real_cold_below }
import ../rules/cycles { short_run_minutes }
import ../rules/datasheet { Curve, supplied }
import ../rules/readings { minutes_per_reading }
import ./format
import ./plot { Drawing, Plot, points, ticks_of }
import ./scale { Scale }

const outdoor_axis = Scale { low: -250, high: 150, step: 100 }
const efficiency_axis = Scale { low: 100, high: 600, step: 100 }

pub view Method(source: Source) {
  <section class="panel method">
    <h2>"How the split is made"</h2>
    <div class="pair">
      <dl>
        <Note title="Cycles">
          "Each pump logs a reading every {minutes_per_reading} minutes. An unbroken stretch of room heating "
          "or of hot water is one cycle, and the weather brush goes by its mean outdoor temperature."
          if source is :files(_) {
            " A gap in the readings is never filled in. It ends a cycle, and a run beside it isn't short."
          }
        </Note>
        <Note title="Efficiency and expected use">
          "Efficiency is total heat over total electricity, with the backup heater in both. Expected use "
          "is a cycle's heat over what the curve for its job promises."
        </Note>
        <Note title="Settings or weather">
          "Water is overheated when it's hotter than the house needs that day. Backup heat is a setting's "
          "fault as far as the compressor had room to make it, and a defrost is if the coil had no ice. "
          "Backup heat that makes up for such a defrost is charged to it. In a reading at "
          "{format.degrees(real_cold_below)} or warmer, the rest of the backup heat is a setting's fault too, "
          "unless an iced coil was being defrosted. It's the boost's in a hot water run, and otherwise the "
          "heater started early. "
          "A run is short if it goes from rest to rest in under {short_run_minutes} minutes."
        </Note>
        <Note title="What's unexplained">
          "Readings are far from the curve when what's unexplained, in either direction, is over a quarter of "
          "what was metered under the brush. The pump or its meters may then be at fault, so no efficiency "
          "is promised with good settings. Ranks, kWh and advice are worked out as usual. A loss that's "
          "more than was metered, or where nothing was, is never given as a share."
        </Note>
        <Note title="Kronor">
          if source is :sample {
            "The kWh are for the logged days. A season's cost takes each of them for a week, at "
            "{format.kronor_per_kwh} kr a kWh."
          } else {
            "The kWh and the kronor are for the file's readings alone, at {format.kronor_per_kwh} kr a kWh. "
            "A longer log loses more, so compare homes with their hours logged in mind."
          }
        </Note>
      </dl>
      <div class="curves">
        <SuppliedCurve class="rooms-sheet" title="Room heating" curve={supplied.rooms}/>
        <SuppliedCurve class="tank-sheet" title="Hot water" curve={supplied.hot_water}/>
        <p class="legend">
          "The maker's curves: efficiency by outdoor °C, for three water temperatures."
        </p>
      </div>
    </div>
  </section>
}

view Note(title: Str, children: view()) {
  <dt>{title}</dt>
  <dd>children()</dd>
}

view SuppliedCurve(title: Str, curve: Curve, ...div) {
  <div ...>
    <p class="legend"><strong>{title}</strong></p>
    <Plot
      class="sheet-chart"
      across={ticks_of(outdoor_axis, format.bare_degrees)}
      up={ticks_of(efficiency_axis, format.rating)}
    >
      for water in [350, 450, 550] {
        <Drawing label="{title} with {format.degrees(water)} water">
          <polyline points={points(line_of(curve, water))}/>
        </Drawing>
        <span class="water" style.top="{efficiency_axis.down(curve.at(outdoor_axis.high, water))}%">
          {format.degrees(water)}
        </span>
      }
    </Plot>
  </div>
}

fn line_of(curve: Curve, water: Int) -> List<(F64, F64)> {
  outdoor_axis.ticks().map(it => (outdoor_axis.at(it), efficiency_axis.down(curve.at(it, water))))
}
