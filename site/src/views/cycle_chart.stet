// A cycle's readings, with a little of what came before and after it. A gap is left blank.
import ../rules/backup { BackupHeat, backup_of_each }
import ../rules/cycles { Span, divide }
import ../rules/homes { Judged }
import ../rules/houses { House }
import ../rules/ledger { Part }
import ../rules/readings { Reading, readings_per_day, readings_per_hour }
import ../rules/stretches { Stretch }
import ./format
import ./plot { Drawing, Plot, Tick, points, ticks_of }
import ./scale { Scale }

pub view CycleChart(judged: Judged, day: List<Stretch>, house: House) {
  window = window_around(judged.cycle.span)

  <WaterChart judged={judged} day={day} house={house} window={window}/>
  <PowerChart judged={judged} day={day} window={window}/>
}

// At least two hours are shown, so that a short run is seen among its neighbors.
fn window_around(span: Span) -> Scale {
  margin = max(3, (2 * readings_per_hour - (span.end - span.start)).ceil_div(2))
  Scale { low: max(0, span.start - margin), high: min(readings_per_day, span.end + margin) }
}

// What was logged from the slot `low` up to `high`.
fn within(day: [Stretch], low: Int, high: Int) -> List<Stretch> {
  day.filter_map(it => {
    (start, end) = (max(low, it.start), min(high, it.end()))
    if start >= end { return none }
    Stretch { day: it.day, start, readings: it.readings[start - it.start..end - it.start].list() }
  })
}

view WaterChart(judged: Judged, day: List<Stretch>, house: House, window: Scale) {
  span = judged.cycle.span
  is_rooms = judged.cycle.job == :rooms
  shown = within(day, window.low, window.high)
  water = shown.flat_map(stretch => stretch.readings.map(it => it.water))
  own = within(day, span.start, span.end).flat_map(it => it.readings)

  // What the radiators need says nothing about a tank, so it isn't drawn for one.
  needed = if is_rooms { own.map(it => house.water_needed(it.outdoor)) } else { [] }

  heat = Scale.around(water + needed, gaps: 3, least_step: 50)
  needed_line = line_from(span.start, needed, window, heat)
  too_hot = List.filled_by(needed.size, i => max(needed[i], own[i].water))

  <p class="legend">
    <strong>"Water"</strong>
    <span class="line-key">"Measured"</span>
    if is_rooms {
      <span class="line-key dashed">"What the house needs"</span>
      <span class="swatch too-hot-key">"Too hot"</span>
    }
  </p>
  <Plot class="water-chart" across={[]} up={ticks_of(heat, format.degrees)}>
    <Drawing label="Water temperature through the cycle">
      if is_rooms {
        <polygon
          class="too-hot"
          points={points(line_from(span.start, too_hot, window, heat) + needed_line.reversed())}
        />
        <polyline class="needed" points={points(needed_line)}/>
      }
      for stretch in shown key stretch.start {
        line = line_from(stretch.start, stretch.readings.map(it => it.water), window, heat)
        <polyline class="water" points={points(line)}/>
      }
      <Veil span={span} window={window}/>
    </Drawing>
  </Plot>
}

// Each value is drawn in the middle of its five minutes. A lone one has no other to be joined to,
// so its line spans them.
fn line_from(first: Int, values: [Int], window: Scale, up: Scale) -> List<(F64, F64)> {
  if values is [lone] {
    return [first, first + 1].map(slot => (window.at(slot), up.down(lone)))
  }

  List.filled_by(values.size, i => {
    (((window.at(first + i) + window.at(first + i + 1)) / 2.0).round_to(2), up.down(values[i]))
  })
}

view PowerChart(judged: Judged, day: List<Stretch>, window: Scale) {
  span = judged.cycle.span
  shown = within(day, window.low, window.high).flat_map(it => it.readings)
  expected = judged.ledger.subtotal(:expected) * readings_per_hour / (span.end - span.start)
  draws = shown.map(it => it.total().electricity * readings_per_hour)
  watts = Scale.around(draws + [0, expected], gaps: 4, least_step: 500)
  bars = bars_of(day)
  parts = Part.all.filter(
    part => bars[window.low..window.high].any(bar => bar.any(block => block.part == part))
  )

  <p class="legend">
    <strong>"Electricity"</strong>
    <span class="line-key dashed">"Expected, on average"</span>
    <span class="swatch compressor">"Compressor"</span>
    for part in parts { <span class="swatch part-{part.name}">{part.label}</span> }
  </p>
  <Plot class="power-chart" across={clock_ticks(window)} up={ticks_of(watts, format.kilowatts)}>
    <Drawing label="Electricity drawn through the cycle">
      for i in window.low..window.high {
        for layer, block in bars[i] key layer {
          <rect
            class="block compressor part-{block.part?.name else "none"}"
            x={window.at(i)}
            width={(0.88 * window.at(window.low + 1)).round_to(2)}
            y={watts.down(block.top * readings_per_hour)}
            height={watts.at((block.top - block.bottom) * readings_per_hour)}
          />
        }
      }
      <line
        class="expected"
        x1={window.at(span.start)}
        x2={window.at(span.end)}
        y1={watts.down(expected)}
        y2={watts.down(expected)}
      />
      <Veil span={span} window={window}/>
    </Drawing>
  </Plot>
}

// A piece of a reading's bar, in watt-hours. The compressor's ordinary work has no part.
data Block { part: Part?, bottom: Int, top: Int }

// A bar for each slot of the day, which is empty in a gap. Its heater is split as its own cycle's
// account splits it.
fn bars_of(day: [Stretch]) -> List<List<Block>> {
  var bars = List.filled(readings_per_day, List<Block>())
  for stretch in day {
    for cycle in divide(stretch.readings) {
      readings = stretch.readings[cycle.span.start..cycle.span.end]
      for i, backup in backup_of_each(readings) {
        bars[stretch.start + cycle.span.start + i] = blocks_of(readings[i], backup)
      }
    }
  }

  bars
}

fn blocks_of(reading: Reading, backup: BackupHeat) -> List<Block> {
  pump_part: Part? = match reading.defrost {
    :off => none
    :iced_coil => :frost_defrost
    :clear_coil => :needless_defrost
  }

  heater_setting: Part = if reading.job == :hot_water { :tank_boost } else { :early_backup }
  stacked([
    (pump_part, reading.pump.electricity),
    (heater_setting, backup.uncalled_for),
    (:needless_defrost, backup.catch_up),
    (:cold_backup, backup.needed),
  ])
}

// Puts these watt-hours on each other, from the bottom up.
fn stacked(layers: [(Part?, Int)]) -> List<Block> {
  var blocks = List<Block>(), bottom = 0
  for (part, height) in layers {
    if height > 0 { blocks.push(Block { part, bottom, top: bottom + height }) }
    bottom += height
  }

  blocks
}

fn clock_ticks(window: Scale) -> List<Tick> {
  step = [6, 12, 24, 36].first_where(it => window.high - window.low <= 5 * it) else 48
  first = window.low.ceil_div(step)
  List.filled_by(window.high / step - first + 1, i => {
    Tick { label: format.clock((first + i) * step), percent: window.at((first + i) * step) }
  })
}

// Fades the readings that belong to other cycles.
view Veil(span: Span, window: Scale) {
  <rect class="veil" x="0" y="-2" width={window.at(span.start)} height="104"/>
  <rect class="veil" x={window.at(span.end)} y="-2" width={window.down(span.end)} height="104"/>
}
