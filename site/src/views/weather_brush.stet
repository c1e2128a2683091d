// A chart of the losses at each outdoor temperature, which can be dragged across.
import widgets/range_slider { Range }

import ../rules/brush { Band, Bands, all_weather, band_count, band_degrees, band_edge }
import ../rules/ledger { Ledger }
import ./format
import ./scale { Scale }
import ./stack { Stack, loss_per_mille }

// It runs from `anchor` to `reach`, and `before` is what was brushed when it began.
data Drag { pointer: Int, anchor: Band, reach: Band, before: Bands, has_moved: Bool = false }

// on.preview hears the bands of a drag that isn't over yet, and none if it's called off.
pub view WeatherBrush(weather: Bands, ledgers: List<Ledger>, on.preview: Bands?, on.brush: Bands) {
  <div class="weather">
    <Chart
      weather={weather}
      ledgers={ledgers}
      on.preview={on.preview(value)}
      on.brush={on.brush(value)}
    />
    <Axis/>
    <Thumbs weather={weather} on.brush={on.brush(value)}/>
  </div>
}

view Chart(weather: Bands, ledgers: List<Ledger>, on.preview: Bands?, on.brush: Bands) {
  var drag: Drag? = none
  live scale = Scale.around(ledgers.map(loss_per_mille) + [0], gaps: 4, least_step: 50)

  fn start(event: PointerEvent) {
    if event.button != 0 or @drag is not none { return }
    band = band_under(event)
    @drag = Drag { pointer: event.id, anchor: band, reach: band, before: weather }
    on.preview(Bands.between(band, band))
  }

  fn extend(event: PointerEvent) {
    if edit @drag is some(held) and held.pointer == event.id {
      band = band_under(event)
      held.reach = band
      held.has_moved = held.has_moved or band != held.anchor
      on.preview(Bands.between(held.anchor, band))
    }
  }

  // A click on the one band that's already chosen lets go of it.
  fn finish(event: PointerEvent) {
    held = @drag else return
    if held.pointer != event.id { return }
    @drag = none
    is_same_band = held.before == Bands.between(held.anchor, held.anchor)
    on.brush(
      if is_same_band and not held.has_moved {
        all_weather
      } else {
        Bands.between(held.anchor, held.reach)
      }
    )
  }

  fn call_off() {
    @drag = none
    on.preview(none)
  }

  <div
    class="chart"
    role="img"
    aria-label="Share of electricity lost at each outdoor temperature"
    tabindex="-1"
    on.pointerdown={start(event)}
    on.pointermove={extend(event)}
    on.pointerup={finish(event)}
    on.pointercancel={call_off()}
    on.keydown.escape={call_off()}
  >
    for tick in @scale.ticks() {
      <span class="level" style.top="{@scale.down(tick)}%">
        {format.percent(tick, 1000) else ""}
      </span>
    }
    for band, ledger in ledgers key band {
      <div
        class="band"
        class.chosen={weather != all_weather and weather.has(band)}
        class.left-out={not weather.has(band)}
        data-tip={describe(band, ledger)}
      >
        <Stack
          ledger={ledger}
          full={ledger.metered.electricity * @scale.high / 1000}
          is_upright={true}
        />
      </div>
    }
  </div>
}

fn band_under(event: PointerEvent) -> Band {
  (event.x / event.width * F64(band_count)).floor().to_int_clamped(0, band_count - 1)
}

fn describe(band: Int, ledger: Ledger) -> Text {
  title = format.weather(Bands.from_degrees(band_edge(band), band_edge(band + 1)))
  metered = ledger.metered.electricity
  if metered == 0 { return "{title}: no cycles" }
  match (
    format.percent(ledger.subtotal(:settings), metered),
    format.percent(ledger.subtotal(:weather), metered),
  ) {
    (some(settings), some(weather)) => "{title}: {settings} lost to settings, {weather} to weather"
    (some(settings), none) => "{title}: {settings} lost to settings"
    (none, some(weather)) => "{title}: {weather} lost to weather"
    (none, none) => title
  }
}

view Axis() {
  axis = Scale { low: all_weather.low_degrees(), high: all_weather.high_degrees() }

  <div class="axis" aria-hidden="true">
    for degrees in [-20, -10, 0, 10] {
      <span style.left="{axis.at(degrees)}%">{format.degrees(10 * degrees)}</span>
    }
  </div>
}

// The slider does the same as a drag, and also works from the keyboard.
view Thumbs(weather: Bands, on.brush: Bands) {
  var thumbs = thumbs_for(weather)

  task follow_weather {
    restart on weather

    @thumbs = thumbs_for(weather)
  }

  fn move() {
    bands = Bands.from_degrees(@thumbs.low, @thumbs.high)
    @thumbs = thumbs_for(bands)
    on.brush(bands)
  }

  <range_slider.Slider
    class="thumbs"
    aria-label="Outdoor temperature"
    low_label="Coldest"
    high_label="Warmest"
    min={all_weather.low_degrees()}
    max={all_weather.high_degrees()}
    step={band_degrees}
    value={edit @thumbs}
    on.input={move()}
  />
}

fn thumbs_for(weather: Bands) -> Range {
  Range { low: weather.low_degrees(), high: weather.high_degrees() }
}
