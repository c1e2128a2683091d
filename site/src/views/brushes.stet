// The three ways to narrow the page: by weather, installer and house type.
import ../dashboard
import ./format
import ./weather_brush { WeatherBrush }

pub view Brushes() {
  <aside class="panel brushes" aria-label="Brushes">
    <header>
      <hgroup>
        <h2>"Narrow it down"</h2>
        <p>"Bars show the share that's lost."</p>
      </hgroup>
      <button class="small" disabled={not dashboard.is_brushed} on.click={dashboard.clear_brush()}>
        "Reset"
      </button>
    </header>
    <section>
      <h3>
        "Weather " <small>"drag across"</small> <output>{format.weather(dashboard.weather)}</output>
      </h3>
      <WeatherBrush
        weather={dashboard.weather}
        ledgers={dashboard.band_ledgers}
        on.brush={dashboard.brush_weather(value)}
      />
    </section>
  </aside>
}
