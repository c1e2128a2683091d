// The three ways to narrow the page: by weather, installer and house type.
import ../dashboard
import ../rules/houses { House }
import ../rules/ledger { Ledger }
import ./format
import ./stack { Stack, loss_per_mille }
import ./weather_brush { WeatherBrush }

pub view Brushes() {
  // The installers and the houses share a scale, which the worst of them fills.
  live worst =
    (dashboard.installer_ledgers + dashboard.house_ledgers).map(loss_per_mille).max() else 0

  <aside class="panel brushes" aria-label="Brushes">
    <header>
      <hgroup>
        <h2>"Narrow it down"</h2>
        <p>"Bars show the share that's lost."</p>
      </hgroup>
      <button class="small" disabled={not dashboard.is_brushed} on.click={dashboard.clear_brush()}>
        "Reset"
      </button>
    </header>
    <section>
      <h3>
        "Weather " <small>"drag across"</small> <output>{format.weather(dashboard.weather)}</output>
      </h3>
      <WeatherBrush
        weather={dashboard.weather}
        ledgers={dashboard.band_ledgers}
        on.preview={dashboard.preview_weather(value)}
        on.brush={dashboard.brush_weather(value)}
      />
    </section>
    <section class="installers">
      <h3>"Installer" <small>"lost to settings"</small></h3>
      for i, installer in dashboard.fleet.installers {
        <Option
          label={installer.label}
          ledger={dashboard.installer_ledgers[i]}
          full_per_mille={@worst}
          is_chosen={dashboard.choice.installers.has(installer)}
          on.toggle={dashboard.toggle_installer(installer)}
        />
      }
    </section>
    <section class="houses">
      <h3>"House type" <small>"lost to settings"</small></h3>
      for house in House.all {
        <Option
          label={house.label}
          ledger={dashboard.house_ledgers[Int(house)]}
          full_per_mille={@worst}
          is_chosen={dashboard.choice.houses.has(house)}
          on.toggle={dashboard.toggle_house(house)}
        />
      }
    </section>
  </aside>
}

view Option(label: Str, ledger: Ledger, full_per_mille: Int, is_chosen: Bool, on.toggle) {
  metered = ledger.metered.electricity

  <label class="option">
    <input type="checkbox" aria-label={label} checked={is_chosen} on.change={on.toggle()}/>
    <span>{label}</span>
    <Stack ledger={ledger} full={metered * full_per_mille / 1000}/>
    <span class="share">{format.percent(ledger.subtotal(:settings), metered) else "–"}</span>
  </label>
}
