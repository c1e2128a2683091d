// One home, in a sheet over the dashboard. It shows the same weather that's brushed there.
import icons { Icon }
import widgets/dialog

import ../fleets { Source }
import ../rules/advice { setting_to_check }
import ../rules/brush { Bands }
import ../rules/evidence { Evidence }
import ../rules/homes { HomeLog, Judged }
import ../rules/ledger { Ledger }
import ../rules/totals { tally }
import ../rules/typical { Kind, most_telling }
import ./breakdown { Equation, Waterfall }
import ./caveat { Caveat }
import ./curve_chart { CurveCharts }
import ./format
import ./summary { Efficiencies, FarFromCurve }
import ./typical_cycles { TypicalCycles }
import ./verdict { Verdict }

pub view HomeSheet(log: HomeLog, weather: Bands, source: Source, on.close) {
  live cycles = log.cycles.filter(it => weather.covers(it.cycle.outdoor))
  live ledger = tally(log.cycles, weather)
  home = log.home

  <dialog.Sheet side={:right} class="home" aria-label={home.address} on.close={on.close()}>
    <div class="contents">
      <header>
        <hgroup>
          <h2>"{home.address}, {home.town}"</h2>
          <p>
            "{home.house.label} house · Installed by {home.installer.label} · {format.weather(weather)}"
            if source is :files(_) {
              " · {format.hours(log.minutes_logged())} hours logged in all"
            }
          </p>
          <Caveat source={source}/>
        </hgroup>
        <Efficiencies ledger={@ledger}/>
        <button class="ghost icon" aria-label="Close" on.click={on.close()}>
          <Icon name={icons.x}/>
        </button>
      </header>
      if @cycles.is_empty() {
        <p class="panel empty">"This home never had such weather."</p>
      } else {
        <Findings log={log} cycles={@cycles} ledger={@ledger} weather={weather} source={source}/>
      }
    </div>
  </dialog.Sheet>
}

view Findings(log: HomeLog, cycles: List<Judged>, ledger: Ledger, weather: Bands, source: Source) {
  var chosen_kind: Kind? = none
  live evidence = Evidence(cycles.map(it => it.cycle), log.home.house)
  live kind = @chosen_kind else most_telling(cycles, setting_to_check(ledger))

  <FarFromCurve ledger={ledger}/>
  <Verdict ledger={ledger} evidence={@evidence} weather={weather} source={source}/>
  <section class="panel">
    <hgroup>
      <h3>"Typical cycles"</h3>
      <p>
        "One run of each kind, with the middle efficiency when runs are weighed by their electricity."
      </p>
    </hgroup>
    if @kind is some(shown) {
      <TypicalCycles log={log} cycles={cycles} kind={shown} on.select={@chosen_kind = value}/>
    } else {
      <p>"The pump never ran in this weather."</p>
    }
  </section>
  <section class="panel"><Equation ledger={ledger}/></section>
  <div class="pair">
    <section class="panel">
      <h3>"Where its excess went"</h3>
      <Waterfall ledger={ledger}/>
    </section>
    <section class="panel">
      <hgroup>
        <h3>"Every run against its curve"</h3>
        <p>"Efficiency by outdoor °C. A dot's color is its largest loss."</p>
      </hgroup>
      <CurveCharts cycles={cycles} house={log.home.house}/>
    </section>
  </div>
}
