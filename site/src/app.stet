import widgets/tooltips

import ./dashboard
import ./sample/fleet { home_count }
import ./sample/weather { days_logged }
import ./views/breakdown { Waterfall }
import ./views/brushes { Brushes }
import ./views/fleet_chart { FleetChart }
import ./views/home { HomeSheet }
import ./views/method { Method }
import ./views/ranking { Ranking }
import ./views/summary { Summary }

view Page() {
  <div class="page">
    <header class="masthead">
      <h1>"Why heat pumps underperform"</h1>
      <p>
        "{home_count} Swedish homes have the same heat pump and very different bills. "
        "These are made-up readings from {days_logged} days of one winter, a day in each week."
      </p>
    </header>
    <Brushes/>
    <main class="results">
      if dashboard.ranking.is_empty() { <NoHomes/> } else { <Results/> }
      <Method/>
    </main>
    if dashboard.open_id is some(id) {
      <HomeSheet
        key={id}
        log={dashboard.logs[id]}
        weather={dashboard.weather}
        on.close={dashboard.close_home()}
      />
    }
    <tooltips.Tooltips/>
  </div>
}

view Results() {
  <Summary ledger={dashboard.ledger} home_count={dashboard.ranking.size}/>
  <div class="pair">
    <section class="panel">
      <hgroup>
        <h2>"Where the excess went"</h2>
        <p>"What was used beyond the maker's curves, for the same heat."</p>
      </hgroup>
      <Waterfall ledger={dashboard.ledger}/>
    </section>
    <section class="panel">
      <hgroup>
        <h2>"Cold, or badly set?"</h2>
        <p>"Each home's efficiency, by its mean outdoor temperature in °C."</p>
      </hgroup>
      <FleetChart totals={dashboard.ranking} on.open={dashboard.open_home(value)}/>
    </section>
  </div>
  <Ranking ranking={dashboard.ranking} on.open={dashboard.open_home(value)}/>
}

view NoHomes() {
  <section class="panel empty">
    <h2>"No cycles match"</h2>
    <p>"None of the chosen homes ran in that weather. Widen the weather, or choose more homes."</p>
    <button on.click={dashboard.clear_brush()}>"Show the whole fleet"</button>
  </section>
}
