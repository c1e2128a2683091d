import widgets/tooltips

import ./dashboard
import ./views/breakdown { Waterfall }
import ./views/brushes { Brushes }
import ./views/fleet_chart { FleetChart }
import ./views/home { HomeSheet }
import ./views/masthead { Masthead }
import ./views/method { Method }
import ./views/ranking { Ranking }
import ./views/summary { Summary }

view Page() {
  <div class="page">
    <Masthead/>
    <Board key={dashboard.file_token else "sample"}/>
    <tooltips.Tooltips/>
  </div>
}

// This starts over with each fleet, so no search, drag or tab is carried from one to another.
view Board() {
  <Brushes/>
  <main class="results">
    if dashboard.ranking.is_empty() { <NoHomes/> } else { <Results/> }
    <Method source={dashboard.source}/>
  </main>
  if dashboard.open_id is some(id) {
    <HomeSheet
      key={id}
      log={dashboard.fleet.logs[id]}
      weather={dashboard.weather}
      source={dashboard.source}
      on.close={dashboard.close_home()}
    />
  }
}

view Results() {
  <Summary ledger={dashboard.ledger} home_count={dashboard.ranking.size} source={dashboard.source}/>
  <div class="pair">
    <section class="panel">
      <hgroup>
        <h2>"Where the excess went"</h2>
        <p>"What was used beyond the maker's curves, for the same heat."</p>
      </hgroup>
      <Waterfall ledger={dashboard.ledger}/>
    </section>
    <section class="panel">
      <hgroup>
        <h2>"Cold, or badly set?"</h2>
        <p>"Each home's efficiency, by its mean outdoor temperature in °C."</p>
      </hgroup>
      <FleetChart totals={dashboard.ranking} on.open={dashboard.open_home(value)}/>
    </section>
  </div>
  <Ranking
    ranking={dashboard.ranking}
    source={dashboard.source}
    minutes_logged={dashboard.minutes_logged}
    on.open={dashboard.open_home(value)}
  />
}

view NoHomes() {
  <section class="panel empty">
    <h2>"No cycles match"</h2>
    <p>"None of the chosen homes ran in that weather. Widen the weather, or choose more homes."</p>
    <button on.click={dashboard.clear_brush()}>"Show the whole fleet"</button>
  </section>
}
