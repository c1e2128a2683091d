// The homes, in order of what their settings cost.
import fields
import unicode
import extra/data_table { Query, column }

import ../fleets { Source }
import ../rules/advice { Setting, setting_to_check }
import ../rules/ledger { Ledger }
import ../rules/precision { Precision, loss_to_settings }
import ../rules/totals { HomeTotal }
import ./format
import ./stack { Stack }

// What "Check first" says of a home, and the setting that it names, if any.
data Check { words: Text, setting: Setting? = none }

fn check_for(ledger: Ledger) -> Check {
  match setting_to_check(ledger) {
    some(setting) => Check { words: setting.label, setting }
    none if ledger.is_far_from_curve() => Check { words: "Far from the curve" }
    none => Check { words: "Nothing stands out" }
  }
}

// What the table sorts and searches by. Its cells are drawn from the HomeTotal at `rank`.
data Row {
  id: Size,
  rank: Int,
  address: Text,
  town: Text,
  installer: Text,
  house: Text,
  minutes: Int,
  efficiency: Int?,
  lost: Int,
  check: Text?,

  // This is apart from `check`, so that it's found by a search but still sorts last, as a blank.
  no_check: Text?,
}

Row is fields.Fields

fn row_for(total: HomeTotal, rank: Int, minutes_logged: [Int]) -> Row {
  check = check_for(total.ledger)
  Row {
    id: total.home.id,
    rank,
    address: total.home.address,
    town: total.home.town,
    installer: total.home.installer.label,
    house: total.home.house.label,
    minutes: minutes_logged[total.home.id],
    efficiency: total.ledger.metered.efficiency(),
    lost: total.ledger.subtotal(:settings),
    check: if check.setting is not none { check.words } else { none },
    no_check: if check.setting is none { check.words } else { none },
  }
}

// `minutes_logged` goes by the homes' ids.
pub view Ranking(
  ranking: List<HomeTotal>,
  source: Source,
  minutes_logged: List<Int>,
  on.open: Size,
) {
  var query = Query { page_size: 10 }

  // The sample's homes all logged the same hours, so theirs aren't shown.
  live has_hours = source is :files(_)
  live columns = [
    column("rank", "Rank", cell_class: "card-top", searchable: false),
    column("address", "Home", cell_class: "card-top", also_shows: ["town", "house"]),
    column("installer", "Installer", cell_class: "wide-only"),
    column("minutes", "Hours logged", searchable: false),
    column("efficiency", "Efficiency", searchable: false),
    column("lost", "kWh lost to settings", searchable: false),
    column("check", "Check first", also_shows: ["no_check"]),
  ].filter(it => it.field != "minutes" or @has_hours)
  live rows = List.filled_by(ranking.size, i => row_for(ranking[i], i + 1, minutes_logged))
  live table = data_table.table(
    @rows,
    row => "{row.id}",
    @columns,
    @query,
    default_sort: "rank",
    // A file's names are kept in this form, so a search has to be too.
    on.query: @query = Query { ..value, search: unicode.nfc(value.search) },
  )
  live precision = Precision.for_ranking(ranking)
  live longest_bar =
    ranking.map(it => it.ledger.subtotal(:settings) + it.ledger.subtotal(:weather)).max() else 0

  // A new brush makes a new ranking, which is read from its top.
  task return_to_top {
    restart on ranking

    @query.page = 1
  }

  <section class="panel ranking" class.with-hours={@has_hours}>
    <header>
      <hgroup>
        <h2>"Homes to visit first"</h2>
        <p>"Ranked by what their settings cost. Blue is weather. Click a home to see why."</p>
      </hgroup>
      <data_table.Search table={@table} label="Find a home"/>
    </header>
    <data_table.Table table={@table} label="Ranking of homes" class="homes">
      view cell(row, field) {
        total = ranking.get(row.rank - 1) else return
        match field {
          "address" => <HomeCell total={total} on.open={on.open(row.id)}/>
          "minutes" => <span class="hours">{format.hours(row.minutes)}</span>
          "efficiency" => <span class="efficiency">{format.efficiency(total.ledger.metered)}</span>
          "lost" => <LostCell total={total} precision={@precision} longest_bar={@longest_bar}/>
          "check" => <CheckCell check={check_for(total.ledger)}/>
          else => "{@table.cell_text(row, field)}"
        }
      }
    </data_table.Table>
    <data_table.Footer table={@table}/>
  </section>
}

view HomeCell(total: HomeTotal, on.open) {
  <span class="home">
    <button class="plain row-link address" on.click={on.open()}>{total.home.address}</button>
    <small>"{total.home.town} · {total.home.house.label}"</small>
  </span>
}

view LostCell(total: HomeTotal, precision: Precision, longest_bar: Int) {
  <span class="lost">
    <span class="amount">{format.loss(loss_to_settings(total.ledger, precision), precision)}</span>
    <Stack ledger={total.ledger} full={longest_bar}/>
  </span>
}

view CheckCell(check: Check) {
  if check.setting is some(setting) {
    <span class="check swatch part-{setting.part.name}">{check.words}</span>
  } else {
    <span class="check muted">{check.words}</span>
  }
}
