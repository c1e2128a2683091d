part of totals

proof fn totals_add_up(
  totals: [HomeTotal],
  logs: [HomeLog],
  weather: Bands,
  choice: Choice,
  figure: Figure,
) {
  require totals.size == logs.size
  require every i, total in totals {
    total.home == logs[i].home
      and total.ledger.figure(figure) == in_weather(logs[i].cycles, weather, figure)
  }

  claim of_chosen(totals, choice, figure) == brushed(logs, weather, choice, figure)

  if logs.size > 0 {
    totals_add_up(totals[..logs.size - 1], logs[..logs.size - 1], weather, choice, figure)
  }
}

proof fn the_rest_add_nothing(logs: [HomeLog], weather: Bands, choice: Choice, figure: Figure) {
  claim brushed(logs.filter(log => had_weather(log.cycles, weather)), weather, choice, figure)
    == brushed(logs, weather, choice, figure)
}

proof fn nothing_is_left_out(logs: [HomeLog]) {
  claim brushed(logs, all_weather, Choice {}, :electricity)
    == logs.sum(log => log.cycles.sum(it => it.ledger.metered.electricity))
  claim brushed(logs, all_weather, Choice {}, :heat)
    == logs.sum(log => log.cycles.sum(it => it.ledger.metered.heat))

  if logs.size > 0 { nothing_is_left_out(logs[..logs.size - 1]) }
}
