// Puts children who are new since the previous import with a booking of the same contact.
//
// That comes before leaving their party's rows alone, which comes before upgrading less, which in
// turn comes before the contact. No one order of costs can say all three. So the search first
// leaves rows alone, and what each stay then takes is its budget for a second search.
part of search

// Returns a chart with fewer such children away from their contact, if it finds one.
fn Search.reunite(self) -> Chart? {
  strays = count_new_strays(@chart)
  if strays == 0 { return none }

  season = @season.for_reuniting(@chart.lodgings.map(lodging => lodging.cost.spending()))
  var search = Search { ..self, season, chart: Chart(season) }
  for stay, lodging in @chart.lodgings {
    search.chart.put(season, stay, Lodging(season, stay, lodging.legs))
  }

  while search.regroup_all() {}
  stay_count = @chart.lodgings.count(own => own.new_strays() > 0)
  search.improve(:kin, @effort_for_changes(stay_count))
  if count_new_strays(search.chart) >= strays { return none }
  search.close(:revision)
  search.forestall()
  take search.chart
}

fn count_new_strays(chart: Chart) -> Int { chart.lodgings.sum(own => own.new_strays()) }

// Whether reworking a group for the sake of one stay's children has changed more of another party's
// rows.
fn Search.disturbs_others(self, target: Size, group: [Size], before: [Lodging]) -> Bool {
  any at, stay in group {
    (was, now) = (before[at].cost, @chart.lodgings[stay].cost)
    @season.stays[stay].party != @season.stays[target].party
      and (now.swaps > was.swaps or now.drift.differences > was.drift.differences)
  }
}
