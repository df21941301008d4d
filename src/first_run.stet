// The search when there is no previous import. It starts from an empty chart.
part of search

fn arrange_afresh(season: Season, max_effort: Int) -> Chart {
  if season.stays.any(stay => stay.is_tangled()) {
    arrange_from_draft(season, max_effort)
  } else {
    arrange_untangled(season, max_effort)
  }
}

// A large tangle is seldom improved by refitting all of it. So its strands are first arranged one
// by one, and the search then only has to put right what that overlooks.
fn arrange_from_draft(season: Season, max_effort: Int) -> Chart {
  simpler = draft.season_for(season)
  var search = Search(season, max_effort)
  search.chart = draft.carry_over(simpler, arrange_untangled(simpler, max_effort), season)
  _ = search.mend_all()
  effort = effort_for(season, max_effort) / draft_share
  search.improve(:tangles, effort)
  search.fill_and_spare_moves(effort)
  search.close(:first_run)
  take search.chart
}

// Fits the stays in order of arrival, and then improves on that.
fn arrange_untangled(season: Season, max_effort: Int) -> Chart {
  var search = Search(season, max_effort)
  for stay in 0..season.stays.size {
    search.chart.put(season, stay, fitting.best_fit(season, search.chart, stay, edit search.rng))
  }

  search.improve(:everything, effort_for(season, max_effort))
  search.fill_and_spare_moves(effort_for(season, max_effort))
  search.close(:first_run)
  take search.chart
}

// Finds the last beds, and then takes out the moves that they don't need. Filling a night moves
// guests in the middle of any stay, which only patches can put right.
fn Search.fill_and_spare_moves(edit self, effort: Int) {
  has_filled = @fill_nights()
  if not has_filled { @improve(:moves, effort) }
  if has_filled
      or @chart.lodgings.any(own => own.move_count() > 0 and own.legs.size > max_rework_legs) {
    @patch_all(effort)
  }
}
