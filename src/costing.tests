import ./costs { Outlay, Upheaval }
import ./helpers/couple { couple_in, couple_lodge, couple_season, season_after }
import ./helpers/samples { garden, give, people, river, span }
import ./owing { Shortfall }

test "only a higher rank is an upgrade" {
  expect List.filled_by(5, cabin => couple_season().upgrade_steps(river, cabin))
    == [0, 0, 1, none, none]
  expect couple_season().upgrade_steps(garden, 2) == 2
}

test "an upgrade is better than a move, and a move is better than no bed" {
  expect couple_in(0, 0).cost
    < couple_in(2, 2).cost
    < couple_in(0, 1).cost
    < couple_in(none, 0).cost
  expect couple_in(0, 2).cost == Cost {
    upheaval: Upheaval { upsets: 1, moved_guests: 2 },
    outlay: Outlay { upgrade_nights: 3, cabin_nights: 5 },
  }

  expect couple_in(0, none).cost == Cost {
    shortfall: Shortfall { unplaced: 6 },
    upheaval: Upheaval { upsets: 2 },
    outlay: Outlay { cabin_nights: 2 },
  }
}

// The guest nights that are owed and lost, the new upsets, and whether the party's rows change.
fn cost_of_change(before: (Size?, Size?), after: (Size?, Size?)) -> (Int, Int, Int) {
  cost = couple_in(after.0, after.1, season_after(before.0, before.1)).cost
  (cost.shortfall.firm, cost.disruption.new_upsets, cost.disruption.changed_parties)
}

test cost_of_change {
  (2, 2), (2, 2)             => (0, 0, 0)
  (2, 2), (0, 0)             => (0, 0, 1)
  (0, 1), (0, 1)             => (0, 0, 0)
  (0, 1), (0, 2)             => (0, 1, 1)
  (0, 0), (0, none)          => (6, 2, 1)
  (0, none), (1, none)       => (0, 0, 1)
  (none, none), (none, none) => (0, 0, 0)
  (none, none), (0, none)    => (0, 1, 1)
  (3, 3), (0, 0)             => (0, 0, 0)
}

test "an upgrade isn't taken back just because a party's rows change anyway" {
  var sample = couple_lodge()
  give(edit sample, 2, [0, 1], span(1, 9), people(2))
  booked = Season(sample)
  expect couple_in(2, 2, booked).cost < couple_in(0, 0, booked).cost
}
