import ./lodge { Lodge }
import ./helpers/samples { book, garden, give, lake, lodge_of, people, river, span, suite }

// A couple has booked the river for two nights and then for three more.
fn couple_lodge() -> Lodge {
  var sample = lodge_of([
    (river, "double"),
    (river, "double"),
    (suite, "king"),
    (garden, "double"),
    (lake, "double"),
  ])
  book(edit sample, 0, river, span(1, 3), people(2))
  book(edit sample, 0, river, span(3, 6), people(2))
  sample
}

fn couple_season() -> Season { Season(couple_lodge()) }

// The previous import has the couple in these cabins.
fn season_after(first: Size?, second: Size?) -> Season {
  var sample = Lodge { ..couple_lodge(), previous: [] }
  if first is some(cabin) and first == second {
    give(edit sample, cabin, [0, 1], span(1, 6), people(2))
  } else {
    if first is some(cabin) { give(edit sample, cabin, [0], span(1, 3), people(2)) }
    if second is some(cabin) { give(edit sample, cabin, [1], span(3, 6), people(2)) }
  }

  Season(sample)
}

fn couple_in(first: Size?, second: Size?, booked: Season = couple_season()) -> Lodging {
  legs = [first, second].map(cabin => {
    if cabin is some(named) { [Share { cabin: named, guests: people(2) }] } else { List<Share>() }
  })

  Lodging(booked, 0, legs)
}

test "only a higher rank is an upgrade" {
  expect List.filled_by(5, cabin => couple_season().upgrade_steps(river, cabin))
    == [0, 0, 1, none, none]
  expect couple_season().upgrade_steps(garden, 2) == 2
}

test "an upgrade is better than a move, and a move is better than no bed" {
  expect couple_in(0, 0).cost
    < couple_in(2, 2).cost
    < couple_in(0, 1).cost
    < couple_in(none, 0).cost
  expect couple_in(0, 2).cost
    == Cost { upsets: 1, moved_guests: 2, upgrade_nights: 3, cabin_nights: 5 }
  expect couple_in(0, none).cost == Cost { unplaced_nights: 6, upsets: 2, cabin_nights: 2 }
}

// The guest nights that are owed and lost, the new upsets, and whether the party's rows change.
fn cost_of_change(before: (Size?, Size?), after: (Size?, Size?)) -> (Int, Int, Int) {
  cost = couple_in(after.0, after.1, season_after(before.0, before.1)).cost
  (cost.firm_nights, cost.new_upsets, cost.changed_parties)
}

test cost_of_change {
  (2, 2), (2, 2)             => (0, 0, 0)
  (2, 2), (0, 0)             => (0, 0, 1)
  (0, 1), (0, 1)             => (0, 0, 0)
  (0, 1), (0, 2)             => (0, 1, 1)
  (0, 0), (0, none)          => (6, 2, 1)
  (0, none), (1, none)       => (0, 0, 1)
  (none, none), (none, none) => (0, 0, 0)
  (none, none), (0, none)    => (0, 1, 1)
  (3, 3), (0, 0)             => (0, 0, 0)
}

test "an upgrade isn't taken back just because a party's rows change anyway" {
  var sample = couple_lodge()
  give(edit sample, 2, [0, 1], span(1, 9), people(2))
  booked = Season(sample)
  expect couple_in(2, 2, booked).cost < couple_in(0, 0, booked).cost
}

test "a stay holds its cabins until it vacates them or is lifted" {
  booked = couple_season()
  var chart = Chart(booked)
  chart.put(booked, 0, couple_in(0, 1))
  expect chart.holder(0, 0) == 0 and chart.holder(1, 1) == 0 and chart.is_free(booked, 1, 0)

  chart.vacate(booked, 0, Periods { first: 0, end: 1 })
  expect chart.is_free(booked, 0, 0) and not chart.is_free(booked, 1, 1)
  expect chart.lift(booked, 0) == couple_in(0, 1)
  expect chart == Chart(booked)
}

test "a chart with one leg replaced is the same as one made with it" {
  booked = each(couple_season(), season_after(0, 1), season_after(2, 2))
  cabins: [Size?; 4] = [none, 0, 1, 2]
  var legs = [cabins[each(0..4)], cabins[each(0..4)]], spliced = Chart(booked), made = Chart(booked)
  spliced.put(booked, 0, couple_in(legs[0], legs[1], booked))

  period = each(0..2)
  legs[period] = cabins[each(0..4)]
  made.put(booked, 0, couple_in(legs[0], legs[1], booked))
  spliced.vacate(booked, 0, Periods { first: period, end: period + 1 })
  spliced.put_from(booked, 0, period, made.lodgings[0].legs[period..period + 1])
  expect spliced == made
}
