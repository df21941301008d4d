import ./beds { Guests }
import ./helpers/samples { book, lodge_of, part_of, people, river, span }
import ./lodge { Closure, Promise }
import ./plan { BrokenPromise, ListedMove, Unplaced }

// A lodge that has booked exactly the guests that these rows place.
fn lodge_for(rows: [Placement]) -> Lodge {
  var sample = lodge_of([(river, "double + child bed"), (river, "double")])
  for row in rows { book(edit sample, row.party, river, row.nights, row.guests) }
  sample
}

// Makes each row all of one booking's, which has the same number as its party.
fn labeled(plan: Plan) -> Plan {
  var named = copy plan
  for edit row in named.placements { row.parts = [part_of(row.party, row.nights, row.guests)] }
  for edit row in named.unplaced { row.parts = [part_of(row.party, row.nights, row.guests)] }
  named
}

fn approves(sample: Lodge, plan: Plan) -> Bool { passes(sample, labeled(plan)) }

fn accepts(rows: List<Placement>) -> Bool { approves(lodge_for(rows), Plan { placements: rows }) }

fn couple(party: Size, cabin: Size, first: Int, end: Int) -> Placement {
  Placement { party, cabin, nights: span(first, end), guests: people(2) }
}

test "one party may arrive on the day that another departs, but no sooner" {
  expect accepts([couple(0, 0, 1, 3), couple(1, 0, 3, 5), couple(2, 1, 1, 5)])
  expect not accepts([couple(0, 0, 1, 4), couple(1, 1, 1, 5), couple(2, 0, 3, 5)])
  expect not accepts([couple(0, 0, 2, 3), couple(1, 0, 1, 5)])
}

test "a cabin can't be used on a night when it's closed" {
  plan = Plan { placements: [couple(0, 0, 2, 4)] }
  var sample = lodge_for(plan.placements)
  night = each(1..5)
  sample.closures.push(Closure { cabin: 0, nights: span(night, night + 1) })
  expect approves(sample, plan) == (night == 1 or night == 4)
}

fn accepts_in_cabin(cabin: Size, guests: Guests) -> Bool {
  accepts([Placement { ..couple(0, cabin, 1, 2), guests }])
}

test accepts_in_cabin {
  0, people(2, 1) => true
  0, people(1, 2) => true
  0, people(3, 0) => false
  0, people(2, 2) => false
  0, people(0, 2) => false
  2, people(1, 0) => false
}

test "every guest night has to be placed or reported, exactly once" {
  var sample = lodge_for([Placement { ..couple(0, 0, 1, 5), guests: people(2, 1) }])
  for cabin in 0..2 {
    sample.closures.push(Closure { cabin, nights: span(3 * (1 - cabin), 9) })
  }

  placements: List<Placement> = [Placement { ..couple(0, 0, 1, 3), guests: people(2, 1) }]
  expect not approves(sample, Plan { placements })

  rest = Unplaced {
    party: each(0, 1),
    nights: span(each(2, 3, 4), each(5, 6)),
    guests: each(people(2, 1), people(1, 2), people(2, 0), people(2, 2)),
    reason: :overbooked,
  }

  expect approves(sample, Plan { placements, unplaced: [rest] })
    == (rest == Unplaced { ..rest, party: 0, nights: span(3, 5), guests: people(2, 1) })
}

test "a guest who never booked can't be placed" {
  expect not approves(lodge_for([]), Plan { placements: [couple(0, 0, 1, 2)] })
}

test "a promise has to be kept or reported on each of its nights" {
  placements: List<Placement> = [couple(0, 0, 1, 2), couple(0, 1, 2, 4)]
  var sample = lodge_for([couple(0, 0, 1, 4)])
  sample.promises.push(Promise { booking: 0, cabin: 0 })
  expect approves(sample, Plan { placements: [couple(0, 0, 1, 4)] })
  moves: List<ListedMove> = [
    ListedMove { party: 0, day: 2, from: 0, to: 1, guests: people(2), bookings: [0] },
  ]
  expect not approves(sample, Plan { placements, moves })

  sample.closures.push(Closure { cabin: 0, nights: span(2, 4) })
  end = each(3, 4)
  report = BrokenPromise { promise: 0, nights: span(2, end), reason: :closed }
  expect approves(sample, Plan { placements, moves, broken_promises: [report] }) == (end == 4)
}

test "a promised cabin can only go to someone who was promised it earlier" {
  placements: List<Placement> = [couple(0, 1, 1, 3), couple(1, 0, 1, 3)]
  (ours, theirs) = (Promise { booking: 0, cabin: 0 }, Promise { booking: 1, cabin: 0 })
  var sample = lodge_for(placements)
  sample.promises = each([ours], [ours, theirs], [theirs, ours])
  promise = sample.promises.find(ours) else panic("it's in each list")
  plan = Plan {
    placements,
    broken_promises: [BrokenPromise { promise, nights: span(1, 3), reason: :promised_to(1) }],
  }

  expect approves(sample, plan) == (promise == 1)
}

test "a row has to name the bookings whose guests it has" {
  var sample = lodge_of([(river, "2 bunks"), (river, "2 bunks"), (river, "2 bunks")])
  dates = span(1, 2)
  for (party, adults) in [(0, 1), (0, 2), (1, 2)] {
    book(edit sample, party, river, dates, people(adults))
  }

  named = [each(0..4), each(0..4), each(0..4)]
  placements = List.filled_by(3, at => {
    (party, guests) = (sample.bookings[at].party, sample.bookings[at].guests)
    Placement {
      party,
      cabin: at,
      nights: dates,
      guests,
      parts: [part_of(named[at], dates, guests)],
    }
  })

  expect passes(sample, Plan { placements }) == (named == [0, 1, 2])
}
