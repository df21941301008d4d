// Children who were booked alone sleep with their own family, and a second run leaves them with the
// adults that they had (rule 14 of NOTES.md). new_children.tests has those who were booked since.
import random
import ../beds
import ../helpers/cases { Rows, ana_and_child, call_list, changes_with_no_call, two_triples }
import ../helpers/judge { is_here }
import ../helpers/runs { Run, rows_after, run }
import ../helpers/samples { book, close, give, lodge_of, people, river, span }
import ../helpers/weddings { has_adults, positions, rows_with, seed_count, shuffled, wedding }
import ../lodge { Cabin, Lodge, Promise }
import ../plan
import ../planner

test "a child stays with their parents when friends join the party" {
  rows = Rows {
    cabins: two_triples,
    reservations: ana_and_child + "B3,Silva,double,2027-03-02,2027-03-05,2,0,tom@example.org",
    previous: "Arara,Silva,2027-03-03,2027-03-05,2,1,B1 + B2",
  }

  expect changes_with_no_call(rows) == """
    1 change to the previous import:
      ADD  Silva  B3  3 nights from 2027-03-02: 2 adults in Boto

    """
}

test "two families don't trade children when one's cabin closes" {
  rows = Rows {
    cabins: two_triples + "\nTucano,double,1,1 double + 1 child bed",
    reservations: ana_and_child + """
      B3,Silva,double,2027-03-01,2027-03-05,2,0,rui@example.org
      B4,Silva,double,2027-03-01,2027-03-05,0,1,rui@example.org
      """,
    closures: "Boto,2027-03-01,2027-03-04",
    previous: """
      Boto,Silva,2027-03-01,2027-03-05,2,1,B3 + B4
      Arara,Silva,2027-03-03,2027-03-05,2,1,B1 + B2
      """,
  }

  expect changes_with_no_call(rows) == """
    1 change to the previous import:
      SWITCH  Silva  B3 + B4  4 nights from 2027-03-01: 2 adults and 1 child from Boto to Tucano

    """
}

test "two families don't trade children on a first run, with or without contacts" {
  (ana, rui) = each(("ana@example.org", "rui@example.org"), ("", ""))
  rows = Rows {
    cabins: two_triples,
    reservations: """
      B1,Silva,double,2027-03-01,2027-03-03,1,1,{ana}
      B2,Silva,double,2027-03-01,2027-03-03,0,1,{ana}
      B3,Silva,double,2027-03-01,2027-03-04,2,0,{rui}
      B4,Silva,double,2027-03-01,2027-03-04,0,1,{rui}
      """,
  }

  expect call_list(rows) == """
    Read 4 bookings, 2 cabins, 0 closures and 0 promises.
    Guest nights: 15 booked, 15 placed, 0 unplaced. Moves: 0.

    Nobody needs a call.

    """
}

// Ana and her child were in C0, which has just the two beds. Their friend is alone in C1, and
// another party has C2. Only C2 would sleep Ana's family if it grew.
fn ana_and_friend() -> Lodge {
  var sample =
    lodge_of([(river, "double"), (river, "double"), (river, "3 singles"), (river, "double")])
  for guests in [people(1), people(0, 1), people(1)] {
    book(edit sample, 0, river, span(1, 3), guests)
  }

  book(edit sample, 1, river, span(1, 3), people(2))
  give(edit sample, 0, [0, 1], span(1, 3), people(1, 1))
  give(edit sample, 1, [2], span(1, 3), people(1))
  give(edit sample, 2, [3], span(1, 3), people(2))
  sample
}

test "another party is switched to keep children with their adults" {
  var sample = ana_and_friend()
  sample.bookings[1].guests = people(0, 2)
  rows = rows_after(sample)
  expect rows.size == 3 and rows.has((0, 1, people(1))) and rows.has((0, 2, people(1, 2)))
}

test "a child goes to other adults if that houses more guests" {
  var sample = ana_and_friend()
  sample.bookings[1].guests = people(0, 2)
  sample.bookings[3].guests = people(3)
  close(edit sample, 3, 1, 3)
  expect rows_after(sample) == [(0, 0, people(1, 1)), (0, 1, people(1, 1)), (1, 2, people(3))]
}

test "a child stays with the same adults when their dates all change" {
  var sample = ana_and_friend()
  for at in 0..3 { sample.bookings[at].nights = span(5, 7) }
  sample.bookings[each(0, 2)].contact = "planner"
  sample.bookings[1].contact = "planner"
  rows = planner.make_plan(sample).placements
  expect rows.any(row => plan.bookings_of(row.parts) == [0, 1])
}

test "a child follows their adults to a cabin that those are now promised" {
  var sample = ana_and_friend()
  sample.promises.push(Promise { booking: 0, cabin: 3 })
  expect rows_after(sample) == [(0, 1, people(1)), (1, 2, people(2)), (0, 3, people(1, 1))]
}

// Children who were booked alone are only with adults whom they were with on that night before.
// But if those of some night have cancelled, they may change on others too, to spare a move.
fn check_children_stay(again: Run) {
  (sample, previous) = (again.lodge, again.lodge.previous else [])
  for children in positions(sample.bookings.size).filter(at => not has_adults(sample, at)) {
    dates = sample.bookings[children].nights
    hosts = List.filled_by(dates.count(), at => {
      previous
        .filter(row => row.nights.has(dates.first + at) and row.bookings.has(children))
        .flat_map(row => row.bookings)
        .filter(
          host => has_adults(sample, host) and is_here(sample.bookings[host], dates.first + at)
        )
    })

    if hosts.any(had => had.is_empty()) { continue }
    for at, had in hosts {
      rows = rows_with(again.papers, children, dates.first + at)
      expect rows.all(row => row.bookings.any(host => had.has(host)))
    }
  }
}

// With so many suites and no promises, neither a bed nor a move depends on where the children are.
fn check_with_suites_to_spare(seed: Int) {
  var rng = random.new(seed + 1)
  sample = Lodge { ..wedding(seed), promises: [] }
  var after = weddings.changed(sample, edit rng)
  for at in 0..8 {
    layout = beds.Beds { adult_places: 20, places: 20 }
    after.cabins.push(Cabin { name: "Suite{at}", category: samples.suite, beds: layout })
  }

  first = run(sample, none, weddings.effort)
  if first.papers.calls.is_empty() {
    check_children_stay(run(after, first.import_text, weddings.effort))
  }
}

test "a second run never gives a child to other adults while cabins stand free" {
  set_time_limit(120s)
  check_with_suites_to_spare(each(0..seed_count))
}

// A party of families that arrive in any order. Returns their lodge with each family as one
// booking, and with some of the children booked apart.
fn families(seed: Int) -> (Lodge, Lodge) {
  var rng = random.new(seed)
  count = rng.between(2, 4)
  var whole = lodge_of(List.filled_by(count + rng.below(3), _ => {
    (Size(rng.below(2)), copy weddings.layouts[rng.below(weddings.layouts.size)])
  }))

  var apart = copy whole
  for family in 0..count {
    dates = span(rng.below(2), rng.between(2, 4))
    (guests, alone) = (people(rng.between(1, 2), rng.below(4) / 3), people(0, min(rng.below(3), 1)))
    book(edit whole, 0, 0, dates, guests.plus(alone))
    for part in [guests, alone].filter(part => part.total() > 0) {
      book(edit apart, 0, 0, dates, part)
      apart.bookings[apart.bookings.size - 1].contact = "family {family}"
    }
  }

  (whole, shuffled(apart, edit rng))
}

// The unplaced guest nights, the moves, and the cabin nights that are upgrades and in all.
fn score(made: Run) -> (Int, Int, Int, Int) {
  (sample, rows) = (made.lodge, made.papers.rows[..])
  (
    made.papers.refusals.sum(line => line.guests.total() * line.nights.count()),
    made.papers.moves.size,
    rows.sum(row => {
      is_upgrade = sample.categories[sample.cabins[row.cabin].category].rank > 1
      if is_upgrade { row.nights.count() } else { 0 }
    }),
    rows.sum(row => row.nights.count()),
  )
}

fn check_families(seed: Int) {
  (whole, apart) = families(seed)
  as_one = run(whole, none, Int.max_value())
  if not as_one.papers.calls.is_empty() { return }
  made = run(apart, none, Int.max_value())
  are_together = made.papers.rows.all(row => {
    Set.of(row.bookings.map(at => copy apart.bookings[at].contact)).size == 1
  })

  expect score(made) < score(as_one) or (score(made) == score(as_one) and are_together)

  for_strangers = Lodge {
    ..apart,
    bookings: apart.bookings.map(booking => lodge.Booking { ..booking, contact: "" }),
  }

  expect run(for_strangers, none, Int.max_value()).papers.calls == []
}

test "children booked apart are with their own family, unless that makes a worse plan" {
  set_time_limit(120s)
  check_families(each(0..seed_count))
}
