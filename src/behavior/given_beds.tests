// Guests keep the beds that the previous import gave them (rule 11 of NOTES.md), and within that as
// many others are housed as can be.
import random { Rng }
import ../helpers/bed_model
import ../helpers/cases { Rows, call_list }
import ../helpers/lodges { any_nights }
import ../helpers/runs { Run, rows_after, run, unplaced_on }
import ../helpers/samples { book, close, garden, give, lodge_of, people, river, span }
import ../helpers/standing
import ../lodge { Lodge, Promise }
import ../nights

test "a guest keeps their bed under a corrected name, though giving it away would house more" {
  rows = Rows {
    cabins: "Boto,river double,2,1 double",
    reservations: """
      B1,Okafor,river double,2027-03-01,2027-03-04,1,0,
      B2,Silva,river double,2027-03-02,2027-03-05,2,0,
      """,
    previous: "Boto,Okafer,2027-03-01,2027-03-04,2,0,B1",
  }

  expect call_list(rows) == """
    Read 2 bookings, 1 cabin, 0 closures and 0 promises.
    Guest nights: 9 booked, 5 placed, 4 unplaced. Moves: 0.

    1 call to make, in order of arrival:

    Silva, arriving 2027-03-02 (no contact given)
      UNPLACED  B2  2 nights from 2027-03-02: 2 adults; overbooked

    3 changes to the previous import:
      REMOVE  Okafer  B1  3 nights from 2027-03-01: 2 adults in Boto
      ADD     Okafor  B1  3 nights from 2027-03-01: 1 adult in Boto
      ADD     Silva   B2  1 night from 2027-03-04: 2 adults in Boto

    """
}

test "a cabin that is now promised away costs its guests their bed, and nobody else's" {
  rows = Rows {
    cabins: """
      Boto,river double,2,1 double
      Arara,river double,2,1 double
      """,
    reservations: """
      B1,Haddad,river double,2027-03-01,2027-03-03,2,0,
      B2,Okafor,river double,2027-03-01,2027-03-03,1,0,
      B3,Silva,river double,2027-03-01,2027-03-03,2,0,
      """,
    promises: "B3,Boto",
    previous: """
      Boto,Haddad,2027-03-01,2027-03-03,2,0,B1
      Arara,Okafor,2027-03-01,2027-03-03,1,0,B2
      """,
  }

  expect call_list(rows) == """
    Read 3 bookings, 2 cabins, 0 closures and 1 promise.
    Guest nights: 10 booked, 6 placed, 4 unplaced. Moves: 0.

    1 call to make, in order of arrival:

    Haddad, arriving 2027-03-01 (no contact given)
      UNPLACED  B1  2 nights from 2027-03-01: 2 adults; overbooked

    2 changes to the previous import:
      REMOVE  Haddad  B1  2 nights from 2027-03-01: 2 adults in Boto
      ADD     Silva   B3  2 nights from 2027-03-01: 2 adults in Boto

    """
}

test "a family with one more child comes before newcomers, but not before those who can stay put" {
  var sample = lodge_of([(garden, "double"), (river, "2 bunks")])
  book(edit sample, 0, garden, span(1, 3), people(1, 2))
  give(edit sample, 0, [0], span(1, 3), people(1, 1))
  book(edit sample, 1, river, span(1, 3), people(4))
  expect rows_after(sample) == [(0, 1, people(1, 2))]

  give(edit sample, 1, [1], span(1, 3), people(1))
  expect rows_after(sample) == [(1, 1, people(4))]
}

test "a lesser cabin is only kept if it's recorded as a promise" {
  var sample = lodge_of([(garden, "double"), (river, "double")])
  book(edit sample, 0, river, span(1, 3), people(2))
  give(edit sample, 0, [0], span(1, 3), people(2))
  expect rows_after(sample) == [(0, 1, people(2))]

  sample.promises.push(Promise { booking: 0, cabin: 0 })
  expect rows_after(sample) == [(0, 0, people(2))]
}

test "a previous row may run from the first date to the last, with any headcount" {
  var sample = lodge_of([(river, "double"), (river, "double")])
  book(edit sample, 0, river, span(1, 3), people(2))
  give(edit sample, 1, [0], span(nights.earliest, 2_932_896), people(65_535, 65_535))
  expect rows_after(sample) == [(0, 1, people(2))]
}

test "after any changes to the files, every rule is kept and so are the beds that we gave" (
  seed: u32,
) {
  set_time_limit(120s)
  _ = standing.check_second_run(seed, each(0, 1000))
}

// A booking is cancelled, another is sold and a cabin may close. No headcount changes.
fn resold(sample: Lodge, edit rng: Rng) -> Lodge {
  var next = copy sample
  book(edit next, 5, rng.below(2), any_nights(edit rng), people(rng.between(1, 3), rng.below(3)))
  _ = next.bookings.remove(rng.below(next.bookings.size))
  if rng.chance(0.5) {
    close(edit next, rng.below(4), rng.below(2), rng.between(2, 4))
  }

  next
}

fn run_resold(before: Lodge, seed: Int) -> Run {
  var rng = random.new(seed + 1)
  run(resold(before, edit rng), run(before, none, Int.max_value()).import_text, Int.max_value())
}

test "no plan that keeps the beds that we gave could leave fewer guests unplaced" (seed: u32) {
  set_time_limit(120s)
  again = run_resold(lodges.crowded_lodge(seed), seed)
  (sample, previous) = (again.lodge, again.lodge.previous else [])
  for night in 0..4 {
    owed = List.filled_by(sample.bookings.size, at => {
      claims =
        previous.filter_map(row => standing.claim_of(sample, row, sample.bookings[at].party, night))
      (
        Size(at),
        people(claims.sum(own => own.guests.adults), claims.sum(own => own.guests.children)),
      )
    })

    expect bed_model.fewest_unplaced(sample, night, 0, bed_model.guests_on(sample, night), owed)
      == unplaced_on(again.papers, night)
  }
}

test "a party with children booked alone is only left out again if not all can fit" (seed: u32) {
  set_time_limit(120s)
  again = run_resold(lodges.lodge_with_lone_children(seed), seed)
  for night in 0..4 {
    fewest =
      bed_model.fewest_unplaced(again.lodge, night, 0, bed_model.guests_on(again.lodge, night))
    expect (fewest == 0) == (unplaced_on(again.papers, night) == 0)
  }
}
