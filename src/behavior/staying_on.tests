// Back-to-back bookings that were taken for one stay remain one, and a stay that has to move keeps
// its call (rules 14 and 15 of NOTES.md).
import random { Rng }
import ../calendar { Calendar }
import ../helpers/cases {
  Rows, call_list, changes_with_no_call, check_twice, two_doubles, two_triples,
}
import ../helpers/runs { Run, run }
import ../helpers/samples {
  book, close, import_header, lodge_of, people, short_import_header, span,
}
import ../helpers/weddings { has_adults, rows_with }
import ../lodge { Lodge, Promise }
import ../strands

test "a couple who stay on aren't taken for a friend whose contact is blank too" {
  rows = Rows {
    cabins: """
      Tatu,twin,1,2 singles
      Boto,double,2,1 double
      Arara,double,2,1 double
      """,
    reservations: """
      B1,Silva,double,2027-03-01,2027-03-03,2,0,ana@example.org
      B2,Silva,twin,2027-03-01,2027-03-03,1,0,
      B3,Silva,double,2027-03-03,2027-03-05,2,0,
      """,
  }

  expect call_list(rows) == """
    Read 3 bookings, 3 cabins, 0 closures and 0 promises.
    Guest nights: 10 booked, 10 placed, 0 unplaced. Moves: 0.

    Nobody needs a call.

    """
}

test "a joined stay isn't split when its party books another room" {
  rows = Rows {
    cabins: two_doubles,
    reservations: """
      B1,Silva,double,2027-03-01,2027-03-03,2,0,ana@example.org
      B2,Silva,double,2027-03-03,2027-03-05,2,0,ana@example.org
      B3,Silva,double,2027-02-28,2027-03-03,2,0,ana@example.org
      """,
    previous: "Arara,Silva,2027-03-01,2027-03-05,2,0,B1 + B2",
  }

  expect changes_with_no_call(rows) == """
    1 change to the previous import:
      ADD  Silva  B3  3 nights from 2027-02-28: 2 adults in Boto

    """
}

test "a stay whose headcount changes is still one stay on the next run" {
  rows = Rows {
    cabins: two_triples,
    reservations: """
      B1,Silva,double,2027-03-01,2027-03-03,2,0,ana@example.org
      B2,Silva,double,2027-03-03,2027-03-05,2,1,rui@example.org
      B3,Silva,double,2027-03-03,2027-03-05,2,0,ana@example.org
      """,
    previous: "Arara,Silva,2027-03-01,2027-03-05,2,0,B1 + B2",
  }

  calls = """
    Read 3 bookings, 2 cabins, 0 closures and 0 promises.
    Guest nights: 14 booked, 14 placed, 0 unplaced. Moves: 0.

    Nobody needs a call.

    """
  changes = """
    4 changes to the previous import:
      REMOVE  Silva  B1 + B2  4 nights from 2027-03-01: 2 adults in Arara
      ADD     Silva  B1       2 nights from 2027-03-01: 2 adults in Arara
      ADD     Silva  B3       2 nights from 2027-03-03: 2 adults in Boto
      ADD     Silva  B2       2 nights from 2027-03-03: 2 adults and 1 child in Arara

    """
  check_twice(rows, calls, changes)
}

test "a stay that has to move keeps its call on the next run" {
  rows = Rows {
    cabins: two_doubles,
    reservations: """
      B1,Silva,double,2027-03-01,2027-03-03,2,0,ana@example.org
      B2,Silva,double,2027-03-03,2027-03-05,2,0,rui@example.org
      B3,Silva,double,2027-03-01,2027-03-03,2,0,rui@example.org
      """,
    closures: "Arara,2027-03-03,2027-03-04",
    promises: "B1,Arara",
    previous: "Arara,Silva,2027-03-01,2027-03-05,2,0,B1 + B2",
  }

  calls = """
    Read 3 bookings, 2 cabins, 1 closure and 1 promise.
    Guest nights: 12 booked, 12 placed, 0 unplaced. Moves: 1.

    1 call to make, in order of arrival:

    Silva, arriving 2027-03-01 (rui@example.org)
      MOVE  B2  on 2027-03-03: 2 adults from Arara to Boto

    """
  changes = """
    4 changes to the previous import:
      REMOVE  Silva  B1 + B2  4 nights from 2027-03-01: 2 adults in Arara
      ADD     Silva  B3       2 nights from 2027-03-01: 2 adults in Boto
      ADD     Silva  B1       2 nights from 2027-03-01: 2 adults in Arara
      ADD     Silva  B2       2 nights from 2027-03-03: 2 adults in Boto

    """
  check_twice(rows, calls, changes)
}

test "a stay that has to move leaves the cabin that it had, with no contacts to go by" {
  rows = Rows {
    cabins: two_doubles + "\nTucano,double,1,1 double",
    reservations: """
      B1,Silva,double,2027-03-01,2027-03-03,2,0,
      B2,Silva,double,2027-03-01,2027-03-03,2,0,
      B3,Silva,double,2027-03-03,2027-03-05,2,0,
      """,
    closures: """
      Arara,2027-03-03,2027-03-04
      Boto,2027-03-03,2027-03-04
      Tucano,2027-03-01,2027-03-02
      """,
    previous: """
      Boto,Silva,2027-03-01,2027-03-03,2,0,B1
      Arara,Silva,2027-03-01,2027-03-05,2,0,B2 + B3
      """,
  }

  calls = """
    Read 3 bookings, 3 cabins, 3 closures and 0 promises.
    Guest nights: 12 booked, 12 placed, 0 unplaced. Moves: 1.

    1 call to make, in order of arrival:

    Silva, arriving 2027-03-01 (no contact given)
      MOVE  B3  on 2027-03-03: 2 adults from Arara to Tucano

    """
  changes = """
    3 changes to the previous import:
      REMOVE  Silva  B2 + B3  4 nights from 2027-03-01: 2 adults in Arara
      ADD     Silva  B2       2 nights from 2027-03-01: 2 adults in Arara
      ADD     Silva  B3       2 nights from 2027-03-03: 2 adults in Tucano

    """
  check_twice(rows, calls, changes)
}

// Rui's room and Ana's both end as B3 begins.
const rui_and_ana = """
  B1,Silva,double,2027-03-01,2027-03-03,2,0,rui@example.org
  B2,Silva,double,2027-03-01,2027-03-03,2,0,ana@example.org

  """

test "a contact tells who stays on whatever its case, though they then have to move" {
  rows = Rows {
    cabins: two_doubles,
    reservations: rui_and_ana + "B3,Silva,double,2027-03-03,2027-03-05,2,0,Ana@Example.org",
    closures: "Arara,2027-03-03,2027-03-04",
    promises: "B1,Boto\nB2,Arara",
  }

  expect call_list(rows) == """
    Read 3 bookings, 2 cabins, 1 closure and 2 promises.
    Guest nights: 12 booked, 12 placed, 0 unplaced. Moves: 1.

    1 call to make, in order of arrival:

    Silva, arriving 2027-03-01 (Ana@Example.org)
      MOVE  B3  on 2027-03-03: 2 adults from Arara to Boto

    """
}

test "the stay column outranks a contact, and a row may stop short of it" {
  rows = Rows {
    cabins: two_doubles,
    reservations: rui_and_ana + "B3,Silva,double,2027-03-03,2027-03-05,2,0,ana@example.org",
    previous: """
      Boto,Silva,2027-03-01,2027-03-03,2,0,B2
      Arara,Silva,2027-03-01,2027-03-03,2,0,B1,B1 + B3
      """,
    previous_header: samples.import_header,
  }

  expect call_list(rows) == """
    Read 3 bookings, 2 cabins, 0 closures and 0 promises.
    Guest nights: 12 booked, 12 placed, 0 unplaced. Moves: 0.

    Nobody needs a call.

    2 changes to the previous import:
      REMOVE  Silva  B1       2 nights from 2027-03-01: 2 adults in Arara
      ADD     Silva  B1 + B3  4 nights from 2027-03-01: 2 adults in Arara

    """
}

test "the stay column keeps the call of a stay that moves and is partly unplaced" {
  rows = Rows {
    cabins: two_doubles,
    reservations: rui_and_ana + "B3,Silva,double,2027-03-03,2027-03-06,2,0,ana@example.org",
    closures: """
      Arara,2027-03-03,2027-03-05
      Boto,2027-03-05,2027-03-05
      """,
    previous: """
      Boto,Silva,2027-03-01,2027-03-03,2,0,B2,
      Arara,Silva,2027-03-01,2027-03-03,2,0,B1,B1 + B3
      Boto,Silva,2027-03-03,2027-03-05,2,0,B3,B1 + B3
      """,
    previous_header: samples.import_header,
  }

  expect call_list(rows) == """
    Read 3 bookings, 2 cabins, 2 closures and 0 promises.
    Guest nights: 14 booked, 12 placed, 2 unplaced. Moves: 1.

    1 call to make, in order of arrival:

    Silva, arriving 2027-03-01 (ana@example.org)
      MOVE      B3  on 2027-03-03: 2 adults from Arara to Boto
      UNPLACED  B3  1 night from 2027-03-05: 2 adults; overbooked during repairs

    Nothing has changed since the previous import.

    """
}

// Guests whose bookings a row joined stay in their cabin as one ends and the next begins, or else
// they get a call.
fn check_stays_are_joined(again: Run) {
  (sample, made) = (again.lodge, again.papers)
  for row in sample.previous else [] {
    hosts = row.bookings.filter(at => has_adults(sample, at))
    for at in 1..hosts.size {
      (ending, starting) = (hosts[at - 1], hosts[at])
      day = sample.bookings[starting].nights.first
      if sample.bookings[ending].nights.end != day { continue }
      stays_put = rows_with(made, ending, day - 1)
        .any(one => rows_with(made, starting, day).any(other => one.cabin == other.cabin))
      expect stays_put
        or made.moves.any(line => line.day == day and line.bookings.has(starting))
        or made.refusals.any(line => line.bookings.has(ending) or line.bookings.has(starting))
    }
  }
}

test "a second run never splits a joined stay with no call" {
  set_time_limit(120s)
  check_stays_are_joined(weddings.second_run(each(0..seed_count)))
}

test "the run after a second run reads who stays on in the same way" {
  again = weddings.second_run(each(984, 10_850))
  expect run(again.lodge, again.import_text, weddings.effort).import_text == again.import_text
}

test "a joined stay that has to move isn't given to another room on the next run" {
  var sample = lodge_of(List.filled(each(2, 3), (Size(samples.river), "double")))
  for dates in [span(1, 3), span(3, 5), span(0, 3)] { book(edit sample, 0, 1, dates, people(2)) }
  sample.promises.push(Promise { booking: 2, cabin: 1 })
  close(edit sample, 0, 3, 5)
  for cabin in 2..sample.cabins.size { close(edit sample, cabin, 0, 3) }
  previous = """
    {samples.short_import_header}
    C1,P0,1970-01-01,1970-01-04,2,0,B2
    C0,P0,1970-01-02,1970-01-06,2,0,B0 + B1
    """
  moved = run(sample, previous, weddings.effort)
  expect moved.papers.moves.map(line => line.from) == [0]

  again = run(sample, moved.import_text, weddings.effort)
  expect again.import_text == moved.import_text and again.papers.moves == moved.papers.moves
}

const seed_count = 300
const effort = 1000
const layouts: List<Text> = ["double", "double", "double + child bed", "2 bunks"]
const contacts: List<Text> = ["", "", "ana", "rui"]

// Most bookings begin or end on day 2 or 4, so there are many ways to join them.
fn add_booking(edit sample: Lodge, edit rng: Rng) {
  first = 2 * rng.below(3)
  guests = if rng.chance(0.25) {
    people(0, 1)
  } else {
    people(2 - rng.below(4) / 3, rng.below(4) / 3)
  }

  book(
    edit sample,
    rng.below(8) / 7,
    rng.below(5) / 4,
    span(first, first + 2 + rng.below(8) / 7),
    guests,
  )
  sample.bookings[sample.bookings.size - 1].contact = contacts[rng.below(contacts.size)]
}

fn play_round(edit sample: Lodge, edit rng: Rng) {
  for _ in 0..rng.between(1, 3) { add_booking(edit sample, edit rng) }
  (booking, cabin) = (rng.below(sample.bookings.size), rng.below(sample.cabins.size))
  first = 2 * rng.below(3)
  match rng.below(6) {
    0 => sample.promises.push_unique(Promise { booking, cabin })
    1 => if sample.bookings[booking].guests.adults > 0 {
      sample.bookings[booking].guests.children += 1
    }
    2 | 3 => close(edit sample, cabin, first, first + 2)
    4 => for all in 0..sample.cabins.size {
      if rng.chance(0.7) { close(edit sample, all, first, first + 2) }
    }
    else => {}
  }
}

fn last_round(seed: Int) -> Run {
  var rng = random.new(seed)
  var sample = lodge_of(List.filled_by(rng.between(2, 5), _ => {
    (Size(rng.below(2)), copy layouts[rng.below(layouts.size)])
  }))

  for _ in 0..2 { add_booking(edit sample, edit rng) }
  var made = run(sample, none, effort)
  for _ in 0..rng.between(1, 3) {
    play_round(edit sample, edit rng)
    made = run(sample, made.import_text, effort)
  }

  made
}

// The bookings that the run took for each stay, of the parties that have a row in the import.
fn stays_in(made: Run) -> Set<List<Size>> {
  var found = Set<List<Size>>()
  for party, own in strands.by_party(made.lodge, Calendar(made.lodge)) {
    if not made.papers.rows.any(row => row.party == party) { continue }
    for strand in own {
      found.add(Set.of(strand.booked.map(booked => booked.booking)).keys())
    }
  }

  found
}

// What a run on its own import does differently.
fn lapses(seed: Int) -> List<Text> {
  first = last_round(seed)
  again = run(first.lodge, first.import_text, effort)
  [
    ("stays", stays_in(again) == stays_in(first)),
    ("rows", again.import_text == first.import_text),
    ("moves", again.papers.moves == first.papers.moves),
  ].filter_map(((what, is_same)) => if is_same { none } else { Text(what) })
}

test "however a party was booked, the next run has the same stays, rows and moves" {
  set_time_limit(120s)
  expect lapses(each(0..seed_count)) == []
}

// B1 was joined to B2, which has B0's contact.
fn couple_and_friends(cabin_count: Size) -> Lodge {
  var sample = lodge_of(List.filled(cabin_count, (Size(samples.river), "double + child bed")))
  for dates in [span(0, 2), span(0, 2), span(2, 4)] { book(edit sample, 0, 0, dates, people(2)) }
  for at in [0, 2] { sample.bookings[at].contact = "ana" }
  sample
}

test "a stay that has no bed at all is still one stay when it gets one" {
  var sample = couple_and_friends(2)
  sample.promises.push(Promise { booking: 0, cabin: 0 })
  close(edit sample, 0, 2, 4)
  close(edit sample, 1, 0, 4)
  shut = run(sample, "{short_import_header}\nC1,P0,1970-01-01,1970-01-05,2,0,B1 + B2\n", effort)
  expect shut.import_text.lines()[1..] == ["C0,P0,1970-01-01,1970-01-03,2,0,B0,B1 + B2"]

  sample.closures = []
  expect run(sample, shut.import_text, effort).papers.rows.map(row => row.bookings) == [[0], [1, 2]]
}

test "the stay column is never a change, and doesn't prevent a switch" {
  var sample = couple_and_friends(3)
  cell = each("", "B0 + B2", "ask Ana")
  previous = """
    {import_header}
    C0,P0,1970-01-01,1970-01-03,2,0,B0,{cell}
    C1,P0,1970-01-01,1970-01-05,2,0,B1 + B2,{cell}
    """
  again = run(sample, previous, effort)
  expect again.changes == "Nothing has changed since the previous import.\n"
  expect again.import_text.lines().map(line => line.cut_last(',').1) == ["stay", "", "B1 + B2"]

  close(edit sample, 1, 1, 2)
  expect run(sample, previous, effort).changes.lines()[1..]
    == ["  SWITCH  P0  B1 + B2  4 nights from 1970-01-01: 2 adults from C1 to C2"]
}

test "an import whose stay cells are blank is read as one without the column" {
  made = last_round(each(0..20))
  rows = made.import_text.lines()[1..].map(line => line.cut_last(',').0)
  without = run(made.lodge, ([short_import_header] + rows).join("\n"), effort)
  blank = run(made.lodge, "{import_header}\n{rows.map(row => "{row},\n").join("")}", effort)
  expect (blank.import_text, blank.changes) == (without.import_text, without.changes)
}

test "the next run finds no bed that this one saw and turned down" { expect lapses(19_987) == [] }
