// Children who were booked alone since the previous import go with their contact (rule 14 of
// NOTES.md). Small lodges are compared with trying every plan in which nobody moves.
import random { Rng }
import ../helpers/cases { Rows, ana_and_child, changes_with_no_call, two_triples }
import ../helpers/judge { suits }
import ../helpers/lodges { any_nights }
import ../helpers/papers { Imported }
import ../helpers/runs { Run, run }
import ../helpers/samples { book, close, give, lodge_of, people, river, span, suite }
import ../lodge { Lodge, Promise }
import ../plan
import ../planner

test "a child who is booked later joins the booking with the same contact" {
  rows = Rows {
    cabins: two_triples,
    reservations: ana_and_child + "B3,Silva,double,2027-03-01,2027-03-05,2,0,rui@example.org",
    previous: """
      Arara,Silva,2027-03-01,2027-03-05,2,0,B3
      Boto,Silva,2027-03-03,2027-03-05,2,0,B1
      """,
  }

  expect changes_with_no_call(rows) == """
    2 changes to the previous import:
      REMOVE  Silva  B1       2 nights from 2027-03-03: 2 adults in Boto
      ADD     Silva  B1 + B2  2 nights from 2027-03-03: 2 adults and 1 child in Boto

    """
}

// Ana has had Arara since an earlier round. Her child and two friends are booked in this one.
fn child_and_friends(cabins: Str) -> Rows {
  Rows {
    cabins,
    reservations: """
      B1,Silva,double,2027-03-01,2027-03-03,2,0,ana@example.org
      B2,Silva,double,2027-03-01,2027-03-03,0,1,ana@example.org
      B3,Silva,double,2027-03-01,2027-03-03,2,0,tom@example.org
      """,
    previous: "Arara,Silva,2027-03-01,2027-03-03,2,0,B1",
  }
}

test "a new child joins their parent, though friends who are just as new have a spare bed" {
  expect changes_with_no_call(child_and_friends(two_triples)) == """
    3 changes to the previous import:
      REMOVE  Silva  B1       2 nights from 2027-03-01: 2 adults in Arara
      ADD     Silva  B3       2 nights from 2027-03-01: 2 adults in Boto
      ADD     Silva  B1 + B2  2 nights from 2027-03-01: 2 adults and 1 child in Arara

    """
}

test "a parent goes to a free cabin that sleeps their new child too" {
  rows = child_and_friends("Boto,double,1,1 double + 1 child bed\nArara,double,1,1 double")
  expect changes_with_no_call(rows) == """
    3 changes to the previous import:
      REMOVE  Silva  B1       2 nights from 2027-03-01: 2 adults in Arara
      ADD     Silva  B1 + B2  2 nights from 2027-03-01: 2 adults and 1 child in Boto
      ADD     Silva  B3       2 nights from 2027-03-01: 2 adults in Arara

    """
}

// Ana is in C0, and friends of hers are in C1. She now books a child, who is B2.
fn ana_books_a_child(cabins: [(Size, Text)]) -> Lodge {
  var sample = lodge_of(cabins)
  for guests in [people(2), people(2), people(0, 1)] {
    book(edit sample, 0, river, span(1, 3), guests)
  }

  for at in 0..2 { give(edit sample, at, [at], span(1, 3), people(2)) }
  sample.bookings[0].contact = "ana"
  sample.bookings[2].contact = "Ana"
  sample
}

const double: (Size, Text) = (river, "double")
const triple: (Size, Text) = (river, "double + child bed")

// The bookings in each cabin that's in use.
fn company_after(sample: Lodge) -> Text {
  rows = planner.make_plan(sample).placements.sorted_by(row => row.cabin)
  rows.map(row => "C{row.cabin}: {sample.references(plan.bookings_of(row.parts))}").join(", ")
}

test "a new child's parent takes a free cabin, or else trades with others of the party" {
  expect company_after(ana_books_a_child([double, triple, triple])) == "C1: B1, C2: B0 + B2"
  expect company_after(ana_books_a_child([double, triple])) == "C0: B1, C1: B0 + B2"
}

test "a child stays with friends who had them, or if their contact is nobody's" {
  var sample = ana_books_a_child([triple, triple])
  match each(0..3) {
    0 => if edit sample.previous is some(previous) {
      previous[1].bookings.push(2)
      previous[1].guests = people(2, 1)
    }
    1 => {
      sample = ana_books_a_child([double, triple, triple])
      sample.bookings[2].contact = "rui"
    }
    else => {
      sample = ana_books_a_child([double, triple, triple])
      for edit booking in sample.bookings { booking.contact = "" }
    }
  }

  expect company_after(sample) == "C0: B0, C1: B1 + B2"
}

type Obstacle = promise | move | other_party | upgrade

test "a promise, a move, another party's row and an upgrade come before a new child's contact" {
  var sample = ana_books_a_child([double, triple, triple])
  sample.promises.push(Promise { booking: 1, cabin: 1 })
  match each(Obstacle.all) {
    :promise => sample.promises.push(Promise { booking: 2, cabin: 1 })
    :move => {
      sample.bookings[0].nights = span(0, 3)
      close(edit sample, 2, 0, 1)
    }
    :other_party => {
      book(edit sample, 1, river, span(1, 4), people(2))
      give(edit sample, 2, [3], span(1, each(3, 4)), people(2))
    }
    :upgrade => sample.cabins[2].category = suite
  }

  expect company_after(sample).starts_with("C0: B0, C1: B1 + B2")
}

test "another party that is just as new leaves a family the cabin that it needs" {
  var sample = ana_books_a_child([double, triple, triple])
  sample.promises.push(Promise { booking: 1, cabin: 1 })
  book(edit sample, 1, river, span(0, 4), people(2))
  expect company_after(sample) == "C0: B3, C1: B1, C2: B0 + B2"
}

test "no upgrade is taken back to pay for one that would put a child with their parent" {
  var sample =
    ana_books_a_child([double, triple, (suite, "double"), (suite, "double + child bed"), double])
  sample.promises.push(Promise { booking: 1, cabin: 1 })
  book(edit sample, 0, river, span(1, 3), people(2))
  give(edit sample, 2, [3], span(1, 3), people(2))
  expect company_after(sample) == "C0: B0, C1: B1 + B2, C2: B3"
}

const seed_count = 300
const effort = 3000

const layouts: List<Text> = [
  "double", "double", "double + child bed", "double + child bed", "2 bunks",
]

// Party 0's rooms all have the second night, so none runs on from another.
fn add_room(edit sample: Lodge, edit rng: Rng) {
  (at, dates) = (sample.bookings.size, span(rng.below(2), rng.between(2, 4)))
  book(edit sample, 0, rng.below(4) / 3, dates, people(2 - rng.below(4) / 3))
  sample.bookings[at].contact = if rng.chance(0.8) { "guest {at}" } else { "planner" }
}

// The child has the contact and the nights of one of the rooms, but may come a night later. So no
// child runs on from another either.
fn add_child(edit sample: Lodge, edit rng: Rng) {
  rooms = sample.bookings.filter(row => row.party == 0 and row.guests.adults > 0)
  parent = rooms[rng.below(rooms.size)]
  first = if rng.chance(0.7) { parent.nights.first } else { 1 }
  book(edit sample, 0, parent.category, span(first, parent.nights.end), people(0, 1))
  sample.bookings[sample.bookings.size - 1].contact = parent.contact
}

fn add_strangers(edit sample: Lodge, edit rng: Rng) {
  book(edit sample, sample.parties.size, 0, any_nights(edit rng), people(2, rng.below(4) / 3))
}

// The lodge in one round, and in the next.
fn two_rounds(seed: Int) -> (Lodge, Lodge) {
  var rng = random.new(seed)
  var before = lodge_of(List.filled_by(rng.between(3, 5), _ => {
    (Size(rng.below(3) / 2), copy layouts[rng.below(layouts.size)])
  }))

  for _ in 0..rng.between(1, 3) { add_room(edit before, edit rng) }
  if rng.chance(0.3) { add_child(edit before, edit rng) }
  if rng.chance(0.4) { add_strangers(edit before, edit rng) }

  var after = copy before
  if rng.chance(0.3) { add_room(edit after, edit rng) }
  for _ in 0..=rng.below(3) / 2 { add_child(edit after, edit rng) }
  if rng.chance(0.6) { add_room(edit after, edit rng) }
  if rng.chance(0.3) { add_strangers(edit after, edit rng) }
  (before, after)
}

// Each booking's cabin, for all of its nights.
type Layout = List<Size>

// Returns none if some booking has several cabins.
fn layout_of(sample: Lodge, rows: [Imported]) -> Layout? {
  var found = Layout()
  for at in 0..sample.bookings.size {
    [cabin] =
      Set.of(rows.filter(row => row.bookings.has(at)).map(row => row.cabin)).keys() else return none
    found.push(cabin)
  }

  found
}

// The bookings that share a cabin with this one on some night, and this one itself.
fn company(sample: Lodge, layout: [Size], at: Size) -> List<Size> {
  List.filled_by(layout.size, other => Size(other)).filter(other => {
    layout[other] == layout[at]
      and sample.bookings[other].nights.overlaps(sample.bookings[at].nights)
  })
}

fn host_of(sample: Lodge, layout: [Size], at: Size) -> Size? {
  company(sample, layout, at).first_where(other => sample.bookings[other].guests.adults > 0)
}

fn keeps_the_rules(sample: Lodge, layout: [Size]) -> Bool {
  every at, booking in sample.bookings {
    inside = company(sample, layout, at).map(other => sample.bookings[other])
    inside.filter(row => row.guests.adults > 0) is [host]
      and host.party == booking.party
      and host.nights.first <= booking.nights.first
      and host.nights.end >= booking.nights.end
      and sample.cabins[layout[at]].beds.can_sleep(
        people(host.guests.adults, inside.sum(row => row.guests.children))
      )
  }
}

fn every_layout(sample: Lodge) -> List<Layout> {
  var ways: List<Layout> = [[]]
  for at, booking in sample.bookings {
    cabins = List.filled_by(sample.cabins.size, cabin => Size(cabin))
    ways = ways.flat_map(way => {
      cabins.filter(cabin => suits(sample, booking, cabin)).map(cabin => way + [cabin])
    })

    ways.retain(way => booking.guests.adults == 0 or host_of(sample, way, at) == at)
  }

  ways.filter(way => keeps_the_rules(sample, way))
}

fn is_upgraded(sample: Lodge, layout: [Size], at: Size) -> Bool {
  booking = sample.bookings[at]
  booking.guests.adults > 0 and sample.cabins[layout[at]].category != booking.category
}

fn upgrade_nights(sample: Lodge, layout: [Size], party: Size) -> Int {
  List.filled_by(layout.size, at => at).sum(at => {
    booking = sample.bookings[at]
    if booking.party == party and is_upgraded(sample, layout, at) {
      booking.nights.count()
    } else {
      0
    }
  })
}

// Whether `other` costs nothing that comes before the contact, where `made` doesn't. `had` is the
// layout of the first round's bookings.
fn is_as_good(sample: Lodge, had: [Size], made: [Size], other: [Size]) -> Bool {
  own_cabins = List
    .filled_by(other.size, at => at)
    .filter(at => sample.bookings[at].party == 0)
    .map(at => other[at])
  (every party in 0..sample.parties.size {
    upgrade_nights(sample, other, party) <= upgrade_nights(sample, made, party)
  })
    and every at, cabin in had {
      if sample.bookings[at].party != 0 {
        other[at] == made[at]
      } else if sample.bookings[at].guests.adults == 0 {
        host_of(sample, other, at) == host_of(sample, had, at)
      } else {
        // An upgrade may be handed on within the party, but isn't taken back to pay for another.
        not is_upgraded(sample, had, at) or is_upgraded(sample, other, at) or own_cabins.has(cabin)
      }
    }
}

// The nights that new children are away from their contact, and then the rooms that change. Those
// only count for one new child, since the search can miss a plan that takes two changes at once.
fn score(sample: Lodge, had: [Size], layout: [Size]) -> (Int, Int) {
  var away = 0, changed = 0
  for at, booking in sample.bookings {
    host = host_of(sample, layout, at) else panic("everyone is with an adult")
    if at >= had.size {
      if sample.bookings[host].contact != booking.contact { away += booking.nights.count() }
    } else if host == at {
      is_same = layout[at] == had[at] and company(sample, layout, at) == company(sample, had, at)
      if not is_same { changed += 1 }
    }
  }

  child_count = sample.bookings[had.size..].count(row => row.guests.adults == 0)
  (away, if child_count == 1 { changed } else { 0 })
}

// The layouts that the second run should rather have made.
fn better_layouts(seed: Int, max_effort: Int) -> List<Layout> {
  (before, after) = two_rounds(seed)
  first = run(before, none, 1000)
  again = run(after, first.import_text, max_effort)
  if not first.papers.calls.is_empty() or not again.papers.calls.is_empty() { return [] }
  had = layout_of(before, first.papers.rows) else return []
  made = layout_of(after, again.papers.rows) else return []
  if not keeps_the_rules(before, had) or not keeps_the_rules(after, made) { return [] }
  every_layout(after).filter(other => {
    is_as_good(after, had, made, other) and score(after, had, other) < score(after, had, made)
  })
}

test "new children are with their contact if they can be, and no more rows change than that takes" {
  set_time_limit(120s)
  expect better_layouts(each(0..seed_count), effort) == []
}

fn count_lost(first: Run, again: Run, is_counted: fn(Size) -> Bool) -> Int {
  first.papers.rows.count(row => is_counted(row.party) and not again.papers.rows.has(row))
}

// The unplaced guest nights, the moves and the other parties' rows that went.
fn harm(first: Run, again: Run) -> (Int, Int, Int) {
  (
    again.papers.refusals.sum(line => line.guests.total() * line.nights.count()),
    again.papers.moves.size,
    count_lost(first, again, party => party != 0),
  )
}

fn nights_upgraded(made: Run) -> Int {
  made.papers.upgrades.sum(line => {
    if made.lodge.bookings[line.booking].guests.adults > 0 { line.nights.count() } else { 0 }
  })
}

// Whether the second run costs more than it would if the new children's contact matched nobody's.
fn is_dearer_for_contact(seed: Int, max_effort: Int) -> Bool {
  (before, after) = two_rounds(seed)
  first = run(before, none, 1000)
  var unknown = copy after
  for edit booking in unknown.bookings[before.bookings.size..] {
    if booking.guests.adults == 0 { booking.contact = "nobody's" }
  }

  blind = run(unknown, first.import_text, max_effort)
  if not first.papers.calls.is_empty() or not blind.papers.calls.is_empty() { return false }
  again = run(after, first.import_text, max_effort)
  if harm(first, again) != harm(first, blind) { return harm(first, again) > harm(first, blind) }

  // An upgrade may still be given to leave a row alone.
  nights_upgraded(again) > nights_upgraded(blind)
    and count_lost(first, again, _ => true) >= count_lost(first, blind, _ => true)
}

test "a new child's contact costs no bed, move, upgrade or row of another party" {
  set_time_limit(120s)
  expect not is_dearer_for_contact(each(0..seed_count), effort)
}
