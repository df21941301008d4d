// Books children for a party that has rooms already, and compares the second run with trying every
// plan in which nobody moves. The rules are written here from the ticket's words.
import random { Rng }
import ./helpers/judge { suits }
import ./helpers/lodges { any_nights }
import ./helpers/papers { Imported }
import ./helpers/runs { Run, run }
import ./helpers/samples { book, lodge_of, people, span }
import ./lodge { Lodge }

const seed_count = 300
const effort = 3000

const layouts: List<Text> = [
  "double", "double", "double + child bed", "double + child bed", "2 bunks",
]

// Party 0's rooms all have the second night, so none runs on from another.
fn add_room(edit sample: Lodge, edit rng: Rng) {
  (at, dates) = (sample.bookings.size, span(rng.below(2), rng.between(2, 4)))
  book(edit sample, 0, rng.below(4) / 3, dates, people(2 - rng.below(4) / 3))
  sample.bookings[at].contact = if rng.chance(0.8) { "guest {at}" } else { "planner" }
}

// The child has the contact and the nights of one of the rooms, but may come a night later. So no
// child runs on from another either.
fn add_child(edit sample: Lodge, edit rng: Rng) {
  rooms = sample.bookings.filter(row => row.party == 0 and row.guests.adults > 0)
  parent = rooms[rng.below(rooms.size)]
  first = if rng.chance(0.7) { parent.nights.first } else { 1 }
  book(edit sample, 0, parent.category, span(first, parent.nights.end), people(0, 1))
  sample.bookings[sample.bookings.size - 1].contact = parent.contact
}

fn add_strangers(edit sample: Lodge, edit rng: Rng) {
  book(edit sample, sample.parties.size, 0, any_nights(edit rng), people(2, rng.below(4) / 3))
}

// The lodge in one round, and in the next.
fn two_rounds(seed: Int) -> (Lodge, Lodge) {
  var rng = random.new(seed)
  var before = lodge_of(List.filled_by(rng.between(3, 5), _ => {
    (Size(rng.below(3) / 2), copy layouts[rng.below(layouts.size)])
  }))

  for _ in 0..rng.between(1, 3) { add_room(edit before, edit rng) }
  if rng.chance(0.3) { add_child(edit before, edit rng) }
  if rng.chance(0.4) { add_strangers(edit before, edit rng) }

  var after = copy before
  if rng.chance(0.3) { add_room(edit after, edit rng) }
  for _ in 0..=rng.below(3) / 2 { add_child(edit after, edit rng) }
  if rng.chance(0.6) { add_room(edit after, edit rng) }
  if rng.chance(0.3) { add_strangers(edit after, edit rng) }
  (before, after)
}

// Each booking's cabin, for all of its nights.
type Layout = List<Size>

// Returns none if some booking has several cabins.
fn layout_of(sample: Lodge, rows: [Imported]) -> Layout? {
  var found = Layout()
  for at in 0..sample.bookings.size {
    [cabin] =
      Set.of(rows.filter(row => row.bookings.has(at)).map(row => row.cabin)).keys() else return none
    found.push(cabin)
  }

  found
}

// The bookings that share a cabin with this one on some night, and this one itself.
fn company(sample: Lodge, layout: [Size], at: Size) -> List<Size> {
  List.filled_by(layout.size, other => Size(other)).filter(other => {
    layout[other] == layout[at]
      and sample.bookings[other].nights.overlaps(sample.bookings[at].nights)
  })
}

fn host_of(sample: Lodge, layout: [Size], at: Size) -> Size? {
  company(sample, layout, at).first_where(other => sample.bookings[other].guests.adults > 0)
}

fn keeps_the_rules(sample: Lodge, layout: [Size]) -> Bool {
  every at, booking in sample.bookings {
    inside = company(sample, layout, at).map(other => sample.bookings[other])
    inside.filter(row => row.guests.adults > 0) is [host]
      and host.party == booking.party
      and host.nights.first <= booking.nights.first
      and host.nights.end >= booking.nights.end
      and sample.cabins[layout[at]].beds.can_sleep(
        people(host.guests.adults, inside.sum(row => row.guests.children))
      )
  }
}

fn every_layout(sample: Lodge) -> List<Layout> {
  var ways: List<Layout> = [[]]
  for at, booking in sample.bookings {
    cabins = List.filled_by(sample.cabins.size, cabin => Size(cabin))
    ways = ways.flat_map(way => {
      cabins.filter(cabin => suits(sample, booking, cabin)).map(cabin => way + [cabin])
    })

    ways.retain(way => booking.guests.adults == 0 or host_of(sample, way, at) == at)
  }

  ways.filter(way => keeps_the_rules(sample, way))
}

fn is_upgraded(sample: Lodge, layout: [Size], at: Size) -> Bool {
  booking = sample.bookings[at]
  booking.guests.adults > 0 and sample.cabins[layout[at]].category != booking.category
}

fn upgrade_nights(sample: Lodge, layout: [Size], party: Size) -> Int {
  List.filled_by(layout.size, at => at).sum(at => {
    booking = sample.bookings[at]
    if booking.party == party and is_upgraded(sample, layout, at) {
      booking.nights.count()
    } else {
      0
    }
  })
}

// Whether `other` costs nothing that comes before the contact, where `made` doesn't. `had` is the
// layout of the first round's bookings.
fn is_as_good(sample: Lodge, had: [Size], made: [Size], other: [Size]) -> Bool {
  own_cabins = List
    .filled_by(other.size, at => at)
    .filter(at => sample.bookings[at].party == 0)
    .map(at => other[at])
  (every party in 0..sample.parties.size {
    upgrade_nights(sample, other, party) <= upgrade_nights(sample, made, party)
  })
    and every at, cabin in had {
      if sample.bookings[at].party != 0 {
        other[at] == made[at]
      } else if sample.bookings[at].guests.adults == 0 {
        host_of(sample, other, at) == host_of(sample, had, at)
      } else {
        // An upgrade may be handed on within the party, but isn't taken back to pay for another.
        not is_upgraded(sample, had, at) or is_upgraded(sample, other, at) or own_cabins.has(cabin)
      }
    }
}

// The nights that new children are away from their contact, and then the rooms that change. Those
// only count for one new child, since the search can miss a plan that takes two changes at once.
fn score(sample: Lodge, had: [Size], layout: [Size]) -> (Int, Int) {
  var away = 0, changed = 0
  for at, booking in sample.bookings {
    host = host_of(sample, layout, at) else panic("everyone is with an adult")
    if at >= had.size {
      if sample.bookings[host].contact != booking.contact { away += booking.nights.count() }
    } else if host == at {
      is_same = layout[at] == had[at] and company(sample, layout, at) == company(sample, had, at)
      if not is_same { changed += 1 }
    }
  }

  child_count = sample.bookings[had.size..].count(row => row.guests.adults == 0)
  (away, if child_count == 1 { changed } else { 0 })
}

// The layouts that the second run should rather have made.
fn better_layouts(seed: Int, max_effort: Int) -> List<Layout> {
  (before, after) = two_rounds(seed)
  first = run(before, none, 1000)
  again = run(after, first.import_text, max_effort)
  if not first.papers.calls.is_empty() or not again.papers.calls.is_empty() { return [] }
  had = layout_of(before, first.papers.rows) else return []
  made = layout_of(after, again.papers.rows) else return []
  if not keeps_the_rules(before, had) or not keeps_the_rules(after, made) { return [] }
  every_layout(after).filter(other => {
    is_as_good(after, had, made, other) and score(after, had, other) < score(after, had, made)
  })
}

test "new children are with their contact if they can be, and no more rows change than that takes" {
  set_time_limit(120s)
  expect better_layouts(each(0..seed_count), effort) == []
}

fn count_lost(first: Run, again: Run, is_counted: fn(Size) -> Bool) -> Int {
  first.papers.rows.count(row => is_counted(row.party) and not again.papers.rows.has(row))
}

// The unplaced guest nights, the moves and the other parties' rows that went.
fn harm(first: Run, again: Run) -> (Int, Int, Int) {
  (
    again.papers.refusals.sum(line => line.guests.total() * line.nights.count()),
    again.papers.moves.size,
    count_lost(first, again, party => party != 0),
  )
}

fn nights_upgraded(made: Run) -> Int {
  made.papers.upgrades.sum(line => {
    if made.lodge.bookings[line.booking].guests.adults > 0 { line.nights.count() } else { 0 }
  })
}

// Whether the second run costs more than it would if the new children's contact matched nobody's.
fn is_dearer_for_contact(seed: Int, max_effort: Int) -> Bool {
  (before, after) = two_rounds(seed)
  first = run(before, none, 1000)
  var unknown = copy after
  for edit booking in unknown.bookings[before.bookings.size..] {
    if booking.guests.adults == 0 { booking.contact = "nobody's" }
  }

  blind = run(unknown, first.import_text, max_effort)
  if not first.papers.calls.is_empty() or not blind.papers.calls.is_empty() { return false }
  again = run(after, first.import_text, max_effort)
  if harm(first, again) != harm(first, blind) { return harm(first, again) > harm(first, blind) }

  // An upgrade may still be given to leave a row alone.
  nights_upgraded(again) > nights_upgraded(blind)
    and count_lost(first, again, _ => true) >= count_lost(first, blind, _ => true)
}

test "a new child's contact costs no bed, move, upgrade or row of another party" {
  set_time_limit(120s)
  expect not is_dearer_for_contact(each(0..seed_count), effort)
}
