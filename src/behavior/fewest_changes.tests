// A second run changes no more rows than it has to. Small lodges of couples are compared with
// trying every plan, in the order that NOTES.md gives.
import random { Rng }
import ../helpers/cases { Rows, call_list }
import ../helpers/judge { is_closed, is_here, promised_to, suits }
import ../helpers/lodges { any_nights, night_count }
import ../helpers/papers { Imported }
import ../helpers/runs { rows_after, run }
import ../helpers/samples { book, close, give, lodge_of, people, river, span, suite }
import ../helpers/weddings { positions, wedding }
import ../lodge { Lodge }

test "an upgrade isn't taken back when a cancellation frees the cabin that was booked" {
  rows = Rows {
    cabins: """
      Boto,river double,2,1 double
      Tucano,canopy suite,3,1 king
      """,
    reservations: "B2,Silva,river double,2027-03-01,2027-03-04,2,0,",
    previous: """
      Boto,Haddad,2027-03-01,2027-03-04,2,0,B1
      Tucano,Silva,2027-03-01,2027-03-04,2,0,B2
      """,
  }

  expect call_list(rows) == """
    Read 1 booking, 2 cabins, 0 closures and 0 promises.
    Guest nights: 6 booked, 6 placed, 0 unplaced. Moves: 0.

    Nobody needs a call.

    1 upgrade:
      Silva  B2  3 nights from 2027-03-01: river double to canopy suite (Tucano)

    1 change to the previous import:
      REMOVE  Haddad  B1  3 nights from 2027-03-01: 2 adults in Boto

    """
}

test "a party keeps its upgrade though its name or dates are corrected" {
  var sample = lodge_of([(river, "double"), (suite, "double")])
  book(edit sample, 0, river, each(span(2, 5), span(1, 5), span(2, 4), span(3, 7)), people(2))
  give(edit sample, 1, [0], span(2, 5), people(2))
  if each(false, true) and edit sample.previous is some(previous) { previous[0].party = none }
  expect rows_after(sample) == [(0, 1, people(2))]
}

test "a family that outgrows its cabin gets a larger one" {
  var sample = lodge_of([(river, "double"), (river, "double"), (river, "double + child bed")])
  book(edit sample, 0, river, span(1, 3), people(2, 1))
  give(edit sample, 0, [0], span(1, 3), people(2))
  expect rows_after(sample) == [(0, 2, people(2, 1))]
}

test "a group that shrinks keeps the row that still fits it" {
  var sample = lodge_of(List.filled(3, (Size(river), "double")))
  book(edit sample, 0, river, span(1, 3), people(2))
  give(edit sample, 1, [0], span(1, 3), people(1))
  give(edit sample, 2, [0], span(1, 3), people(2))
  expect rows_after(sample) == [(0, 2, people(2))]
}

test "a group that loses one cabin keeps its other rows as they were" {
  var sample = lodge_of(List.filled(5, (Size(river), "double")))
  book(edit sample, 0, river, span(1, 3), people(5))
  for (cabin, adults) in [(1, 1), (2, 2), (3, 2)] {
    give(edit sample, cabin, [0], span(1, 3), people(adults))
  }

  close(edit sample, 2, 1, 3)
  rows = rows_after(sample)
  expect rows.size == 3 and rows.has((0, 1, people(1))) and rows.has((0, 3, people(2)))
}

test "a couple who become three get one cabin that sleeps them" {
  var sample = lodge_of([(river, "double"), (river, "double"), (river, "3 singles")])
  book(edit sample, 0, river, span(1, 3), people(3))
  give(edit sample, 0, [0], span(1, 3), people(2))
  expect rows_after(sample) == [(0, 2, people(3))]
}

test "a group's closed row is switched, though another of its rows has a spare bed" {
  var sample = lodge_of([(river, "3 singles"), (river, "single"), (suite, "double")])
  book(edit sample, 0, river, span(1, 3), people(3))
  give(edit sample, 0, [0], span(1, 3), people(2))
  give(edit sample, 1, [0], span(1, 3), people(1))
  close(edit sample, 1, 1, 2)
  expect rows_after(sample) == [(0, 0, people(2)), (0, 2, people(1))]
}

// Whether a cabin could take this row and leave the others as they are.
fn fits_somewhere(sample: Lodge, others: [Imported], row: Imported) -> Bool {
  any cabin in 0..sample.cabins.size {
    sample.cabins[cabin].beds.can_sleep(row.guests)
      and row.bookings.all(at => suits(sample, sample.bookings[at], cabin))
      and not others.any(other => other.cabin == cabin and other.nights.overlaps(row.nights))
      and every night in row.nights.first..row.nights.end {
        not is_closed(sample, cabin, night) and promised_to(sample, cabin, night) is none
      }
  }
}

// The party books a room, perhaps with a child booked apart. Returns the row that it would make.
fn add_one_row(edit sample: Lodge, edit rng: Rng) -> Imported {
  (start, dates) = (sample.bookings.size, span(rng.below(2), rng.between(2, 6)))
  (adults, children) = (rng.between(1, 2), rng.below(2))
  book(edit sample, 0, 0, dates, people(adults))
  if children > 0 { book(edit sample, 0, 0, dates, people(0, children)) }
  bookings = positions(sample.bookings.size)[start..].map(at => at)
  Imported { party: 0, cabin: 0, nights: dates, guests: people(adults, children), bookings }
}

// Closes the cabin of one row for a night, and returns that row.
fn close_one_row(edit sample: Lodge, rows: [Imported], edit rng: Rng) -> Imported {
  row = rows[rng.below(rows.size)]
  night = rng.between(row.nights.first, row.nights.end - 1)
  close(edit sample, row.cabin, night, night + 1)
  row
}

fn check_one_row_will_do(seed: Int) {
  var rng = random.new(seed + 1), sample = wedding(seed)
  first = run(sample, none, weddings.effort)
  if not first.papers.calls.is_empty() { return }
  row = if rng.chance(0.5) {
    add_one_row(edit sample, edit rng)
  } else {
    close_one_row(edit sample, first.papers.rows, edit rng)
  }

  // Where a row meets another, its guests may stay on, and one change could then make a move.
  others = first.papers.rows.filter(other => other != row)
  is_alone = others.all(other => {
    other.nights.first != row.nights.end and other.nights.end != row.nights.first
  })

  is_promised = sample.promises.any(promise => row.bookings.has(promise.booking))
  if is_promised or not is_alone or not fits_somewhere(sample, others, row) { return }
  again = run(sample, first.import_text, weddings.effort)
  expect again.papers.calls == [] and others.all(other => again.papers.rows.has(other))
}

test "if adding or switching one row will do, the other rows stay as they are" {
  set_time_limit(120s)
  check_one_row_will_do(each(0..2 * weddings.seed_count))
}

// Each booking's cabin on one night.
type Night = List<Size?>

fn previous_night(sample: Lodge, night: Int) -> Night {
  previous = sample.previous else panic("there was one")
  List.filled_by(sample.bookings.size, at => {
    try previous.first_where(row => row.nights.has(night) and row.bookings.has(at))?.cabin
  })
}

fn may_use(sample: Lodge, booking: Size, cabin: Size, night: Int) -> Bool {
  is_here(sample.bookings[booking], night)
    and suits(sample, sample.bookings[booking], cabin)
    and not is_closed(sample, cabin, night)
}

// The ways to house most couples on a night, of those that keep the beds that we gave.
fn fullest(sample: Lodge, night: Int) -> List<Night> {
  var ways: List<Night> = [[]]
  for at, had in previous_night(sample, night) {
    stands = had is some(cabin) and may_use(sample, at, cabin, night)
    var longer = List<Night>()
    for way in ways {
      if not stands { longer.push(way + [none]) }
      for cabin in 0..sample.cabins.size {
        if may_use(sample, at, cabin, night) and not way.has(cabin) { longer.push(way + [cabin]) }
      }
    }

    ways = longer
  }

  fewest = ways.map(way => way.count(cabin => cabin is none)).min()
  ways.filter(way => way.count(cabin => cabin is none) == fewest)
}

fn interruptions(sample: Lodge, plan: [Night], at: Size) -> Int {
  dates = sample.bookings[at].nights
  has_bed = plan[dates.first..dates.end].map(night => night[at] is not none)
  var count = if has_bed.has(false) { 1 } else { 0 }
  for night in 1..has_bed.size {
    if has_bed[night] != has_bed[night - 1] { count += 1 }
  }

  count
}

fn move_on(plan: [Night], at: Size, day: Int) -> (Size, Size)? {
  (from, to) = (try plan[day - 1][at], try plan[day][at])
  if from == to { none } else { (from, to) }
}

// The unplaced couple nights, the new moves and interruptions, and the parties whose rows change.
fn score(sample: Lodge, before: [Night], plan: [Night]) -> (Int, Int, Int) {
  var unplaced = 0, upsets = 0, changed = 0
  for at, booking in sample.bookings {
    unplaced += plan[booking.nights.first..booking.nights.end].count(night => night[at] is none)
    upsets += max(interruptions(sample, plan, at) - interruptions(sample, before, at), 0)
    for day in 1..night_count {
      if move_on(plan, at, day) is some(move) and move_on(before, at, day) != move { upsets += 1 }
    }

    if plan.map(night => night[at]) != before.map(night => night[at]) { changed += 1 }
  }

  (unplaced, upsets, changed)
}

// Whether a couple could have had one cabin for their time on both sides of a move.
fn has_needless_move(sample: Lodge, plan: [Night]) -> Bool {
  any at in 0..sample.bookings.size {
    any day in 1..night_count {
      move_on(plan, at, day) is some((from, to)) and {
        first = (plan[..day].find_last_where(night => night[at] != from) else -1) + 1
        end = day + (plan[day..].find_where(night => night[at] != to) else night_count - day)
        any cabin in 0..sample.cabins.size {
          every night in first..end {
            may_use(sample, at, cabin, night)
              and (plan[night][at] == cabin or not plan[night].has(cabin))
          }
        }
      }
    }
  }
}

fn best_score(
  sample: Lodge,
  before: [Night],
  choices: [List<Night>],
  plan: [Night],
) -> (Int, Int, Int)? {
  if plan.size == night_count {
    return if has_needless_move(sample, plan) { none } else { score(sample, before, plan) }
  }

  choices[plan.size].filter_map(night => best_score(sample, before, choices, plan + [night])).min()
}

// Returns the score of a second run, and the best that any plan has.
fn scores(seed: Int, cabin_count: Size) -> ((Int, Int, Int), (Int, Int, Int)?) {
  var rng = random.new(seed)
  var sample = lodge_of(List.filled_by(cabin_count, _ => (Size(rng.below(2)), "double")))
  for party in 0..cabin_count + 2 {
    book(edit sample, party, rng.below(3) / 2, any_nights(edit rng), people(2))
  }

  close(edit sample, rng.below(cabin_count), rng.below(2), rng.between(2, 3))
  first = run(sample, none, Int.max_value())
  if rng.chance(0.5) {
    book(edit sample, cabin_count + 2, rng.below(2), any_nights(edit rng), people(2))
  }

  if rng.chance(0.5) { sample.closures[0].cabin = rng.below(cabin_count) }
  _ = sample.bookings.remove(rng.below(sample.bookings.size))

  again = run(sample, first.import_text, Int.max_value())
  made: List<Night> = List.filled_by(
    night_count,
    night => List.filled_by(sample.bookings.size, at => {
      again.papers.rows.first_where(row => row.nights.has(night) and row.bookings.has(at))?.cabin
    }),
  )

  before = List.filled_by(night_count, night => previous_night(again.lodge, night))
  choices = List.filled_by(night_count, night => fullest(again.lodge, night))
  (score(again.lodge, before, made), best_score(again.lodge, before, choices, []))
}

test "no plan for couples has fewer unplaced, then fewer new upsets, then fewer changed parties" (
  seed: u32,
) {
  set_time_limit(120s)
  (actual, best) = scores(seed, 3)
  expect actual == best
}
