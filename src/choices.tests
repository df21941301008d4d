// Compares a second run for couples with trying every plan, in the order that the ticket gives.
import random
import ./helpers/judge { is_closed, is_here, suits }
import ./helpers/lodges { any_nights, night_count }
import ./helpers/runs { run }
import ./helpers/samples { book, close, lodge_of, people }
import ./lodge { Lodge }

// Each booking's cabin on one night.
type Night = List<Size?>

fn previous_night(sample: Lodge, night: Int) -> Night {
  previous = sample.previous else panic("there was one")
  List.filled_by(sample.bookings.size, at => {
    try previous.first_where(row => row.nights.has(night) and row.bookings.has(at))?.cabin
  })
}

fn may_use(sample: Lodge, booking: Size, cabin: Size, night: Int) -> Bool {
  is_here(sample.bookings[booking], night)
    and suits(sample, sample.bookings[booking], cabin)
    and not is_closed(sample, cabin, night)
}

// The ways to house most couples on a night, of those that keep the beds that we gave.
fn fullest(sample: Lodge, night: Int) -> List<Night> {
  var ways: List<Night> = [[]]
  for at, had in previous_night(sample, night) {
    stands = had is some(cabin) and may_use(sample, at, cabin, night)
    var longer = List<Night>()
    for way in ways {
      if not stands { longer.push(way + [none]) }
      for cabin in 0..sample.cabins.size {
        if may_use(sample, at, cabin, night) and not way.has(cabin) { longer.push(way + [cabin]) }
      }
    }

    ways = longer
  }

  fewest = ways.map(way => way.count(cabin => cabin is none)).min()
  ways.filter(way => way.count(cabin => cabin is none) == fewest)
}

fn interruptions(sample: Lodge, plan: [Night], at: Size) -> Int {
  dates = sample.bookings[at].nights
  has_bed = plan[dates.first..dates.end].map(night => night[at] is not none)
  var count = if has_bed.has(false) { 1 } else { 0 }
  for night in 1..has_bed.size {
    if has_bed[night] != has_bed[night - 1] { count += 1 }
  }

  count
}

fn move_on(plan: [Night], at: Size, day: Int) -> (Size, Size)? {
  (from, to) = (try plan[day - 1][at], try plan[day][at])
  if from == to { none } else { (from, to) }
}

// The unplaced couple nights, the new moves and interruptions, and the parties whose rows change.
fn score(sample: Lodge, before: [Night], plan: [Night]) -> (Int, Int, Int) {
  var unplaced = 0, upsets = 0, changed = 0
  for at, booking in sample.bookings {
    unplaced += plan[booking.nights.first..booking.nights.end].count(night => night[at] is none)
    upsets += max(interruptions(sample, plan, at) - interruptions(sample, before, at), 0)
    for day in 1..night_count {
      if move_on(plan, at, day) is some(move) and move_on(before, at, day) != move { upsets += 1 }
    }

    if plan.map(night => night[at]) != before.map(night => night[at]) { changed += 1 }
  }

  (unplaced, upsets, changed)
}

// Whether a couple could have had one cabin for their time on both sides of a move.
fn has_needless_move(sample: Lodge, plan: [Night]) -> Bool {
  any at in 0..sample.bookings.size {
    any day in 1..night_count {
      move_on(plan, at, day) is some((from, to)) and {
        first = (plan[..day].find_last_where(night => night[at] != from) else -1) + 1
        end = day + (plan[day..].find_where(night => night[at] != to) else night_count - day)
        any cabin in 0..sample.cabins.size {
          every night in first..end {
            may_use(sample, at, cabin, night)
              and (plan[night][at] == cabin or not plan[night].has(cabin))
          }
        }
      }
    }
  }
}

fn best_score(
  sample: Lodge,
  before: [Night],
  choices: [List<Night>],
  plan: [Night],
) -> (Int, Int, Int)? {
  if plan.size == night_count {
    return if has_needless_move(sample, plan) { none } else { score(sample, before, plan) }
  }

  choices[plan.size].filter_map(night => best_score(sample, before, choices, plan + [night])).min()
}

// Returns the score of a second run, and the best that any plan has.
pub fn scores(seed: Int, cabin_count: Size) -> ((Int, Int, Int), (Int, Int, Int)?) {
  var rng = random.new(seed)
  var sample = lodge_of(List.filled_by(cabin_count, _ => (Size(rng.below(2)), "double")))
  for party in 0..cabin_count + 2 {
    book(edit sample, party, rng.below(3) / 2, any_nights(edit rng), people(2))
  }

  close(edit sample, rng.below(cabin_count), rng.below(2), rng.between(2, 3))
  first = run(sample, none, Int.max_value())
  if rng.chance(0.5) {
    book(edit sample, cabin_count + 2, rng.below(2), any_nights(edit rng), people(2))
  }

  if rng.chance(0.5) { sample.closures[0].cabin = rng.below(cabin_count) }
  _ = sample.bookings.remove(rng.below(sample.bookings.size))

  again = run(sample, first.import_text, Int.max_value())
  made: List<Night> = List.filled_by(
    night_count,
    night => List.filled_by(sample.bookings.size, at => {
      again.papers.rows.first_where(row => row.nights.has(night) and row.bookings.has(at))?.cabin
    }),
  )

  before = List.filled_by(night_count, night => previous_night(again.lodge, night))
  choices = List.filled_by(night_count, night => fullest(again.lodge, night))
  (score(again.lodge, before, made), best_score(again.lodge, before, choices, []))
}

test "no plan for couples has fewer unplaced, then fewer new upsets, then fewer changed parties" (
  seed: u32,
) {
  set_time_limit(120s)
  (actual, best) = scores(seed, 3)
  expect actual == best
}
