// Runs parties of several rooms twice, and asks who stays with whom. The rules are written here
// from the ticket's words, and judged by the two imports and the call list.
import random { Rng }
import ./lodge { Lodge, Promise }
import ./model
import ./papers { Imported, Papers }
import ./reruns { Run, run }
import ./samples { book, close, lodge_of, people, span }

const seed_count = 300  // Faults here are rare, so these tests don't settle for a few lodges.
const effort = 1000
const layouts: List<Text> = ["double", "double + child bed", "double + child bed", "2 bunks"]

// Party 0 books a room, and perhaps more nights and children apart from it.
fn add_room(edit sample: Lodge, edit rng: Rng) {
  (start, category) = (sample.bookings.size, Size(rng.below(4) / 3))
  (first, guests) = (rng.below(2), people(rng.between(1, 2), rng.below(5) / 4))
  middle = 2 + rng.below(4) / 3
  end = middle + rng.below(3)
  book(edit sample, 0, category, span(first, middle), guests)
  if end > middle {
    later = if rng.chance(0.7) { guests } else { people(rng.between(1, 3)) }
    book(edit sample, 0, category, span(middle, end), later)
  }

  while rng.chance(0.35) {
    book(edit sample, 0, category, span(first, rng.between(middle, end)), people(0, 1))
  }

  contact = if rng.chance(0.6) { "guest {start}" } else if rng.chance(0.5) { "planner" } else { "" }
  for edit booking in sample.bookings[start..] { booking.contact = contact }
}

fn wedding(seed: Int) -> Lodge {
  var rng = random.new(seed)
  room_count = rng.between(1, 4)
  var sample = lodge_of(List.filled_by(room_count + rng.between(1, 5), _ => {
    (Size(rng.below(2)), copy layouts[rng.below(layouts.size)])
  }))

  for _ in 0..room_count { add_room(edit sample, edit rng) }
  if rng.chance(0.3) {
    book(edit sample, 1, 0, model.any_nights(edit rng), people(2))
  }

  if rng.chance(0.3) { close_one(edit sample, edit rng) }
  if rng.chance(0.2) {
    (booking, cabin) = (rng.below(sample.bookings.size), rng.below(sample.cabins.size))
    sample.promises.push(Promise { booking, cabin })
  }

  shuffled(sample, edit rng)
}

fn close_one(edit sample: Lodge, edit rng: Rng) {
  dates = model.any_nights(edit rng)
  close(edit sample, rng.below(sample.cabins.size), dates.first, dates.end)
}

// Keeps just these bookings, in this order.
fn with_bookings(sample: Lodge, order: [Size]) -> Lodge {
  Lodge {
    ..sample,
    bookings: order.map(at => copy sample.bookings[at]),
    promises: sample.promises.filter_map(row => Promise {
      ..row,
      booking: try order.find(row.booking),
    }),
  }
}

fn positions(count: Size) -> List<Size> { List.filled_by(count, at => Size(at)) }

fn shuffled(sample: Lodge, edit rng: Rng) -> Lodge {
  var order = positions(sample.bookings.size)
  rng.shuffle(edit order)
  with_bookings(sample, order)
}

fn check_sorting(sample: Lodge, seed: Int) {
  var rng = random.new(seed + 1)
  again = run(shuffled(sample, edit rng), run(sample, none, effort).import_text, effort)
  expect again.edits == "Nothing has changed since the previous import.\n"
}

test "sorting the reservations changes no row" {
  set_time_limit(120s)
  seed = each(0..seed_count)
  check_sorting(each(wedding(seed), model.tangled_lodge(seed)), seed)
}

// The party books another room or cancels a booking, or a cabin closes.
fn second_run(seed: Int) -> Run {
  var rng = random.new(seed + 1), sample = wedding(seed)
  first = run(sample, none, effort)
  match rng.below(4) {
    0 => close_one(edit sample, edit rng)
    1 => sample = with_bookings(sample, positions(sample.bookings.size)[1..])
    else => add_room(edit sample, edit rng)
  }

  run(shuffled(sample, edit rng), first.import_text, effort)
}

fn rows_with(papers: Papers, booking: Size, night: Int) -> List<Imported> {
  papers.rows.filter(row => row.nights.has(night) and row.bookings.has(booking))
}

fn has_adults(sample: Lodge, booking: Size) -> Bool { sample.bookings[booking].guests.adults > 0 }

// Guests whose bookings a row joined stay in their cabin as one ends and the next begins, or else
// they get a call.
fn check_stays_are_joined(again: Run) {
  (sample, made) = (again.lodge, again.papers)
  for row in sample.previous else [] {
    hosts = row.bookings.filter(at => has_adults(sample, at))
    for at in 1..hosts.size {
      (ending, starting) = (hosts[at - 1], hosts[at])
      day = sample.bookings[starting].nights.first
      stays_put = rows_with(made, ending, day - 1)
        .any(one => rows_with(made, starting, day).any(other => one.cabin == other.cabin))
      expect stays_put
        or made.moves.any(line => line.day == day and line.bookings.has(starting))
        or made.refusals.any(line => line.bookings.has(ending) or line.bookings.has(starting))
    }
  }
}

test "a second run never splits a joined stay with no call" {
  set_time_limit(120s)
  check_stays_are_joined(second_run(each(0..seed_count)))
}
