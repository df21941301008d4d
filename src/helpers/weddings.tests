// Generates a party of several rooms, some of which book more nights, or children, separately.
import random { Rng }
import ../lodge { Lodge, Promise }
import ./lodges { any_nights }
import ./papers { Imported, Papers }
import ./runs { Run, run }
import ./samples { book, close, lodge_of, people, span }

pub const seed_count = 300  // Faults here are rare, so these tests don't settle for a few lodges.

pub const effort = 1000

pub const layouts: List<Text> = ["double", "double + child bed", "double + child bed", "2 bunks"]

// Party 0 books a room, and perhaps more nights and children apart from it.
fn add_room(edit sample: Lodge, edit rng: Rng) {
  (start, category) = (sample.bookings.size, Size(rng.below(4) / 3))
  (first, guests) = (rng.below(2), people(rng.between(1, 2), rng.below(5) / 4))
  middle = 2 + rng.below(4) / 3
  end = middle + rng.below(3)
  book(edit sample, 0, category, span(first, middle), guests)
  if end > middle {
    later = if rng.chance(0.7) { guests } else { people(rng.between(1, 3)) }
    book(edit sample, 0, category, span(middle, end), later)
  }

  while rng.chance(0.35) {
    book(edit sample, 0, category, span(first, rng.between(middle, end)), people(0, 1))
  }

  contact = if rng.chance(0.6) { "guest {start}" } else if rng.chance(0.5) { "planner" } else { "" }
  for edit booking in sample.bookings[start..] { booking.contact = contact }
}

pub fn wedding(seed: Int) -> Lodge {
  var rng = random.new(seed)
  room_count = rng.between(1, 4)
  var sample = lodge_of(List.filled_by(room_count + rng.between(1, 5), _ => {
    (Size(rng.below(2)), copy layouts[rng.below(layouts.size)])
  }))

  for _ in 0..room_count { add_room(edit sample, edit rng) }
  if rng.chance(0.3) { book(edit sample, 1, 0, any_nights(edit rng), people(2)) }

  if rng.chance(0.3) { close_one(edit sample, edit rng) }
  if rng.chance(0.2) {
    (booking, cabin) = (rng.below(sample.bookings.size), rng.below(sample.cabins.size))
    sample.promises.push(Promise { booking, cabin })
  }

  shuffled(sample, edit rng)
}

fn close_one(edit sample: Lodge, edit rng: Rng) {
  dates = any_nights(edit rng)
  close(edit sample, rng.below(sample.cabins.size), dates.first, dates.end)
}

// Keeps just these bookings, in this order.
fn with_bookings(sample: Lodge, order: [Size]) -> Lodge {
  Lodge {
    ..sample,
    bookings: order.map(at => copy sample.bookings[at]),
    promises: sample.promises.filter_map(row => Promise {
      ..row,
      booking: try order.find(row.booking),
    }),
  }
}

pub fn positions(count: Size) -> List<Size> { List.filled_by(count, at => Size(at)) }

pub fn shuffled(sample: Lodge, edit rng: Rng) -> Lodge {
  var order = positions(sample.bookings.size)
  rng.shuffle(edit order)
  with_bookings(sample, order)
}

// The party books another room or cancels a booking, or a cabin closes.
pub fn changed(before: Lodge, edit rng: Rng) -> Lodge {
  var sample = copy before
  match rng.below(4) {
    0 => close_one(edit sample, edit rng)
    1 => sample = with_bookings(sample, positions(sample.bookings.size)[1..])
    else => add_room(edit sample, edit rng)
  }

  shuffled(sample, edit rng)
}

pub fn second_run(seed: Int) -> Run {
  var rng = random.new(seed + 1)
  sample = wedding(seed)
  run(changed(sample, edit rng), run(sample, none, effort).import_text, effort)
}

pub fn rows_with(papers: Papers, booking: Size, night: Int) -> List<Imported> {
  papers.rows.filter(row => row.nights.has(night) and row.bookings.has(booking))
}

pub fn has_adults(sample: Lodge, booking: Size) -> Bool {
  sample.bookings[booking].guests.adults > 0
}
