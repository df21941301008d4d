// Generates small lodges, and changes to their files.
import random { Rng }
import ../beds { Guests }
import ../lodge { Booking, Closure, Lodge, Promise }
import ../nights { date_of }
import ./judge { is_here }
import ./samples { book, close, lodge_of, people, span }

pub const night_count = 4

const layouts: List<Text> = ["single", "double", "double", "double + child bed", "2 bunks"]

pub fn any_nights(edit rng: Rng) -> nights.Nights {
  first = rng.below(night_count)
  span(first, first + 1 + rng.below(night_count - first))
}

// A lodge with a closure or two, and no bookings yet.
pub fn empty_lodge(edit rng: Rng, cabin_count: Size, kinds: [Text]) -> Lodge {
  var sample = lodge_of(
    List.filled_by(cabin_count, _ => (Size(rng.below(4)), copy kinds[rng.below(kinds.size)]))
  )
  for _ in 0..rng.below(4) {
    dates = any_nights(edit rng)
    close(edit sample, rng.below(cabin_count), dates.first, min(dates.end, dates.first + 2))
  }

  sample
}

// Three parties with up to eight bookings between them, some of which are for children alone.
pub fn tangled_lodge(seed: Int) -> Lodge {
  var rng = random.new(seed)
  var sample = empty_lodge(edit rng, rng.between(1, 7), layouts)
  for booking in 0..rng.between(1, 8) {
    adults = rng.below(4)
    guests = people(adults, rng.below(3) + if adults == 0 { 1 } else { 0 })
    book(edit sample, rng.below(3), rng.below(3), any_nights(edit rng), guests)
    if rng.chance(0.5) { sample.bookings[booking].contact = "555 010{rng.below(3)}" }
    while rng.chance(0.25) {
      sample.promises.push_unique(Promise { booking, cabin: rng.below(sample.cabins.size) })
    }
  }

  sample
}

// Ten nights, on which four parties come and go with up to 24 bookings.
pub fn busy_lodge(seed: Int) -> Lodge {
  var rng = random.new(seed)
  var sample = empty_lodge(edit rng, rng.between(4, 12), layouts)
  for booking in 0..rng.between(8, 24) {
    (first, adults) = (rng.below(7), rng.below(4))
    guests = people(adults, rng.below(2) + if adults == 0 { 1 } else { 0 })
    book(edit sample, rng.below(4), rng.below(2), span(first, first + rng.between(1, 4)), guests)
    while rng.chance(0.15) {
      sample.promises.push_unique(Promise { booking, cabin: rng.below(sample.cabins.size) })
    }
  }

  sample
}

pub fn crowded_lodge(seed: Int) -> Lodge {
  var rng = random.new(seed)
  var sample = empty_lodge(edit rng, 4, layouts)
  for party in 0..4 {
    book(
      edit sample,
      party,
      rng.below(2),
      any_nights(edit rng),
      people(1 + rng.below(3), rng.below(3)),
    )
  }

  sample
}

// One party has two bookings with adults and one or two for children alone, and there's a couple.
pub fn lodge_with_lone_children(seed: Int) -> Lodge {
  var rng = random.new(seed)
  var sample = empty_lodge(edit rng, 4, layouts)
  for at in 0..rng.between(3, 4) {
    guests = if at < 2 {
      people(1 + rng.below(2), rng.below(2))
    } else {
      people(0, 1 + rng.below(3))
    }

    dates = if rng.chance(0.5) { span(1, 3) } else { any_nights(edit rng) }
    book(edit sample, 0, rng.below(2), dates, guests)
  }

  book(edit sample, 1, rng.below(2), any_nights(edit rng), people(2))
  sample
}

// A group stays throughout, while up to twenty bookings of any kind come and go.
pub fn lodge_with_long_stay(seed: Int) -> Lodge {
  var rng = random.new(seed)
  var sample = empty_lodge(edit rng, rng.between(5, 10), layouts + ["3 singles"])
  book(edit sample, 0, 0, span(0, 12), people(rng.between(3, 6)))
  for booking in 1..=rng.between(8, 20) {
    (first, adults) = (rng.below(10), rng.below(4))
    guests = people(adults, rng.below(2) + if adults == 0 { 1 } else { 0 })
    book(edit sample, rng.below(5), rng.below(2), span(first, first + rng.between(1, 3)), guests)
    if rng.chance(0.15) {
      sample.promises.push(Promise { booking, cabin: rng.below(sample.cabins.size) })
    }
  }

  sample
}

// Most of the bookings are one party's, and their promises clash and compete for its adults.
pub fn overpromised_lodge(seed: Int) -> Lodge {
  var rng = random.new(seed)
  var sample = empty_lodge(edit rng, rng.between(2, 8), layouts + ["single + 3 child beds"])
  for booking in 0..rng.between(2, 7) {
    adults = if rng.chance(0.4) { 0 } else { rng.between(1, 3) }
    guests = people(adults, rng.below(4) + if adults == 0 { 1 } else { 0 })
    party = if rng.chance(0.8) { 0 } else { 1 }
    book(edit sample, party, rng.below(4), any_nights(edit rng), guests)
    while rng.chance(0.5) {
      sample.promises.push_unique(Promise { booking, cabin: rng.below(sample.cabins.size) })
    }
  }

  rng.shuffle(edit sample.promises)
  sample
}

pub fn any_lodge(seed: Int) -> Lodge {
  match seed % 4 {
    0 => tangled_lodge(seed)
    1 => busy_lodge(seed)
    2 => overpromised_lodge(seed)
    else => lodge_with_long_stay(seed)
  }
}

fn any_guests(edit rng: Rng) -> Guests {
  adults = rng.below(4)
  people(adults, rng.below(3) + if adults == 0 { 1 } else { 0 })
}

type Event =
  | sale
  | headcount
  | dates
  | category
  | party
  | closure
  | reopening
  | refit
  | promise
  | withdrawal

// Makes a few changes to the files, and perhaps a cancellation.
pub fn changed(sample: Lodge, edit rng: Rng) -> Lodge {
  var next = copy sample
  for _ in 0..rng.below(4) {
    (booking, cabin) = (rng.below(next.bookings.size), rng.below(next.cabins.size))
    match Event.all[rng.below(Event.all.size)] {
      :sale =>
        book(edit next, rng.below(6), rng.below(2), any_nights(edit rng), any_guests(edit rng))
      :headcount => next.bookings[booking].guests = any_guests(edit rng)
      :dates => next.bookings[booking].nights = any_nights(edit rng)
      :category => next.bookings[booking].category = rng.below(3)
      :party => next.bookings[booking].party = rng.below(next.parties.size)
      :closure => close(edit next, cabin, rng.below(2), rng.between(2, 4))
      :reopening => _ = next.closures.pop()
      :refit => next.cabins[cabin].beds = sample.cabins[rng.below(sample.cabins.size)].beds
      :promise => next.promises.push_unique(Promise { booking, cabin })
      :withdrawal => _ = next.promises.pop()
    }
  }

  if rng.chance(0.5) {
    cancelled = rng.below(next.bookings.size)
    _ = next.bookings.remove(cancelled)
    next.promises.retain(row => row.booking != cancelled)
    for edit row in next.promises {
      if row.booking > cancelled { row.booking -= 1 }
    }
  }

  next
}

// An import that pays no heed to any rule, but that of one row in a cabin at a time.
pub fn any_import(sample: Lodge, edit rng: Rng) -> Text {
  var text = "{samples.short_import_header}\n"
  for cabin in sample.cabins.map(row => row.name) + ["Gone"] {
    var day = rng.below(3) - 1
    while day < 4 {
      (end, guests) = (day + rng.between(1, 3), any_guests(edit rng))
      named = List.filled_by(rng.between(1, 3), _ => "B{rng.below(sample.bookings.size + 1)}")
      text.add("{cabin},P{rng.below(3)},{date_of(day)},{date_of(end)},")
      text.add("{guests.adults},{guests.children},{named.join(" + ")}\n")
      day = end + rng.below(2)
    }
  }

  text
}

// What is left of the files when they are cut down to one night.
pub fn cut_down(sample: Lodge, night: Int) -> Lodge {
  var alone = Lodge { ..sample, bookings: [], closures: [], promises: [] }
  var positions = Map<Size, Size>()
  for at, booking in sample.bookings {
    if not is_here(booking, night) { continue }
    positions[at] = alone.bookings.size
    alone.bookings.push(Booking { ..booking, nights: span(night, night + 1) })
  }

  for row in sample.closures {
    if row.nights.has(night) {
      alone.closures.push(Closure { ..row, nights: span(night, night + 1) })
    }
  }

  for row in sample.promises {
    if positions.get(row.booking) is some(booking) {
      alone.promises.push(Promise { ..row, booking })
    }
  }

  alone
}
