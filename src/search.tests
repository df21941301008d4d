import ./costs { Upheaval }
import ./helpers/samples { book, close, garden, lodge_of, people, river, span, suite }
import ./lodge { Lodge, Promise }

fn total_cost(sample: Lodge) -> Cost {
  var total = Cost {}
  for lodging in arrange(Season(sample)).lodgings { total = total.plus(lodging.cost) }
  total
}

test "an earlier arrival is upgraded so that a later one needn't move" {
  var sample = lodge_of([(river, "double"), (river, "double"), (suite, "double")])
  book(edit sample, 0, river, span(1, 3), people(2))
  book(edit sample, 1, river, span(2, 5), people(2))
  close(edit sample, 1, 1, 4)
  close(edit sample, 2, 4, 5)
  expect total_cost(sample) == Cost { outlay: Outlay { upgrade_nights: 2, cabin_nights: 5 } }
}

test "a couple moves rather than take the only cabin that a family fits in" {
  var sample = lodge_of([(river, "double"), (river, "double"), (suite, "2 doubles")])
  book(edit sample, 0, river, span(1, 5), people(2))
  book(edit sample, 1, suite, span(2, 4), people(1, 3))
  close(edit sample, 0, 3, 5)
  close(edit sample, 1, 1, 3)
  expect total_cost(sample) == Cost {
    upheaval: Upheaval { upsets: 1, moved_guests: 2 },
    outlay: Outlay { cabin_nights: 6 },
  }
}

// Fills every night of every cabin with a booking that suits it, and promises some of them theirs.
// So a perfect chart exists, with no slack at all.
fn sold_out(seed: Int) -> Lodge {
  var rng = random.new(seed)
  var sample =
    lodge_of(List.filled_by(6, cabin => (Size(if cabin < 3 { garden } else { river }), "double")))
  for cabin in 0..6 {
    var day = 0
    while day < 30 {
      end = min(day + rng.between(1, 6), 30)
      if rng.chance(0.2) {
        sample.promises.push(Promise { booking: sample.bookings.size, cabin })
      }

      book(
        edit sample,
        sample.bookings.size,
        sample.cabins[cabin].category,
        span(day, end),
        people(2),
      )
      day = end
    }
  }

  sample
}

test "a sold-out month is solved with no moves or upgrades" {
  set_time_limit(120s)
  expect total_cost(sold_out(each(0..10))) == Cost { outlay: Outlay { cabin_nights: 180 } }
}

test "a family gives up one of its cabins if that houses more guests in all" {
  var sample = lodge_of([(river, "double"), (river, "double + child bed")])
  book(edit sample, 0, river, span(0, 2), people(3))
  book(edit sample, 1, river, span(0, 2), people(2, 2))
  expect total_cost(sample).shortfall.unplaced == 4
}

// A couple stays for 40 nights in a lodge of three doubles, and two other couples come each night.
// The first is put in a different cabin every `spell` nights.
fn moves_once_patched(spell: Size) -> Int {
  var sample = lodge_of(List.filled(3, (Size(river), "double")))
  book(edit sample, 0, river, span(0, 40), people(2))
  for at in 0..80 {
    book(edit sample, 1 + at, river, span(at / 2, at / 2 + 1), people(2))
  }

  booked = Season(sample)
  var search = Search(booked, Int.max_value())
  legs: List<List<Share>> =
    List.filled_by(40, night => [Share { cabin: night / spell % 3, guests: people(2) }])
  search.chart.put(booked, 0, Lodging(booked, 0, legs))
  for stay in 1..booked.stays.size {
    search.chart.put(booked, stay, fitting.best_fit(booked, search.chart, stay, edit search.rng))
  }

  search.patch_all(20_000)
  expect search.chart.lodgings.all(own => own.cost.shortfall.unplaced == 0)
  search.chart.lodgings.sum(own => own.move_count())
}

expect moves_once_patched(each(1, 5, 20)) == 0

// A couple has the first cabin, and the second is empty.
fn can_swap_with(other: (Size, Text), is_promised: Bool) -> Bool {
  var sample = lodge_of([(river, "double"), other])
  book(edit sample, 0, river, span(0, 1), people(2))
  if is_promised { sample.promises.push(Promise { booking: 0, cabin: 0 }) }
  booked = Season(sample)
  var search = Search(booked, 0)
  search.chart.put(booked, 0, Lodging(booked, 0, [[Share { cabin: 0, guests: people(2) }]]))
  expect search.can_swap(0, 0, 1) == search.can_swap(0, 1, 0)
  search.can_swap(0, 0, 1)
}

test can_swap_with {
  (river, "double"), false  => true
  (suite, "2 bunks"), false => true
  (river, "double"), true   => false
  (river, "single"), false  => false
  (garden, "double"), false => false
}
