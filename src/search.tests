import ./lodge { Lodge, Promise }
import ./samples { book, close, garden, lodge_of, people, river, span, suite }

fn total_cost(sample: Lodge) -> Cost {
  var total = Cost {}
  for lodging in arrange(Season(sample)).lodgings { total = total.plus(lodging.cost) }
  total
}

test "an earlier arrival is upgraded so that a later one needn't move" {
  var sample = lodge_of([(river, "double"), (river, "double"), (suite, "double")])
  book(edit sample, 0, river, span(1, 3), people(2))
  book(edit sample, 1, river, span(2, 5), people(2))
  close(edit sample, 1, 1, 4)
  close(edit sample, 2, 4, 5)
  expect total_cost(sample) == Cost { upgrade_nights: 2, cabin_nights: 5 }
}

test "a couple moves rather than take the only cabin that a family fits in" {
  var sample = lodge_of([(river, "double"), (river, "double"), (suite, "2 doubles")])
  book(edit sample, 0, river, span(1, 5), people(2))
  book(edit sample, 1, suite, span(2, 4), people(1, 3))
  close(edit sample, 0, 3, 5)
  close(edit sample, 1, 1, 3)
  expect total_cost(sample) == Cost { upsets: 1, moved_guests: 2, cabin_nights: 6 }
}

// Fills every night of every cabin with a booking that suits it, and promises some of them theirs.
// So a perfect chart exists, with no slack at all.
fn sold_out(seed: Int) -> Lodge {
  var rng = random.new(seed)
  var sample =
    lodge_of(List.filled_by(6, cabin => (Size(if cabin < 3 { garden } else { river }), "double")))
  for cabin in 0..6 {
    var day = 0
    while day < 30 {
      end = min(day + rng.between(1, 6), 30)
      if rng.chance(0.2) {
        sample.promises.push(Promise { booking: sample.bookings.size, cabin })
      }

      book(
        edit sample,
        sample.bookings.size,
        sample.cabins[cabin].category,
        span(day, end),
        people(2),
      )
      day = end
    }
  }

  sample
}

test "a sold-out month is solved with no moves or upgrades" {
  set_time_limit(120s)
  expect total_cost(sold_out(each(0..10))) == Cost { cabin_nights: 180 }
}

test "a family gives up one of its cabins if that houses more guests in all" {
  var sample = lodge_of([(river, "double"), (river, "double + child bed")])
  book(edit sample, 0, river, span(0, 2), people(3))
  book(edit sample, 1, river, span(0, 2), people(2, 2))
  expect total_cost(sample).unplaced_nights == 4
}
