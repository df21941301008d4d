import ./audit
import ./beds { Guests }
import ./lodge { Promise }
import ./plan { BrokenPromise }
import ./helpers/samples { book, close, garden, lodge_of, part_of, people, river, row_of, span }

fn refusal(guests: Guests) -> Unplaced {
  dates = span(1, 4)
  Unplaced { party: 0, nights: dates, guests, reason: :no_fit, parts: [part_of(0, dates, guests)] }
}

// The lodge's only cabin is a double, and nobody is in it.
fn may_be_left_out(guests: Guests, category: Size) -> Bool {
  var sample = lodge_of([(category, "double")])
  book(edit sample, 0, river, span(1, 4), guests)
  audit.passes(sample, Plan { unplaced: [refusal(guests)] })
}

test may_be_left_out {
  people(1), river    => false
  people(1, 1), river => false
  people(9, 9), river => false
  people(1, 2), river => true
  people(0, 1), river => true
  people(2), garden   => true
}

test "guests can only be left out if the cabin is closed, in use or promised on every night" {
  var sample = lodge_of([(river, "double")])
  (closed, used, promised) = (each(0..5), each(0..5), each(0..5))
  if Set.of([closed, used, promised]).size < 3 { return }
  book(edit sample, 0, river, span(1, 4), people(2))
  book(edit sample, 0, river, span(used, used + 1), people(2))
  book(edit sample, 1, river, span(promised, promised + 1), people(0, 1))
  close(edit sample, 0, closed, closed + 1)
  sample.promises.push(Promise { booking: 2, cabin: 0 })
  expect passes(sample, Plan {
    placements: [row_of(0, [part_of(1, span(used, used + 1), people(2))])],
    unplaced: [refusal(people(2))],
  }) == ([closed, used, promised].sorted() == [1, 2, 3])
}

test "a plan that places nobody and breaks every promise is refused, whatever its excuse" {
  var sample = lodge_of([(river, "double")])
  book(edit sample, 0, river, span(1, 4), people(2))
  sample.promises.push(Promise { booking: 0, cabin: 0 })
  reason: plan.Obstacle = each(:closed, :promised_to(0), :cannot_fill)
  expect not audit.passes(sample, Plan {
    unplaced: [refusal(people(2))],
    broken_promises: [BrokenPromise { promise: 0, nights: span(1, 4), reason }],
  })
}

// A couple has no bed from night 1 to 4. Cabin 0 is promised to booking 1 and then to booking 2,
// and is otherwise as `fault` says.
type Fault = nothing | closed | in_use | promise_ends | lesser | too_small

fn may_be_told(reason: plan.Shortage, fault: Fault) -> Bool {
  var sample = lodge_of([(if fault is :lesser { garden } else { river }, "double")])
  guests = if fault is :too_small { people(1, 2) } else { people(2) }
  book(edit sample, 0, river, span(1, 4), guests)
  book(edit sample, 1, river, span(0, if fault is :promise_ends { 3 } else { 4 }), people(1, 2))
  book(edit sample, 2, river, span(1, 4), people(1, 2))
  sample.promises = [Promise { booking: 1, cabin: 0 }, Promise { booking: 2, cabin: 0 }]
  var made = Plan { unplaced: [Unplaced { ..refusal(guests), reason }] }
  if fault is :closed { close(edit sample, 0, 3, 4) }
  if fault is :in_use {
    made.placements.push(row_of(0, [part_of(1, span(2, 3), people(1))]))
  }

  reasons_are_true(sample, made)
}

test may_be_told {
  :held_empty(0, 1), :nothing      => true
  :held_empty(0, 2), :nothing      => false
  :held_empty(1, 1), :nothing      => false
  :held_empty(0, 1), :closed       => false
  :held_empty(0, 1), :in_use       => false
  :held_empty(0, 1), :promise_ends => false
  :held_empty(0, 1), :lesser       => false
  :held_empty(0, 1), :too_small    => false
  :overbooked, :nothing            => false
  :repairs, :closed                => false
  :overbooked, :lesser             => true
  :overbooked, :too_small          => true
  :no_fit, :nothing                => true
}
