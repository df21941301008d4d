// Runs parties of several rooms twice, and asks who stays with whom. The rules are written here
// from the ticket's words, and judged by the two imports and the call list.
import random
import ./beds
import ./helpers/judge { is_here }
import ./helpers/runs { Run, run }
import ./helpers/samples { book, close, lodge_of, people, span }
import ./helpers/weddings { has_adults, positions, rows_with, seed_count, shuffled, wedding }
import ./lodge { Cabin, Lodge, Promise }

// Guests whose bookings a row joined stay in their cabin as one ends and the next begins, or else
// they get a call.
fn check_stays_are_joined(again: Run) {
  (sample, made) = (again.lodge, again.papers)
  for row in sample.previous else [] {
    hosts = row.bookings.filter(at => has_adults(sample, at))
    for at in 1..hosts.size {
      (ending, starting) = (hosts[at - 1], hosts[at])
      day = sample.bookings[starting].nights.first
      if sample.bookings[ending].nights.end != day { continue }
      stays_put = rows_with(made, ending, day - 1)
        .any(one => rows_with(made, starting, day).any(other => one.cabin == other.cabin))
      expect stays_put
        or made.moves.any(line => line.day == day and line.bookings.has(starting))
        or made.refusals.any(line => line.bookings.has(ending) or line.bookings.has(starting))
    }
  }
}

test "a second run never splits a joined stay with no call" {
  set_time_limit(120s)
  check_stays_are_joined(weddings.second_run(each(0..seed_count)))
}

test "the run after a second run reads who stays on in the same way" {
  again = weddings.second_run(each(984, 10_850))
  expect run(again.lodge, again.import_text, weddings.effort).import_text == again.import_text
}

test "a joined stay that has to move isn't given to another room on the next run" {
  var sample = lodge_of(List.filled(each(2, 3), (Size(samples.river), "double")))
  for dates in [span(1, 3), span(3, 5), span(0, 3)] { book(edit sample, 0, 1, dates, people(2)) }
  sample.promises.push(Promise { booking: 2, cabin: 1 })
  close(edit sample, 0, 3, 5)
  for cabin in 2..sample.cabins.size { close(edit sample, cabin, 0, 3) }
  previous = """
    {samples.short_import_header}
    C1,P0,1970-01-01,1970-01-04,2,0,B2
    C0,P0,1970-01-02,1970-01-06,2,0,B0 + B1
    """
  moved = run(sample, previous, weddings.effort)
  expect moved.papers.moves.map(line => line.from) == [0]

  again = run(sample, moved.import_text, weddings.effort)
  expect again.import_text == moved.import_text and again.papers.moves == moved.papers.moves
}

// Children who were booked alone are only with adults whom they were with on that night before.
// But if those of some night have cancelled, they may change on others too, to spare a move.
fn check_children_stay(again: Run) {
  (sample, previous) = (again.lodge, again.lodge.previous else [])
  for children in positions(sample.bookings.size).filter(at => not has_adults(sample, at)) {
    dates = sample.bookings[children].nights
    hosts = List.filled_by(dates.count(), at => {
      previous
        .filter(row => row.nights.has(dates.first + at) and row.bookings.has(children))
        .flat_map(row => row.bookings)
        .filter(
          host => has_adults(sample, host) and is_here(sample.bookings[host], dates.first + at)
        )
    })

    if hosts.any(had => had.is_empty()) { continue }
    for at, had in hosts {
      rows = rows_with(again.papers, children, dates.first + at)
      expect rows.all(row => row.bookings.any(host => had.has(host)))
    }
  }
}

// With so many suites and no promises, neither a bed nor a move depends on where the children are.
fn check_with_suites_to_spare(seed: Int) {
  var rng = random.new(seed + 1)
  sample = Lodge { ..wedding(seed), promises: [] }
  var after = weddings.changed(sample, edit rng)
  for at in 0..8 {
    layout = beds.Beds { adult_places: 20, places: 20 }
    after.cabins.push(Cabin { name: "Suite{at}", category: samples.suite, beds: layout })
  }

  first = run(sample, none, weddings.effort)
  if first.papers.calls.is_empty() {
    check_children_stay(run(after, first.import_text, weddings.effort))
  }
}

test "a second run never gives a child to other adults while cabins stand free" {
  set_time_limit(120s)
  check_with_suites_to_spare(each(0..seed_count))
}

// A party of families that arrive in any order. Returns their lodge with each family as one
// booking, and with some of the children booked apart.
fn families(seed: Int) -> (Lodge, Lodge) {
  var rng = random.new(seed)
  count = rng.between(2, 4)
  var whole = lodge_of(List.filled_by(count + rng.below(3), _ => {
    (Size(rng.below(2)), copy weddings.layouts[rng.below(weddings.layouts.size)])
  }))

  var apart = copy whole
  for family in 0..count {
    dates = span(rng.below(2), rng.between(2, 4))
    (guests, alone) = (people(rng.between(1, 2), rng.below(4) / 3), people(0, min(rng.below(3), 1)))
    book(edit whole, 0, 0, dates, guests.plus(alone))
    for part in [guests, alone].filter(part => part.total() > 0) {
      book(edit apart, 0, 0, dates, part)
      apart.bookings[apart.bookings.size - 1].contact = "family {family}"
    }
  }

  (whole, shuffled(apart, edit rng))
}

// The unplaced guest nights, the moves, and the cabin nights that are upgrades and in all.
fn score(made: Run) -> (Int, Int, Int, Int) {
  (sample, rows) = (made.lodge, made.papers.rows[..])
  (
    made.papers.refusals.sum(line => line.guests.total() * line.nights.count()),
    made.papers.moves.size,
    rows.sum(row => {
      is_upgrade = sample.categories[sample.cabins[row.cabin].category].rank > 1
      if is_upgrade { row.nights.count() } else { 0 }
    }),
    rows.sum(row => row.nights.count()),
  )
}

fn check_families(seed: Int) {
  (whole, apart) = families(seed)
  as_one = run(whole, none, Int.max_value())
  if not as_one.papers.calls.is_empty() { return }
  made = run(apart, none, Int.max_value())
  are_together = made.papers.rows.all(row => {
    Set.of(row.bookings.map(at => copy apart.bookings[at].contact)).size == 1
  })

  expect score(made) < score(as_one) or (score(made) == score(as_one) and are_together)

  for_strangers = Lodge {
    ..apart,
    bookings: apart.bookings.map(booking => lodge.Booking { ..booking, contact: "" }),
  }

  expect run(for_strangers, none, Int.max_value()).papers.calls == []
}

test "children booked apart are with their own family, unless that makes a worse plan" {
  set_time_limit(120s)
  check_families(each(0..seed_count))
}
