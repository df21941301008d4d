// Finds the rows of a previous import that staff can simply give another cabin.
import graph { Graph }
import unicode
import ./import_file { Row }
import ./lodge { Labels }

// One row, as the previous import had it and as the new one has it.
pub data Switch { from: Row, to: Row }

pub spec fn changes_only_cabin(switch: Switch) -> Bool {
  (from, to) = (switch.from, switch.to)
  from.nights == to.nights
    and from.guests == to.guests
    and unicode.name_key(from.labels.party) == unicode.name_key(to.labels.party)
    and unicode.name_key(from.labels.bookings) == unicode.name_key(to.labels.bookings)
}

// Whether the rows have the same cabin on some night.
pub spec fn clash(one: Row, other: Row) -> Bool {
  unicode.name_key(one.labels.cabin) == unicode.name_key(other.labels.cabin)
    and max(one.nights.first, other.nights.first) < min(one.nights.end, other.nights.end)
}

pub spec fn has_no_repeats<T: Exact>(items: [T]) -> Bool { items.all_distinct(item => item) }

pub spec fn use_each_row_once(pairs: [Switch]) -> Bool {
  pairs.all_distinct(pair => pair.from) and pairs.all_distinct(pair => pair.to)
}

spec fn are_pairs_of(pairs: [Switch], going: [Row], coming: [Row]) -> Bool {
  every pair in pairs {
    going.has(pair.from) and coming.has(pair.to) and changes_only_cabin(pair)
  }
}

// Returns the switches in the order to make them, once the other rows that go have been removed.
pub fn find(going: [Row], coming: [Row]) -> List<Switch> {
  claim are_pairs_of(result, going, coming)
  claim if has_no_repeats(going) and has_no_repeats(coming) { use_each_row_once(result) }
  claim every at in 0..result.size {
    every later in at..result.size { not clash(result[at].to, result[later].from) }
  }

  pairs = pair_up(going, coming)
  possible = without_rings(pairs)
  in_turn(waits_of(possible)).map(at => possible[at])
}

// Of rows that are alike, the first that goes is paired with the first that comes, and so on.
fn pair_up(going: [Row], coming: [Row]) -> List<Switch> {
  claim are_pairs_of(result, going, coming)
  claim if has_no_repeats(going) and has_no_repeats(coming) { use_each_row_once(result) }

  var unpaired = last_first_by_details(coming), pairs = List<Switch>()
  for at, from in going {
    invariant every pair in pairs { going[..at].has(pair.from) }
    invariant if has_no_repeats(going) { pairs.all_distinct(pair => pair.from) }
    invariant if has_no_repeats(coming) {
      pairs.all_distinct(pair => pair.to) and every _, rows in unpaired {
        has_no_repeats(rows) and every pair in pairs { not rows.has(pair.to) }
      }
    }

    invariant are_pairs_of(pairs, going, coming)
    invariant every details, rows in unpaired {
      every row in rows { coming.has(row) and has_details(row, details) }
    }

    edit alike = unpaired.get(details_of(from)) else continue
    to = alike.pop() else continue
    pairs.push(Switch { from, to })
  }

  pairs
}

fn last_first_by_details(rows: [Row]) -> Map<Row, List<Row>> {
  claim every details, alike in result {
    every row in alike { rows.has(row) and has_details(row, details) }
  }

  claim if has_no_repeats(rows) {
    every _, alike in result { has_no_repeats(alike) }
  }

  var found = Map<Row, List<Row>>()
  for at, row in reverse rows {
    invariant every details, alike in found {
      every other in alike { rows[at..].has(other) and has_details(other, details) }
    }

    invariant if has_no_repeats(rows) {
      every _, alike in found { has_no_repeats(alike) }
    }

    found.get_or_insert(details_of(row), []).push(row)
  }

  found
}

// All of a row but its cabin, which is what a switch leaves alone.
fn details_of(row: Row) -> Row {
  claim has_details(row, result)

  key = row.key()
  Row { ..key, labels: Labels { ..key.labels, cabin: "" } }
}

spec fn has_details(row: Row, details: Row) -> Bool {
  details.nights == row.nights
    and details.guests == row.guests
    and details.labels.cabin == ""
    and details.labels.party == unicode.name_key(row.labels.party)
    and details.labels.bookings == unicode.name_key(row.labels.bookings)
}

// For each switch, those that have to leave its new cabin first.
fn waits_of(pairs: [Switch]) -> List<List<Int>> {
  claim result.size == pairs.size
  claim every at in 0..pairs.size {
    every other in 0..pairs.size {
      if clash(pairs[at].to, pairs[other].from) { result[at].has(other) }
    }
  }

  leaving = List
    .filled_by(pairs.size, at => at)
    .group_by(at => unicode.name_key(pairs[at].from.labels.cabin))
  pairs.map(pair => {
    others = leaving.get(unicode.name_key(pair.to.labels.cabin)) else return []
    others.filter(at => pairs[at].from.nights.overlaps(pair.to.nights))
  })
}

// Switches that wait for each other in a ring can't all be made, so one is left to be removed and
// added. That is the longest, which is likeliest to be in other rings too, or else the first.
fn without_rings(pairs: [Switch]) -> List<Switch> {
  claim every pair in result { pairs.has(pair) }
  claim if use_each_row_once(pairs) { use_each_row_once(result) }

  waits = waits_of(pairs)
  (waits_for, positions) = (Graph.of_lists(waits), List.filled_by(pairs.size, at => at))
  var is_kept = List.filled(pairs.size, false)
  for at in positions.sorted_by(at => (pairs[at].to.nights.count(), -at)) {
    ahead = waits[at].filter(other => is_kept[other])

    // allow(slow-guard): it only looks at `ahead`, as the search then does.
    closes_ring = waits_for.reached_along(ahead, (_, next) => next == at or is_kept[next])[at]
    is_kept[at] = not closes_ring
  }

  positions.filter(at => is_kept[at]).map(at => pairs[at])
}

// The next is always the first that has nothing left to wait for.
fn in_turn(waits: [List<Int>]) -> List<Int> {
  claim is_in_turn(result, waits) and has_no_repeats(result)

  waiters = Graph.of_lists(waits).reversed()
  var has_left = List.filled(waits.size, false), order = List<Int>()
  var to_try = Heap.of(List.filled_by(waits.size, at => at), (a, b) => a < b)
  while to_try.pop((a, b) => a < b) is some(at) {
    invariant every made in order {
      has_left[made] and every other in waits[made] { 0 <= other < waits.size and has_left[other] }
    }

    if has_left[at] or not waits[at].all(other => has_left[other]) { continue }
    has_left[at] = true
    order.push(at)
    for waiter in waiters.successors(at) { to_try.push(waiter, (a, b) => a < b) }
  }

  order
}

spec fn is_in_turn(order: [Int], waits: [List<Int>]) -> Bool {
  (every made in order { 0 <= made < waits.size }) and every at in 0..order.size {
    every later in at..order.size { not waits[order[at]].has(order[later]) }
  }
}
