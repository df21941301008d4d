// Finds the rows of a previous import that staff can simply give another cabin.
import graph { Graph }
import unicode
import ./import_file { Row }
import ./lodge { Labels }

// One stay, as the previous import had it and as the new one has it.
pub data Switch { from: Row, to: Row }

// Returns the switches in the order to make them, once the other rows that go have been removed.
pub fn find(going: [Row], coming: [Row]) -> List<Switch> {
  pairs = pair_up(going, coming)
  possible = without_rings(pairs)
  in_turn(waits_of(possible)).map(at => possible[at])
}

// Of rows that are alike, the first that goes is paired with the first that comes, and so on.
fn pair_up(going: [Row], coming: [Row]) -> List<Switch> {
  var unpaired = coming.reversed().group_by(row => stay_of(row)), pairs = List<Switch>()
  for from in going {
    edit alike = unpaired.get(stay_of(from)) else continue
    to = alike.pop() else continue
    pairs.push(Switch { from, to })
  }

  pairs
}

fn stay_of(row: Row) -> Row {
  key = row.key()
  Row { ..key, labels: Labels { ..key.labels, cabin: "" } }
}

// For each switch, those that have to leave its new cabin first.
fn waits_of(pairs: [Switch]) -> List<List<Int>> {
  leaving = List
    .filled_by(pairs.size, at => at)
    .group_by(at => unicode.name_key(pairs[at].from.labels.cabin))
  pairs.map(pair => {
    others = leaving.get(unicode.name_key(pair.to.labels.cabin)) else return []
    others.filter(at => pairs[at].from.nights.overlaps(pair.to.nights))
  })
}

// Switches that wait for each other in a ring can't all be made, so one is left to be removed and
// added. That is the longest stay, which is likeliest to be in other rings too, or else the first.
fn without_rings(pairs: [Switch]) -> List<Switch> {
  waits = waits_of(pairs)
  (waits_for, positions) = (Graph.of_lists(waits), List.filled_by(pairs.size, at => at))
  var is_kept = List.filled(pairs.size, false)
  for at in positions.sorted_by(at => (pairs[at].to.nights.count(), -at)) {
    ahead = waits[at].filter(other => is_kept[other])
    closes_ring = waits_for.reached_along(ahead, (_, next) => next == at or is_kept[next])[at]
    is_kept[at] = not closes_ring
  }

  positions.filter(at => is_kept[at]).map(at => pairs[at])
}

// The next is always the first that has nothing left to wait for.
fn in_turn(waits: [List<Int>]) -> List<Int> {
  waiters = Graph.of_lists(waits).reversed()
  var has_left = List.filled(waits.size, false), order = List<Int>()
  var to_try = Heap.of(List.filled_by(waits.size, at => at), (a, b) => a < b)
  while to_try.pop((a, b) => a < b) is some(at) {
    if has_left[at] or not waits[at].all(other => has_left[other]) { continue }
    has_left[at] = true
    order.push(at)
    for waiter in waiters.successors(at) { to_try.push(waiter, (a, b) => a < b) }
  }

  order
}
