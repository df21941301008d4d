// Plays the staff who work down the printed list of changes. The rules for that list are written
// here from NOTES.md, as slowly and plainly as can be.
import ./papers { day_of }

// A row of an import. `stay` is all but its cabin, as the list of changes would give it.
data Entry { cabin: Text, stay: Text, first: Int, end: Int }

data Pair { from: Entry, to: Entry }

fn entries_of(import_text: Str) -> List<Entry> {
  import_text.lines()[1..].map(line => {
    [cabin, party, arrive, depart, adults, children, bookings, ..] =
      line.split(',').list() else panic("a row has seven cells before its stay")
    (first, end) = (day_of(arrive), day_of(depart))
    who = [(adults, "adult", "adults"), (children, "child", "children")]
      .filter(((number, _, _)) => number != "0")
      .map(((number, one, many)) => "{number} {if number == "1" { one } else { many }}")
    stay =
      "{party} {bookings} {(end - first).with_noun("night")} from {arrive}: {who.join(" and ")}"
    Entry { cabin, stay, first, end }
  })
}

fn clash(one: Entry, other: Entry) -> Bool {
  one.cabin == other.cabin and max(one.first, other.first) < min(one.end, other.end)
}

fn removal(row: Entry) -> Text { "REMOVE {row.stay} in {row.cabin}" }

fn switch(pair: Pair) -> Text {
  "SWITCH {pair.to.stay} from {pair.from.cabin} to {pair.to.cabin}"
}

fn addition(row: Entry) -> Text { "ADD {row.stay} in {row.cabin}" }

// As many as can be made, each time taking the first whose new cabin is free.
fn in_order(pairs: [Pair]) -> List<Pair> {
  var left = copy pairs, made = List<Pair>()
  while left.find_where(pair => not left.any(other => clash(pair.to, other.from))) is some(at) {
    made.push(left.remove(at))
  }

  made
}

fn expected_lines(before: [Entry], after: [Entry]) -> List<Text> {
  (going, coming) =
    (before.filter(row => not after.has(row)), after.filter(row => not before.has(row)))
  var pairs = List<Pair>()
  for at, from in going {
    earlier = going[..at].count(row => row.stay == from.stay)
    alike = coming.filter(row => row.stay == from.stay)
    if alike.get(earlier) is some(to) { pairs.push(Pair { from, to }) }
  }

  // The longest stays, and of those the first, are the last to be given the chance of a switch.
  var possible = List<Pair>()
  for pair in pairs.reversed().sorted_by(pair => pair.to.end - pair.to.first) {
    if in_order(possible + [pair]).size > possible.size { possible.push(pair) }
  }

  switched = in_order(pairs.filter(pair => possible.has(pair)))
  going.filter(row => not switched.any(pair => pair.from == row)).map(row => removal(row))
    + switched.map(pair => switch(pair))
    + coming.filter(row => not switched.any(pair => pair.to == row)).map(row => addition(row))
}

fn switches(line: Str, from: Entry, to: Entry) -> Bool {
  from.stay == to.stay and line == switch(Pair { from, to })
}

// Whatever the right list is, no line may book a cabin twice, and the last leaves the new import.
fn work_down(lines: [Text], before: [Entry], after: [Entry]) {
  var booked = copy before
  for line in lines {
    if booked.find_where(row => line == removal(row)) is some(at) {
      _ = booked.remove(at)
      continue
    }

    to = after.first_where(
      row => line == addition(row) or booked.any(from => switches(line, from, row))
    ) else panic("no such row: {line}")
    booked.retain(from => not switches(line, from, to))
    expect not booked.any(row => clash(row, to))
    booked.push(to)
  }

  expect booked.size == after.size and after.all(row => booked.has(row))
}

pub fn check_changes(previous: Str, changes: Str, import_text: Str) {
  (before, after) = (entries_of(previous), entries_of(import_text))
  lines = changes.lines()[1..].map(line => line.words().list().join(" "))
  work_down(lines, before, after)
  expect lines == expected_lines(before, after)
  expect changes.lines()[0]
    == if lines.is_empty() {
      "Nothing has changed since the previous import."
    } else {
      "{lines.size.with_noun("change")} to the previous import:"
    }
}
