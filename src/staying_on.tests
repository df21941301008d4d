// Books a party's rooms over several rounds, and asks each run to remember who stays on.
import random { Rng }
import ./calendar { Calendar }
import ./helpers/runs { Run, run }
import ./helpers/samples { book, close, import_header, lodge_of, people, short_import_header, span }
import ./lodge { Lodge, Promise }
import ./strands

const seed_count = 300
const effort = 1000
const layouts: List<Text> = ["double", "double", "double + child bed", "2 bunks"]
const contacts: List<Text> = ["", "", "ana", "rui"]

// Most bookings begin or end on day 2 or 4, so there are many ways to join them.
fn add_booking(edit sample: Lodge, edit rng: Rng) {
  first = 2 * rng.below(3)
  guests = if rng.chance(0.25) {
    people(0, 1)
  } else {
    people(2 - rng.below(4) / 3, rng.below(4) / 3)
  }

  book(
    edit sample,
    rng.below(8) / 7,
    rng.below(5) / 4,
    span(first, first + 2 + rng.below(8) / 7),
    guests,
  )
  sample.bookings[sample.bookings.size - 1].contact = contacts[rng.below(contacts.size)]
}

fn play_round(edit sample: Lodge, edit rng: Rng) {
  for _ in 0..rng.between(1, 3) { add_booking(edit sample, edit rng) }
  (booking, cabin) = (rng.below(sample.bookings.size), rng.below(sample.cabins.size))
  first = 2 * rng.below(3)
  match rng.below(6) {
    0 => sample.promises.push_unique(Promise { booking, cabin })
    1 => if sample.bookings[booking].guests.adults > 0 {
      sample.bookings[booking].guests.children += 1
    }
    2 | 3 => close(edit sample, cabin, first, first + 2)
    4 => for all in 0..sample.cabins.size {
      if rng.chance(0.7) { close(edit sample, all, first, first + 2) }
    }
    else => {}
  }
}

fn last_round(seed: Int) -> Run {
  var rng = random.new(seed)
  var sample = lodge_of(List.filled_by(rng.between(2, 5), _ => {
    (Size(rng.below(2)), copy layouts[rng.below(layouts.size)])
  }))

  for _ in 0..2 { add_booking(edit sample, edit rng) }
  var made = run(sample, none, effort)
  for _ in 0..rng.between(1, 3) {
    play_round(edit sample, edit rng)
    made = run(sample, made.import_text, effort)
  }

  made
}

// The bookings that the run took for each stay, of the parties that have a row in the import.
fn stays_in(made: Run) -> Set<List<Size>> {
  var found = Set<List<Size>>()
  for party, own in strands.by_party(made.lodge, Calendar(made.lodge)) {
    if not made.papers.rows.any(row => row.party == party) { continue }
    for strand in own {
      found.add(Set.of(strand.groups.map(group => group.booking)).keys())
    }
  }

  found
}

// What a run on its own import does differently.
fn lapses(seed: Int) -> List<Text> {
  first = last_round(seed)
  again = run(first.lodge, first.import_text, effort)
  [
    ("stays", stays_in(again) == stays_in(first)),
    ("rows", again.import_text == first.import_text),
    ("moves", again.papers.moves == first.papers.moves),
  ].filter_map(((what, is_same)) => if is_same { none } else { Text(what) })
}

test "however a party was booked, the next run has the same stays, rows and moves" {
  set_time_limit(120s)
  expect lapses(each(0..seed_count)) == []
}

// B1 was joined to B2, which has B0's contact.
fn couple_and_friends(cabin_count: Size) -> Lodge {
  var sample = lodge_of(List.filled(cabin_count, (Size(samples.river), "double + child bed")))
  for dates in [span(0, 2), span(0, 2), span(2, 4)] { book(edit sample, 0, 0, dates, people(2)) }
  for at in [0, 2] { sample.bookings[at].contact = "ana" }
  sample
}

test "a stay that has no bed at all is still one stay when it gets one" {
  var sample = couple_and_friends(2)
  sample.promises.push(Promise { booking: 0, cabin: 0 })
  close(edit sample, 0, 2, 4)
  close(edit sample, 1, 0, 4)
  shut = run(sample, "{short_import_header}\nC1,P0,1970-01-01,1970-01-05,2,0,B1 + B2\n", effort)
  expect shut.import_text.lines()[1..] == ["C0,P0,1970-01-01,1970-01-03,2,0,B0,B1 + B2"]

  sample.closures = []
  expect run(sample, shut.import_text, effort).papers.rows.map(row => row.bookings) == [[0], [1, 2]]
}

test "the stay column is never a change, and doesn't prevent a switch" {
  var sample = couple_and_friends(3)
  cell = each("", "B0 + B2", "ask Ana")
  previous = """
    {import_header}
    C0,P0,1970-01-01,1970-01-03,2,0,B0,{cell}
    C1,P0,1970-01-01,1970-01-05,2,0,B1 + B2,{cell}
    """
  again = run(sample, previous, effort)
  expect again.edits == "Nothing has changed since the previous import.\n"
  expect again.import_text.lines().map(line => line.cut_last(',').1) == ["stay", "", "B1 + B2"]

  close(edit sample, 1, 1, 2)
  expect run(sample, previous, effort).edits.lines()[1..]
    == ["  SWITCH  P0  B1 + B2  4 nights from 1970-01-01: 2 adults from C1 to C2"]
}

test "an import whose stay cells are blank is read as one without the column" {
  made = last_round(each(0..20))
  rows = made.import_text.lines()[1..].map(line => line.cut_last(',').0)
  without = run(made.lodge, ([short_import_header] + rows).join("\n"), effort)
  blank = run(made.lodge, "{import_header}\n{rows.map(row => "{row},\n").join("")}", effort)
  expect (blank.import_text, blank.edits) == (without.import_text, without.edits)
}

test "the next run finds no bed that this one saw and turned down" { expect lapses(19_987) == [] }
