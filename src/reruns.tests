// Runs generated lodges, changes their files as staff might, and runs them again. The rules about
// the previous import are written here from the ticket's words.
import random { Rng }
import ./beds { Guests }
import ./desk
import ./import_file
import ./judge { is_closed, is_here, promised_to, suits }
import ./lodge { Lodge, PreviousRow, Promise }
import ./model { any_nights }
import ./nights { date_of }
import ./papers { Papers }
import ./planner
import ./report
import ./samples { book, close, people, span }
import ./sheets { Sheet }

// `lodge` is as the program read it, and `edits` is the end of what it printed.
pub data Run { lodge: Lodge, import_text: Text, papers: Papers, edits: Text }

// Runs the lodge from its files, and checks every rule that holds with or without a previous
// import.
pub fn run(sample: Lodge, previous: Text?, max_effort: Int) -> Run {
  var files = samples.sheets_of(sample)
  files.previous = previous.map(text => Sheet { name: "previous", text })
  loaded = sheets.load(files) catch e { panic("{e.problems.join("; ")}") }
  made = planner.make_plan(loaded, max_effort)
  (import_text, printed) = (import_file.render(loaded, made), report.render(loaded, made))
  (calls, edits) = if previous is none { (printed[..], "") } else { last_paragraph(printed) }
  if previous is some(text) { desk.check_edits(text, edits, import_text) }
  Run { lodge: loaded, import_text, papers: judge.check_run(loaded, import_text, calls), edits }
}

fn last_paragraph(text: Str) -> (Str, Str) {
  size = (text.split_text("\n\n").last() else panic("there's always one")).size
  (text[..text.size - size], text[text.size - size..])
}

fn any_guests(edit rng: Rng) -> Guests {
  adults = rng.below(4)
  people(adults, rng.below(3) + if adults == 0 { 1 } else { 0 })
}

type Event =
  | sale
  | headcount
  | dates
  | category
  | party
  | closure
  | reopening
  | refit
  | promise
  | withdrawal

// Makes a few changes to the files, and perhaps a cancellation.
fn changed(sample: Lodge, edit rng: Rng) -> Lodge {
  var next = copy sample
  for _ in 0..rng.below(4) {
    (booking, cabin) = (rng.below(next.bookings.size), rng.below(next.cabins.size))
    match Event.all[rng.below(Event.all.size)] {
      :sale =>
        book(edit next, rng.below(6), rng.below(2), any_nights(edit rng), any_guests(edit rng))
      :headcount => next.bookings[booking].guests = any_guests(edit rng)
      :dates => next.bookings[booking].nights = any_nights(edit rng)
      :category => next.bookings[booking].category = rng.below(3)
      :party => next.bookings[booking].party = rng.below(next.parties.size)
      :closure => close(edit next, cabin, rng.below(2), rng.between(2, 4))
      :reopening => _ = next.closures.pop()
      :refit => next.cabins[cabin].beds = sample.cabins[rng.below(sample.cabins.size)].beds
      :promise => next.promises.push_unique(Promise { booking, cabin })
      :withdrawal => _ = next.promises.pop()
    }
  }

  if rng.chance(0.5) {
    cancelled = rng.below(next.bookings.size)
    _ = next.bookings.remove(cancelled)
    next.promises.retain(row => row.booking != cancelled)
    for edit row in next.promises {
      if row.booking > cancelled { row.booking -= 1 }
    }
  }

  next
}

// An import that pays no heed to any rule, but that of one row in a cabin at a time.
fn any_import(sample: Lodge, edit rng: Rng) -> Text {
  var text = "{samples.short_import_header}\n"
  for cabin in sample.cabins.map(row => row.name) + ["Gone"] {
    var day = rng.below(3) - 1
    while day < 4 {
      (end, guests) = (day + rng.between(1, 3), any_guests(edit rng))
      named = List.filled_by(rng.between(1, 3), _ => "B{rng.below(sample.bookings.size + 1)}")
      text.add("{cabin},P{rng.below(3)},{date_of(day)},{date_of(end)},")
      text.add("{guests.adults},{guests.children},{named.join(" + ")}\n")
      day = end + rng.below(2)
    }
  }

  text
}

// A row that stands on some night, with those of its guests who are still booked.
data Claim { cabin: Size, bookings: List<Size>, guests: Guests }

// Rows that mix parties, or two bookings with adults, are left out.
fn claim_of(sample: Lodge, row: PreviousRow, party: Int, night: Int) -> Claim? {
  cabin = try row.cabin
  bookings = row.bookings.filter(at => is_here(sample.bookings[at], night))
  booked = bookings.map(at => sample.bookings[at])
  guests = people(
    min(row.guests.adults, booked.sum(own => own.guests.adults)),
    min(row.guests.children, booked.sum(own => own.guests.children)),
  )

  is_theirs = if promised_to(sample, cabin, night) is some(owner) {
    bookings.has(owner)
  } else {
    booked.all(own => suits(sample, own, cabin))
  }

  stands = row.nights.has(night)
    and booked.all(own => own.party == party)
    and booked.count(own => own.guests.adults > 0) == 1
    and guests.adults > 0
    and not is_closed(sample, cabin, night)
    and sample.cabins[cabin].beds.can_sleep(guests)
    and is_theirs
  if stands { Claim { cabin, bookings, guests } } else { none }
}

// `is_as_booked` says whether a party's rows are still true to its bookings.
fn check_beds_are_kept(again: Run, is_as_booked: fn(Size) -> Bool) {
  (sample, rows) = (again.lodge, again.papers.rows[..])
  previous = sample.previous else panic("there was one")
  for party in 0..sample.parties.size {
    for night in 0..12 {
      claims = previous.filter_map(row => claim_of(sample, row, party, night))
      here = sample.bookings.filter(own => own.party == party and is_here(own, night))
      has_new_promise = any cabin in 0..sample.cabins.size {
        promised_to(sample, cabin, night) is some(owner)
          and sample.bookings[owner].party == party
          and not claims.any(own => own.cabin == cabin)
      }

      if has_new_promise { continue }
      placed = rows.filter(row => row.party == party and row.nights.has(night))
      if here.any(own => own.guests.adults == 0) {
        // A promise to children alone also decides which booking's adult joins them.
        picks_a_host = here.count(own => own.guests.adults > 0) > 1 and claims.any(own => {
          promised_to(sample, own.cabin, night) is some(owner)
            and sample.bookings[owner].guests.adults == 0
        })

        if picks_a_host or not is_as_booked(party) { continue }
        expect placed.sum(row => row.guests.adults) >= claims.sum(own => own.guests.adults)
        expect placed.sum(row => row.guests.children) >= claims.sum(own => own.guests.children)
        continue
      }

      for at, booking in sample.bookings {
        own = claims.filter(one => one.bookings == [at])
        if own.is_empty() { continue }
        adults = min(own.sum(one => one.guests.adults), booking.guests.adults)
        children = min(own.sum(one => one.guests.children), booking.guests.children)
        leaves_children = adults == booking.guests.adults and children < booking.guests.children
        if leaves_children or (children > 0 and own.size > adults) { continue }
        theirs = placed.filter(row => row.bookings.has(at))
        expect theirs.sum(row => row.guests.adults) >= adults
        expect theirs.sum(row => row.guests.children) >= children
      }
    }
  }
}

fn bookings_of(sample: Lodge, party: Str) -> List<(Text, nights.Nights, Guests)> {
  own = sample.bookings.filter(row => sample.parties[row.party] == party)
  own.map(row => (row.reference, row.nights, row.guests))
}

fn any_lodge(seed: Int) -> Lodge {
  match seed % 4 {
    0 => model.tangled_lodge(seed)
    1 => model.busy_lodge(seed)
    2 => model.overpromised_lodge(seed)
    else => model.lodge_with_long_stay(seed)
  }
}

// Returns the run after the files were changed.
fn check_second_run(seed: Int, max_effort: Int) -> Run {
  var rng = random.new(seed)
  before = any_lodge(seed)
  after = changed(before, edit rng)
  again = run(after, run(before, none, max_effort).import_text, max_effort)
  check_beds_are_kept(again, party => {
    name = again.lodge.parties[party]
    bookings_of(before, name) == bookings_of(after, name)
  })

  again
}

test "after any changes to the files, every rule is kept and so are the beds that we gave" (
  seed: u32,
) {
  set_time_limit(120s)
  _ = check_second_run(seed, each(0, 1000))
}

test "nothing in the previous import can make the new one break a rule" (seed: u32) {
  set_time_limit(120s)
  var rng = random.new(seed)
  sample = any_lodge(seed)
  effort = each(0, 1000)
  again = run(sample, any_import(sample, edit rng), effort)
  check_beds_are_kept(again, _ => false)
  check_own_import(again, effort)
}

fn check_own_import(first: Run, max_effort: Int) {
  again = run(first.lodge, first.import_text, max_effort)
  expect again.import_text == first.import_text
  expect again.papers.summary[1] == first.papers.summary[1]
    or again.papers.moves.size < first.papers.moves.size
}

// The same rows, with a `stay` column that names any bookings at all.
fn with_any_stays(import_text: Str, sample: Lodge, edit rng: Rng) -> Text {
  var text = "{samples.import_header}\n"
  for line in import_text.lines()[1..] {
    text.add("{line.split(',').list()[..7].join(",")},")
    for _ in 0..rng.below(6) {
      text.add("B{rng.below(sample.bookings.size + 1)}{if rng.chance(0.8) { " + " } else { "; " }}")
    }

    text.add("\n")
  }

  text
}

test "nor can anything in its stay column" (seed: u32) {
  set_time_limit(120s)
  var rng = random.new(seed)
  sample = any_lodge(seed)
  rows = if rng.chance(0.5) {
    any_import(sample, edit rng)
  } else {
    run(sample, none, 0).import_text
  }

  again = run(sample, with_any_stays(rows, sample, edit rng), 0)
  check_beds_are_kept(again, _ => false)
  check_own_import(again, 0)
}

test "a run on its own import changes nothing" (seed: u32) {
  set_time_limit(120s)
  effort = each(0, 1000)
  check_own_import(run(any_lodge(seed), none, effort), effort)
}

test "nor does a run on the import of a second run" (seed: u32) {
  set_time_limit(120s)
  effort = each(0, 1000)
  check_own_import(check_second_run(seed, effort), effort)
}

test "a row is one row though the order of its children's bookings changes along it" {
  check_own_import(run(any_lodge(3343), none, 500), 500)
}

// A booking is cancelled, another is sold and a cabin may close. No headcount changes.
fn resold(sample: Lodge, edit rng: Rng) -> Lodge {
  var next = copy sample
  book(edit next, 5, rng.below(2), any_nights(edit rng), people(rng.between(1, 3), rng.below(3)))
  _ = next.bookings.remove(rng.below(next.bookings.size))
  if rng.chance(0.5) {
    close(edit next, rng.below(4), rng.below(2), rng.between(2, 4))
  }

  next
}

fn run_resold(before: Lodge, seed: Int) -> Run {
  var rng = random.new(seed + 1)
  run(resold(before, edit rng), run(before, none, Int.max_value()).import_text, Int.max_value())
}

test "no plan that keeps the beds that we gave could leave fewer guests unplaced" (seed: u32) {
  set_time_limit(120s)
  again = run_resold(model.crowded_lodge(seed), seed)
  (sample, previous) = (again.lodge, again.lodge.previous else [])
  for night in 0..4 {
    owed = List.filled_by(sample.bookings.size, at => {
      claims = previous.filter_map(row => claim_of(sample, row, sample.bookings[at].party, night))
      (
        Size(at),
        people(claims.sum(own => own.guests.adults), claims.sum(own => own.guests.children)),
      )
    })

    expect model.fewest_unplaced(sample, night, 0, model.guests_on(sample, night), owed)
      == model.unplaced_on(again.papers, night)
  }
}

test "a party with children booked alone is only left out again if not all can fit" (seed: u32) {
  set_time_limit(120s)
  again = run_resold(model.lodge_with_lone_children(seed), seed)
  for night in 0..4 {
    fewest = model.fewest_unplaced(again.lodge, night, 0, model.guests_on(again.lodge, night))
    expect (fewest == 0) == (model.unplaced_on(again.papers, night) == 0)
  }
}

fn import_cut_down(rows: [PreviousRow], night: Int) -> Text {
  lines = rows.filter(row => row.nights.has(night)).map(row => {
    "{row.labels.cabin},{row.labels.party},{date_of(night)},{date_of(night + 1)},"
      + "{row.guests.adults},{row.guests.children},{row.labels.bookings}\n"
  })

  "{samples.short_import_header}\n{lines.join("")}"
}

fn check_against_nights_alone(seed: Int, max_effort: Int) {
  whole = check_second_run(seed, max_effort)
  for night in 0..12 {
    left_out = model.unplaced_on(whole.papers, night)
    if left_out == 0 { continue }
    previous = import_cut_down(whole.lodge.previous else [], night)
    alone = run(model.cut_down(whole.lodge, night), previous, max_effort)
    expect left_out <= model.unplaced_on(alone.papers, night)
  }
}

test "each night houses as many as when it's run alone with its previous rows" (seed: u32) {
  set_time_limit(120s)
  check_against_nights_alone(seed, each(0, 1000))
}

test "a guess at whose children a row has doesn't show a move that could be spared" {
  var rng = random.new(718)
  sample = any_lodge(718)
  check_own_import(run(sample, any_import(sample, edit rng), 300), 300)
  check_own_import(run(any_lodge(65_034), none, 300), 300)
}

// A full lodge of doubles whose bookings are all promised a cabin, picked by `seed`.
fn promised_afresh(stays: [nights.Nights], seed: Int) -> Lodge {
  var rng = random.new(seed), free_from = List.filled(4, 0)
  var sample = samples.lodge_of(List.filled(4, (Size(samples.river), "double")))
  for booking, dates in stays {
    free = List.filled_by(4, cabin => cabin).filter(cabin => free_from[cabin] <= dates.first)
    cabin = free[rng.below(free.size)]
    free_from[cabin] = dates.end
    book(edit sample, booking, samples.river, dates, people(2))
    sample.promises.push(Promise { booking, cabin })
  }

  sample
}

test "the changes can be made in turn when a full lodge's cabins are all dealt out again" (
  seed: u32,
) {
  set_time_limit(120s)
  var rng = random.new(seed), stays = List<nights.Nights>()
  for _ in 0..4 {
    var day = rng.below(2)
    while day < 7 {
      end = day + rng.between(1, 5)
      stays.push(span(day, end))
      day = end + rng.below(4) / 3
    }
  }

  stays.sort_by(dates => dates.first)
  lines = run(promised_afresh(stays, seed + 1), none, 0).import_text.lines().map(line => "{line}\n")
  var rows = copy lines[1..]
  rng.shuffle(edit rows)
  _ = run(promised_afresh(stays, seed + 2), lines[0] + rows.join(""), 0)
}
