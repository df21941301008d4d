// Judges a run by its import and its printed report alone, a night at a time. It is written from
// the rules in NOTES.md, and calls nothing of the planner's or the audit's.
import ../beds { Guests }
import ../lodge { Booking, Lodge, Promise }
import ../nights { Nights }
import ./papers { Imported, Move, Papers, Refusal, Upgrade }

// Returns the papers, for a test that has more to ask of them.
pub fn check_run(sample: Lodge, import_text: Str, report_text: Str) -> Papers {
  run = papers.read_back(sample, import_text, report_text)
  ends = sample.bookings.map(row => row.nights.end) + run.rows.map(row => row.nights.end)
  for night in -1..=(ends.max() else 0) {
    check_cabins(sample, run, night)
    check_promises(sample, run, night)
    check_upgrades(sample, run, night)
    for party in 0..sample.parties.size {
      check_headcount(sample, run, party, night)
      check_bookings(sample, run, party, night)
      check_moves(sample, run, party, night)
      check_promised_beds_are_used(sample, run, party, night)
    }
  }

  for cabin in 0..sample.cabins.size { check_no_cabin_is_wasted(sample, run, cabin) }
  for line in run.refusals { check_overbooking(sample, run, line) }
  for line in run.moves { check_move_is_needed(sample, run, line) }
  check_totals(sample, run)
  check_headings(sample, run)
  run
}

fn covers(dates: Nights, night: Int) -> Bool { dates.first <= night < dates.end }

pub fn is_closed(sample: Lodge, cabin: Int, night: Int) -> Bool {
  sample.closures.any(row => row.cabin == cabin and covers(row.nights, night))
}

pub fn is_here(booking: Booking, night: Int) -> Bool { covers(booking.nights, night) }

// The booking that has the first promise of this cabin for this night.
pub fn promised_to(sample: Lodge, cabin: Int, night: Int) -> Size? {
  sample.promises.first_where(
    row => row.cabin == cabin and is_here(sample.bookings[row.booking], night)
  )?.booking
}

// Children who were booked alone go with an adult, so any cabin that isn't lesser will do for them.
pub fn suits(sample: Lodge, booking: Booking, cabin: Int) -> Bool {
  category = sample.cabins[cabin].category
  (given, sold) = (sample.categories[category].rank, sample.categories[booking.category].rank)
  category == booking.category or given > sold or (given == sold and booking.guests.adults == 0)
}

fn rows_of(run: Papers, party: Int, night: Int) -> List<Imported> {
  run.rows.filter(row => row.party == party and covers(row.nights, night))
}

fn cabins_of(run: Papers, party: Int, night: Int) -> Set<Size> {
  Set.of(rows_of(run, party, night).map(row => row.cabin))
}

fn is_in(sample: Lodge, run: Papers, booking: Size, cabin: Int, night: Int) -> Bool {
  is_here(sample.bookings[booking], night)
    and run.rows.any(
      row => row.cabin == cabin and covers(row.nights, night) and row.bookings.has(booking)
    )
}

type Age = adult | child

fn heads(guests: Guests, age: Age) -> Int {
  if age is :adult { guests.adults } else { guests.children }
}

fn booked(sample: Lodge, party: Int, night: Int, age: Age) -> Int {
  here = sample.bookings.filter(row => row.party == party and is_here(row, night))
  here.sum(row => heads(row.guests, age))
}

fn refused(run: Papers, party: Int, night: Int, age: Age) -> Int {
  lines = run.refusals.filter(line => line.party == party and covers(line.nights, night))
  lines.sum(line => heads(line.guests, age))
}

fn check_cabins(sample: Lodge, run: Papers, night: Int) {
  for at, cabin in sample.cabins {
    inside = run.rows.filter(row => row.cabin == at and covers(row.nights, night))
    expect inside.size <= if is_closed(sample, at, night) { 0 } else { 1 }
    row = inside.first() else continue
    expect 1 <= row.guests.adults <= cabin.beds.adult_places
      and row.guests.adults + row.guests.children <= cabin.beds.places
    present = present_on(sample, row.bookings, night)
    expect present.count(booking => sample.bookings[booking].guests.adults > 0) == 1
    if promised_to(sample, at, night) is some(booking) {
      expect present.has(booking)
    } else {
      expect present.all(booking => suits(sample, sample.bookings[booking], at))
    }
  }
}

fn present_on(sample: Lodge, bookings: [Size], night: Int) -> List<Size> {
  bookings.filter(at => is_here(sample.bookings[at], night))
}

// The rows and lines that name only some of a party's bookings can't have more guests than those
// booked. With the totals right too, every booking's guests are then where it is named.
fn check_bookings(sample: Lodge, run: Papers, party: Int, night: Int) {
  refusals = run.refusals.filter(line => line.party == party and covers(line.nights, night))
  entries = rows_of(run, party, night)
      .map(row => (present_on(sample, row.bookings, night), row.guests))
    + refusals.map(line => (present_on(sample, line.bookings, night), line.guests))
  var subsets: List<List<Size>> = [[]]
  for at, booking in sample.bookings {
    if booking.party == party and is_here(booking, night) {
      subsets.append(subsets.map(others => others + [at]))
    }
  }

  for (named, guests) in entries {
    expect named.all(at => sample.bookings[at].party == party)
    expect guests.children >= named.count(at => sample.bookings[at].guests.adults == 0)
  }

  for subset in subsets {
    within = entries.filter(((named, _)) => named.all(at => subset.has(at)))
    for age in Age.all {
      expect within.sum(((_, guests)) => heads(guests, age))
        <= subset.sum(at => heads(sample.bookings[at].guests, age))
    }
  }
}

fn check_headcount(sample: Lodge, run: Papers, party: Int, night: Int) {
  for age in Age.all {
    placed = rows_of(run, party, night).sum(row => heads(row.guests, age))
    expect booked(sample, party, night, age) == placed + refused(run, party, night, age)
  }

  if booked(sample, party, night, :adult) == 0 { return }
  for line in run.refusals {
    if line.party == party and covers(line.nights, night) { expect line.guests.adults > 0 }
  }
}

// A promise is either kept or reported once, and not both.
fn check_promises(sample: Lodge, run: Papers, night: Int) {
  lines = run.breaches.filter(line => covers(line.nights, night))
  broken = sample.promises.filter(promise => {
    is_here(sample.bookings[promise.booking], night)
      and not is_in(sample, run, promise.booking, promise.cabin, night)
  })

  expect lines.map(line => (line.booking, line.cabin)).sorted()
    == broken.map(promise => (promise.booking, promise.cabin)).sorted()
  for line in lines {
    expect line.party == sample.bookings[line.booking].party
    first = promised_to(sample, line.cabin, night) else panic("it was promised")
    if is_closed(sample, line.cabin, night) {
      expect line.reason == "is closed for repair"
    } else if first != line.booking {
      expect line.reason == "was promised to {sample.bookings[first].reference} first"
    } else {
      expect line.reason.starts_with("is held empty")
      expect not run.rows.any(row => row.cabin == line.cabin and covers(row.nights, night))
    }
  }
}

// Nobody sleeps elsewhere, or goes without, if their promised cabins have a bed for everyone.
// Children who were booked alone count as their adults' own, unless several bookings have adults.
fn check_promised_beds_are_used(sample: Lodge, run: Papers, party: Size, night: Int) {
  own = List
    .filled_by(sample.bookings.size, at => Size(at))
    .filter(at => sample.bookings[at].party == party)
  here = present_on(sample, own, night)
  hosts = here.filter(at => sample.bookings[at].guests.adults > 0)
  if hosts.size > 1 and hosts.size < here.size { return }
  for host in hosts {
    family = here.filter(at => at == host or not hosts.has(at))
    rows = rows_of(run, party, night)
      .filter(row => promised_to(sample, row.cabin, night) is some(owner) and family.has(owner))
    layouts = rows.map(row => sample.cabins[row.cabin].beds)
    everyone = family.sum(at => sample.bookings[at].guests.total())

    // A cabin that was promised to children has one of them, who may take an adult's bed.
    adult_places = rows.sum(row => {
      layout = sample.cabins[row.cabin].beds
      children = family.count(
        at => at != host and sample.promises.has(Promise { booking: at, cabin: row.cabin })
      )
      min(layout.adult_places, layout.places - children)
    })

    if sample.bookings[host].guests.adults <= adult_places
        and everyone <= layouts.sum(layout => layout.places) {
      expect rows.sum(row => row.guests.total()) == everyone
    }
  }
}

fn check_moves(sample: Lodge, run: Papers, party: Int, day: Int) {
  lines = run.moves.filter(line => line.party == party and line.day == day)
  (before, after) = (rows_of(run, party, day - 1), rows_of(run, party, day))
  for line in lines {
    expect line.from != line.to and line.guests.adults + line.guests.children > 0
    expect line.bookings.all(at => sample.bookings[at].party == party)
    expect line.bookings.any(at => is_in(sample, run, at, line.to, day))
  }

  // Staff make the listed moves. Whoever still has to give up a bed is going home, or is unplaced.
  for age in Age.all {
    var evicted = 0
    for cabin in 0..sample.cabins.size {
      had = before.filter(row => row.cabin == cabin).sum(row => heads(row.guests, age))
      has = after.filter(row => row.cabin == cabin).sum(row => heads(row.guests, age))
      left = lines.filter(line => line.from == cabin).sum(line => heads(line.guests, age))
      came = lines.filter(line => line.to == cabin).sum(line => heads(line.guests, age))
      expect left <= had and came <= has
      evicted += max(had - left + came - has, 0)
    }

    departing = max(booked(sample, party, day - 1, age) - booked(sample, party, day, age), 0)
    expect evicted <= departing + refused(run, party, day, age)
  }

  // A party that gives up one cabin and takes another, with everyone placed, gets a call.
  if run.refusals.any(line => line.party == party) { return }
  (given_up, taken) = (cabins_of(run, party, day - 1), cabins_of(run, party, day))
  if not given_up.has_all(taken) and not taken.has_all(given_up) { expect not lines.is_empty() }
}

// Whether nobody has the cabin on this night, or a claim to it, apart from `party` itself.
fn is_free(sample: Lodge, run: Papers, cabin: Int, night: Int, party: Size?) -> Bool {
  not is_closed(sample, cabin, night)
    and promised_to(sample, cabin, night) is none
    and run.rows.all(
      row => row.party == party or row.cabin != cabin or not covers(row.nights, night)
    )
}

fn could_take(sample: Lodge, cabin: Int, line: Refusal, night: Int) -> Bool {
  named = present_on(sample, line.bookings, night).map(at => sample.bookings[at])
  an_adult_could_go = line.guests.adults > 1
    and named.any(booking => booking.guests.adults > 0 and suits(sample, booking, cabin))
  all_could_go = line.guests.adults == 1
    and line.guests.children < sample.cabins[cabin].beds.places
    and named.all(booking => suits(sample, booking, cabin))
  an_adult_could_go or all_could_go
}

// "Overbooked" names the first cabin that is held empty and could take some of the guests, if any.
fn check_overbooking(sample: Lodge, run: Papers, line: Refusal) {
  if not line.reason.starts_with("overbooked") { return }
  for night in line.nights.first..line.nights.end {
    reasons = List.filled_by(sample.cabins.size, cabin => cabin).filter_map(cabin => {
      owner = sample.bookings[try promised_to(sample, cabin, night)]
      is_empty = not is_closed(sample, cabin, night)
        and not run.rows.any(row => row.cabin == cabin and covers(row.nights, night))
      if not is_empty or not could_take(sample, cabin, line, night) { return none }
      "overbooked while {sample.cabins[cabin].name} is held empty for {owner.reference}"
    })

    if reasons.first() is some(expected) {
      expect line.reason == expected
    } else {
      expect line.reason is "overbooked" | "overbooked during repairs"
    }
  }
}

fn check_no_cabin_is_wasted(sample: Lodge, run: Papers, cabin: Int) {
  layout = sample.cabins[cabin].beds
  for line in run.refusals {
    for night in line.nights.first..line.nights.end {
      expect not (could_take(sample, cabin, line, night)
        and is_free(sample, run, cabin, night, none))
    }
  }

  // A party with one booking and no promise doesn't move if it could have had this cabin
  // throughout.
  for line in run.moves {
    [booking] = sample.bookings.filter(row => row.party == line.party) else continue
    if sample.promises.any(row => sample.bookings[row.booking] == booking) { continue }
    if suits(sample, booking, cabin) and layout.can_sleep(booking.guests) {
      expect any night in booking.nights.first..booking.nights.end {
        not is_free(sample, run, cabin, night, line.party)
      }
    }
  }
}

// When all of a cabin's guests move to an empty one, no cabin would have done for the party's
// whole time in both. This holds however many bookings the party has.
fn check_move_is_needed(sample: Lodge, run: Papers, line: Move) {
  is_whole = rows_of(run, line.party, line.day - 1)
    .any(row => row.cabin == line.from and row.guests == line.guests)
  if not is_whole or cabins_of(run, line.party, line.day - 1).has(line.to) { return }

  var spent = List<(Int, Imported)>()
  for (cabin, start, step) in [(line.from, line.day - 1, -1), (line.to, line.day, 1)] {
    var night = start
    while rows_of(run, line.party, night).first_where(row => row.cabin == cabin) is some(row) {
      spent.push((night, row))
      night += step
    }
  }

  for cabin, other in sample.cabins {
    expect not spent.all(((night, row)) => {
      row.cabin == cabin
        or (is_free(sample, run, cabin, night, none)
          and promised_to(sample, row.cabin, night) is none
          and other.beds.can_sleep(row.guests)
          and present_on(sample, row.bookings, night)
            .all(at => suits(sample, sample.bookings[at], cabin)))
    })
  }
}

fn check_upgrades(sample: Lodge, run: Papers, night: Int) {
  for at, booking in sample.bookings {
    for cabin, given in sample.cabins {
      is_better = sample.categories[given.category].rank > sample.categories[booking.category].rank
      listed = run.upgrades.count(
        line => line.booking == at and line.cabin == cabin and covers(line.nights, night)
      )
      expect listed == if is_better and is_in(sample, run, at, cabin, night) { 1 } else { 0 }
    }
  }
}

fn guest_nights(guests: Guests, dates: Nights) -> Int {
  (guests.adults + guests.children) * (dates.end - dates.first)
}

fn check_totals(sample: Lodge, run: Papers) {
  sold = sample.bookings.sum(row => guest_nights(row.guests, row.nights))
  placed = run.rows.sum(row => guest_nights(row.guests, row.nights))
  unplaced = run.refusals.sum(line => guest_nights(line.guests, line.nights))
  expect sold == placed + unplaced
  expect run.summary[1].replace(",", "")
    == "Guest nights: {sold} booked {placed} placed {unplaced} unplaced. Moves: {run.moves.size}."
  expect run.summary[2]
    == if run.calls.is_empty() {
      "Nobody needs a call."
    } else {
      "{run.calls.size.with_noun("call")} to make, in order of arrival:"
    }
}

// A call has to be made before the party's boat leaves, and staff have to be able to make it.
fn check_headings(sample: Lodge, run: Papers) {
  expect run.calls.map(call => call.arrival).is_sorted()
  expect Set.of(run.calls.map(call => (call.party, call.arrival))).size == run.calls.size
  for call in run.calls {
    own = sample.bookings.filter(row => row.party == call.party)
    last_day = call.days.max() else panic("a call is about something")
    expect not own.any(row => is_here(row, call.arrival - 1))
    expect call.days.all(day => day >= call.arrival)
    expect every night in call.arrival..=last_day { own.any(row => is_here(row, night)) }
    expect call.bookings.all(at => call.contacts.contains(sample.bookings[at].contact))
    expect (call.contacts == "no contact given") == own.all(row => row.contact.is_empty())
  }
}
