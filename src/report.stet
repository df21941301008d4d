// What staff are told: the totals, whom to call before their boat leaves, who was upgraded, and
// what has changed since any previous import.
import printf
import unicode
import ./beds { Guests }
import ./change_list
import ./import_file { Row }
import ./lodge { Lodge }
import ./nights { Day, Nights }
import ./plan { Obstacle, Plan, Shortage, bookings_of }

// One thing to tell a party.
data Topic { party: Size, day: Day, bookings: List<Size>, label: Text, detail: Text }

pub fn needs_calls(plan: Plan) -> Bool {
  not (plan.unplaced.is_empty() and plan.moves.is_empty() and plan.broken_promises.is_empty())
}

pub fn render(lodge: Lodge, plan: Plan) -> Text {
  totals(lodge, plan) + "\n" + call_list(lodge, plan) + upgrades(lodge, plan) + changes(lodge, plan)
}

fn totals(lodge: Lodge, plan: Plan) -> Text {
  booked = lodge.bookings.sum(row => row.guests.total() * row.nights.count())
  placed = plan.placements.sum(row => row.guests.total() * row.nights.count())
  unplaced = plan.unplaced.sum(row => row.guests.total() * row.nights.count())
  "Read {lodge.bookings.size.with_noun("booking")}, {lodge.cabins.size.with_noun("cabin")}, "
    + "{lodge.closures.size.with_noun("closure")} and {lodge.promises.size.with_noun("promise")}.\n"
    + "Guest nights: {booked.with_commas()} booked, {placed.with_commas()} placed, "
    + "{unplaced.with_commas()} unplaced. Moves: {plan.moves.size.with_commas()}.\n"
}

fn call_list(lodge: Lodge, plan: Plan) -> Text {
  if not needs_calls(plan) { return "Nobody needs a call.\n" }

  calls =
    topics(lodge, plan).group_by(topic => (arrival(lodge, topic.party, topic.day), topic.party))
  var text = "{calls.size.with_noun("call")} to make, in order of arrival:\n"
  for (day, party) in calls.keys().sorted() {
    own = (calls.get((day, party)) else panic("it's a key")).sorted_by(topic => topic.day)
    heading =
      "{lodge.parties[party]}, arriving {nights.date_of(day)} ({contacts(lodge, party, own)})"
    text.add("\n{printf.replace_control_chars(heading)}\n")
    rows: List<List<Text>> =
      own.map(topic => ["", topic.label, lodge.references(topic.bookings), topic.detail])
    text.add(unicode.format_table(rows, []))
  }

  text
}

fn topics(lodge: Lodge, plan: Plan) -> List<Topic> {
  var found = List<Topic>()
  for row in plan.broken_promises {
    promise = lodge.promises[row.promise]
    cabin = lodge.cabins[promise.cabin].name
    found.push(Topic {
      party: lodge.bookings[promise.booking].party,
      day: row.nights.first,
      bookings: [promise.booking],
      label: "BROKEN PROMISE",
      detail: "{describe_nights(row.nights)}: {cabin} {describe_obstacle(lodge, row.reason)}",
    })
  }

  for row in plan.unplaced {
    reason = describe_shortage(lodge, row.reason)
    detail = "{describe_nights(row.nights)}: {describe_guests(row.guests)}; {reason}"
    found.push(Topic {
      party: row.party,
      day: row.nights.first,
      bookings: bookings_of(row.parts),
      label: "UNPLACED",
      detail,
    })
  }

  for row in plan.moves {
    (from, to) = (lodge.cabins[row.from].name, lodge.cabins[row.to].name)
    detail = "on {nights.date_of(row.day)}: {describe_guests(row.guests)} from {from} to {to}"
    found.push(Topic {
      party: row.party,
      day: row.day,
      bookings: row.bookings,
      label: "MOVE",
      detail,
    })
  }

  found
}

// The start of the party's visit that includes this day, which is when its boat leaves.
fn arrival(lodge: Lodge, party: Size, day: Day) -> Day {
  var first = day
  own = lodge.bookings.filter(booking => booking.party == party)
  for booking in own.sorted_by(booking => -booking.nights.end) {
    if booking.nights.end >= first { first = min(first, booking.nights.first) }
  }

  first
}

// Those of the bookings concerned, or else the first that the party has given.
fn contacts(lodge: Lodge, party: Size, about: [Topic]) -> Text {
  var given = Set.of(about.flat_map(topic => topic.bookings.map(at => lodge.bookings[at].contact)))
  given.retain(contact => not contact.is_empty())
  if given.size > 0 { return given.keys().join(", ") }
  other =
    lodge.bookings.first_where(booking => booking.party == party and not booking.contact.is_empty())
  other?.contact else "no contact given"
}

fn upgrades(lodge: Lodge, plan: Plan) -> Text {
  var rows = List<List<Text>>()
  for row in plan.placements.sorted_by(row => (row.nights.first, row.cabin)) {
    cabin = lodge.cabins[row.cabin]
    given = lodge.categories[cabin.category]
    for part in row.parts {
      booking = lodge.bookings[part.booking]
      sold = lodge.categories[booking.category]
      if sold.rank >= given.rank { continue }
      detail = "{describe_nights(part.nights)}: {sold.name} to {given.name} ({cabin.name})"
      rows.push(["", lodge.parties[row.party], booking.reference, detail])
    }
  }

  if rows.is_empty() { return "" }
  "\n{rows.size.with_noun("upgrade")}:\n{unicode.format_table(rows, [])}"
}

fn changes(lodge: Lodge, plan: Plan) -> Text {
  previous = lodge.previous else return ""
  found = change_list.between(
    previous.map(row => Row { labels: row.labels, nights: row.nights, guests: row.guests }),
    import_file.rows_of(lodge, plan),
  )

  lines = found.removed.map(row => change_line("REMOVE", row, "in {row.labels.cabin}"))
    + found.switched.map(
      switch => change_line(
        "SWITCH",
        switch.to,
        "from {switch.from.labels.cabin} to {switch.to.labels.cabin}",
      )
    )
    + found.added.map(row => change_line("ADD", row, "in {row.labels.cabin}"))
  if lines.is_empty() { return "\nNothing has changed since the previous import.\n" }
  "\n{lines.size.with_noun("change")} to the previous import:\n{unicode.format_table(lines, [])}"
}

fn change_line(action: Str, row: Row, place: Str) -> List<Text> {
  detail = "{describe_nights(row.nights)}: {describe_guests(row.guests)} {place}"
  ["", action, row.labels.party, row.labels.bookings, detail]
}

fn describe_nights(dates: Nights) -> Text {
  "{dates.count().with_noun("night")} from {nights.date_of(dates.first)}"
}

fn describe_guests(guests: Guests) -> Text {
  (adults, children) =
    (guests.adults.with_noun("adult"), guests.children.with_noun("child", "children"))
  if guests.children == 0 {
    adults
  } else if guests.adults == 0 {
    children
  } else {
    "{adults} and {children}"
  }
}

fn describe_shortage(lodge: Lodge, reason: Shortage) -> Text {
  match reason {
    :overbooked => "overbooked"
    :repairs => "overbooked during repairs"
    :held_empty(cabin, booking) => {
      (name, reference) = (lodge.cabins[cabin].name, lodge.bookings[booking].reference)
      "overbooked while {name} is held empty for {reference}"
    }
    :no_adult => "no adult of their party is booked"
    :no_fit => "too few suitable beds or adults, even in an empty lodge"
    :promise_too_small => "they would fit only without their promised cabin"
  }
}

fn describe_obstacle(lodge: Lodge, reason: Obstacle) -> Text {
  match reason {
    :closed => "is closed for repair"
    :promised_to(first) => "was promised to {lodge.bookings[first].reference} first"
    :cannot_fill => "is held empty, as they can't use it and have an adult in every cabin"
  }
}
