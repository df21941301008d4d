// Reads back the two things that leave the program, the import and the printed report, so that a
// test can judge a run by what staff and the new system really get.
import csv
import time
import ../beds { Guests }
import ../lodge { Lodge }
import ../nights { Nights }
import ./samples { people, span }

// The numbers are positions in the lodge's lists.
pub data Imported { party: Size, cabin: Size, nights: Nights, guests: Guests, bookings: List<Size> }

pub data Refusal { party: Size, nights: Nights, guests: Guests, bookings: List<Size>, reason: Text }

pub data Move { party: Size, day: Int, from: Size, to: Size, guests: Guests, bookings: List<Size> }

pub data Breach { party: Size, booking: Size, cabin: Size, nights: Nights, reason: Text }

// A heading in the call list, with the days and bookings of the lines below it.
pub data Call {
  party: Size,
  arrival: Int,
  contacts: Text,
  days: List<Int> = [],
  bookings: List<Size> = [],
}

pub data Upgrade { booking: Size, cabin: Size, nights: Nights }

pub data Papers {
  rows: List<Imported>,
  summary: List<Text> = [],  // the report's lines that aren't part of a list
  calls: List<Call> = [],
  refusals: List<Refusal> = [],
  moves: List<Move> = [],
  breaches: List<Breach> = [],
  upgrades: List<Upgrade> = [],
}

data ImportRow {
  cabin: Text,
  party: Text,
  arrive: Text,
  depart: Text,
  adults: Size,
  children: Size,
  bookings: Text,
}

ImportRow is csv.Csv

pub fn read_back(sample: Lodge, import_text: Str, report_text: Str) -> Papers {
  rows = csv.decode<ImportRow>(import_text, ',').map(row => Imported {
    party: party_named(sample, row.party),
    cabin: cabin_named(sample, row.cabin),
    nights: span(day_of(row.arrive), day_of(row.depart)),
    guests: people(row.adults, row.children),
    bookings: bookings_named(sample, row.bookings),
  })

  var found = Papers { rows }
  for line in report_text.lines().filter(line => not line.is_empty()) {
    if line.starts_with("  ") {
      found.add_entry(sample, line)
    } else if line.contains(", arriving ") {
      (name, rest) = halves(line, ", arriving ")
      (date, contacts) = halves(rest.trim_suffix(")"), " (")
      found.calls.push(Call { party: party_named(sample, name), arrival: day_of(date), contacts })
    } else {
      found.summary.push(line)
    }
  }

  found
}

fn Papers.add_entry(edit self, sample: Lodge, line: Str) {
  [label, references, detail] = line.split_text("  ")
      .map(cell => cell.trim())
      .filter(cell => not cell.is_empty())
    else panic("an entry has three columns: {line}")
  bookings = bookings_named(sample, references)
  (when, what) = halves(detail, ": ")
  if label is not "UNPLACED" | "MOVE" | "BROKEN PROMISE" {
    [booking] = bookings else panic("an upgrade is for one booking")
    (categories, name) = halves(what.trim_suffix(")"), " (")
    (sold, cabin) = (sample.bookings[booking], cabin_named(sample, name))
    given = sample.categories[sample.cabins[cabin].category]
    expect label == sample.parties[sold.party]
    expect categories == "{sample.categories[sold.category].name} to {given.name}"
    @upgrades.push(Upgrade { booking, cabin, nights: nights_of(when) })
    return
  }

  edit call = @calls.last() else panic("an entry comes under a heading")
  party = call.party
  call.days.push(day_of(when.last_bytes(10)))
  call.bookings.extend(bookings)
  if label == "UNPLACED" {
    (who, reason) = halves(what, "; ")
    guests = guests_of(who)
    @refusals.push(Refusal { party, nights: nights_of(when), guests, bookings, reason })
  } else if label == "MOVE" {
    (who, route) = halves(what, " from ")
    (from, to) = halves(route, " to ")
    @moves.push(Move {
      party,
      day: day_of(when.trim_prefix("on ")),
      from: cabin_named(sample, from),
      to: cabin_named(sample, to),
      guests: guests_of(who),
      bookings,
    })
  } else {
    [booking] = bookings else panic("a promise is to one booking")
    (name, reason) = halves(what, " ")
    cabin = cabin_named(sample, name)
    @breaches.push(Breach { party, booking, cabin, nights: nights_of(when), reason })
  }
}

fn halves(text: Str, separator: Str) -> (Text, Text) {
  (first, some(rest)) = text.cut_text(separator) else panic("no \"{separator}\" in \"{text}\"")
  (first, rest)
}

fn count_of(text: Str) -> Size {
  halves(text, " ").0.to_int() else panic("no number in {text}")
}

pub fn day_of(text: Str) -> Int {
  (time.Date.parse(text) else panic("{text} is no date")).day_number()
}

// Reads "2 nights from 1970-01-03".
fn nights_of(text: Str) -> Nights {
  first = day_of(halves(text, " from ").1)
  span(first, first + count_of(text))
}

// Reads "1 adult and 2 children", or either half of it.
fn guests_of(text: Str) -> Guests {
  kinds = text.split_text(" and ").list()
  people(
    kinds.filter(kind => kind.contains("adult")).sum(kind => count_of(kind)),
    kinds.filter(kind => kind.contains("child")).sum(kind => count_of(kind)),
  )
}

fn party_named(sample: Lodge, name: Str) -> Size {
  sample.parties.find(name) else panic("there is no party {name}")
}

fn cabin_named(sample: Lodge, name: Str) -> Size {
  sample.cabins.find_where(cabin => cabin.name == name) else panic("there is no cabin {name}")
}

fn bookings_named(sample: Lodge, references: Str) -> List<Size> {
  references.split_text(" + ").map(name => {
    sample.bookings.find_where(row => row.reference == name) else panic("there is no {name}")
  })
}
