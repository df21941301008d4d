// What the files let on about which of a party's bookings belong together.
import unicode
import ./beds { Guests }
import ./lodge { Lodge }
import ./nights { Day, Nights }
import ./suiting

// A row of the previous import, and its position there.
data Stint { row: Size, cabin: Size?, nights: Nights, guests: Guests }

pub type Clues {
  contacts: List<Size?>,      // by booking, a number for each different one that isn't blank
  stints: List<List<Stint>>,  // by booking, the rows that name it
  strands: List<List<Size>>,  // by booking, the previous strands that have it
  taken: List<List<Nights>>,  // by cabin, its closures, promises and previous rows
}

pub fn Clues.new(lodge: Lodge) -> Clues {
  var known = Map<Text, Size>(), contacts = List<Size?>()
  for at, booking in lodge.bookings {
    key = unicode.name_key(booking.contact)
    contacts.push(if key.is_empty() { none } else { known.get_or_insert(key, at) })
  }

  var stints = List.filled(lodge.bookings.size, List<Stint>())
  var taken = List.filled(lodge.cabins.size, List<Nights>())
  for closure in lodge.closures { taken[closure.cabin].push(closure.nights) }
  for promise in lodge.promises {
    taken[promise.cabin].push(lodge.bookings[promise.booking].nights)
  }

  if lodge.previous is some(previous) {
    for at, row in previous {
      stint = Stint { row: at, cabin: row.cabin, nights: row.nights, guests: row.guests }
      for booking in row.bookings { stints[booking].push(stint) }
      if row.cabin is some(cabin) { taken[cabin].push(row.nights) }
    }
  }

  var strands = List.filled(lodge.bookings.size, List<Size>())
  for at, strand in lodge.previous_strands {
    for booking in strand { strands[booking].push(at) }
  }

  Clues { contacts, stints, strands, taken }
}

pub fn Clues.contact_of(self, booking: Size) -> Size? { @contacts[booking] }

pub fn Clues.share_contact(self, one: Size, other: Size) -> Bool {
  @contacts[one] is not none and @contacts[one] == @contacts[other]
}

pub fn Clues.has_row(self, booking: Size) -> Bool { not @stints[booking].is_empty() }

// Whether a previous row names both.
pub fn Clues.share_row(self, one: Size, other: Size) -> Bool {
  @stints[one].any(ours => @stints[other].any(theirs => ours.row == theirs.row))
}

// Whether the previous import's `stay` column has these in one strand.
pub fn Clues.share_strand(self, one: Size, other: Size) -> Bool {
  @strands[one].any(strand => @strands[other].has(strand))
}

// Whether one's rows end on this day, and the other's begin in just the same cabins, as a strand's
// do when its headcount changes.
pub fn Clues.share_cabins(self, ending: Size, starting: Size, day: Day) -> Bool {
  before = @stints[ending].filter(stint => stint.nights.has(day - 1))
  after = @stints[starting].filter(stint => stint.nights.has(day))
  before.size == after.size > 0 and before.all(one => after.any(other => {
    one.cabin is not none and one.cabin == other.cabin and one.guests != other.guests
  }))
}

// Whether the previous import shows that these two weren't joined. If they had been, it
// would have made them one row, or spared them their move. In an import with no `stay` column, this
// is all that keeps another booking from taking the place of a strand that had to move.
pub fn Clues.rules_out(self, lodge: Lodge, ending: Size, starting: Size) -> Bool {
  ([before], [after]) = (@stints[ending][..], @stints[starting][..]) else return false
  sides = [(before, ending), (after, starting)]
  is_whole = sides.all(((stint, booking)) => stint.guests == lodge.bookings[booking].guests)
  if not is_whole or before.nights.end != after.nights.first { return false }
  if before.cabin == after.cabin { return before.guests == after.guests }
  any cabin in 0..lodge.cabins.size {
    sides.all(
      ((stint, booking)) => stint.cabin == cabin or @could_have(lodge, stint, booking, cabin)
    )
  }
}

fn Clues.could_have(self, lodge: Lodge, stint: Stint, booking: Size, cabin: Size) -> Bool {
  suiting.suits_adults(lodge, lodge.bookings[booking].category, cabin)
    and lodge.cabins[cabin].beds.can_sleep(stint.guests)
    and not @taken[cabin].any(nights => nights.overlaps(stint.nights))
    and not lodge.promises.any(promise => promise.booking == booking)
}

// The cabins in which the previous import has a booking on this night.
pub fn Clues.cabins_on(self, booking: Size, night: Day) -> List<Size> {
  @stints[booking].filter(stint => stint.nights.has(night)).filter_map(stint => stint.cabin)
}
