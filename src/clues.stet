// What the files let on about which of a party's bookings belong together.
import unicode
import ./beds { Guests }
import ./lodge { Lodge }
import ./nights { Day, Nights }

// A row of the previous import, and its position there.
data Stint { row: Size, cabin: Size?, nights: Nights, guests: Guests }

pub type Clues {
  contacts: List<Size?>,      // by booking, a number for each different one that isn't blank
  stints: List<List<Stint>>,  // by booking, the rows that name it
}

pub fn Clues.new(lodge: Lodge) -> Clues {
  var known = Map<Text, Size>(), contacts = List<Size?>()
  for at, booking in lodge.bookings {
    key = unicode.name_key(booking.contact)
    contacts.push(if key.is_empty() { none } else { known.get_or_insert(key, at) })
  }

  var stints = List.filled(lodge.bookings.size, List<Stint>())
  if lodge.previous is some(previous) {
    for at, row in previous {
      stint = Stint { row: at, cabin: row.cabin, nights: row.nights, guests: row.guests }
      for booking in row.bookings { stints[booking].push(stint) }
    }
  }

  Clues { contacts, stints }
}

pub fn Clues.contact_of(self, booking: Size) -> Size? { @contacts[booking] }

pub fn Clues.share_contact(self, one: Size, other: Size) -> Bool {
  @contacts[one] is not none and @contacts[one] == @contacts[other]
}

// Whether a previous row names both.
pub fn Clues.share_row(self, one: Size, other: Size) -> Bool {
  @stints[one].any(ours => @stints[other].any(theirs => ours.row == theirs.row))
}

// Whether one's rows end on this day, and the other's begin in just the same cabins, as a stay's do
// when its headcount changes.
pub fn Clues.share_cabins(self, ending: Size, starting: Size, day: Day) -> Bool {
  before = @stints[ending].filter(stint => stint.nights.has(day - 1))
  after = @stints[starting].filter(stint => stint.nights.has(day))
  before.size == after.size > 0 and before.all(one => after.any(other => {
    one.cabin is not none and one.cabin == other.cabin and one.guests != other.guests
  }))
}

// The cabins in which the previous import has a booking on this night.
pub fn Clues.cabins_on(self, booking: Size, night: Day) -> List<Size> {
  @stints[booking].filter(stint => stint.nights.has(night)).filter_map(stint => stint.cabin)
}
