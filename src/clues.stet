// What the files let on about which of a party's bookings belong together.
import unicode
import ./lodge { Lodge }

pub type Clues {
  contacts: List<Size?>,  // by booking, a number for each different one that isn't blank
}

pub fn Clues.new(lodge: Lodge) -> Clues {
  var known = Map<Text, Size>(), contacts = List<Size?>()
  for at, booking in lodge.bookings {
    key = unicode.name_key(booking.contact)
    contacts.push(if key.is_empty() { none } else { known.get_or_insert(key, at) })
  }

  Clues { contacts }
}

pub fn Clues.share_contact(self, one: Size, other: Size) -> Bool {
  @contacts[one] is not none and @contacts[one] == @contacts[other]
}
