// What the lodge has, and what it has sold. Records refer to each other by their positions in the
// Lodge's lists.
import ./beds { Beds, Guests }
import ./nights { Nights }

// A category is an upgrade from those with a lower rank.
pub data Category { name: Text, rank: Int }

pub data Cabin { name: Text, category: Size, beds: Beds }

// Cabins of one kind house the same guests.
pub fn Cabin.kind(self) -> (Size, Beds) { (@category, @beds) }

pub data Booking {
  reference: Text,
  party: Size,
  category: Size,
  nights: Nights,
  guests: Guests,
  contact: Text = "",
}

// Whether it's for children alone, who have to sleep with the adults of another booking.
pub fn Booking.is_lone_children(self) -> Bool { not @guests.has_adults() }

pub data Closure { cabin: Size, nights: Nights }

// A promise covers all of its booking's nights.
pub data Promise { booking: Size, cabin: Size }

// The cells of a row of an import that hold names, as they are written there.
pub data Labels { cabin: Text = "", party: Text = "", bookings: Text = "" }

// A row of an earlier import. It may name a cabin, a party or bookings that are no longer listed,
// and only its labels have those.
pub data PreviousRow {
  cabin: Size?,
  party: Size?,
  nights: Nights,
  guests: Guests,
  bookings: List<Size>,
  labels: Labels = Labels {},
}

pub data Lodge {
  categories: List<Category> = [],
  cabins: List<Cabin> = [],
  parties: List<Text> = [],
  bookings: List<Booking> = [],
  closures: List<Closure> = [],
  promises: List<Promise> = [],  // Where two clash, the earlier in this list stands.
  previous: List<PreviousRow>? = none,
  previous_strands: List<List<Size>> = [],  // each list of bookings in its `stay` column
}

pub fn Lodge.references(self, bookings: [Size]) -> Text {
  bookings.map(at => @bookings[at].reference).join(" + ")
}
