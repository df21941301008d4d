// Who sleeps where, and what couldn't be done.
import ./beds { Guests }
import ./nights { Nights }

// Some of a party's guests in one cabin. This is a row of the import.
pub data Placement {
  party: Size,
  cabin: Size,
  nights: Nights,
  guests: Guests,
  bookings: List<Size> = [],
}

pub data Unplaced { party: Size, nights: Nights, guests: Guests, bookings: List<Size> = [] }

pub data BrokenPromise { promise: Size, nights: Nights }

pub data Plan {
  placements: List<Placement> = [],
  unplaced: List<Unplaced> = [],
  broken_promises: List<BrokenPromise> = [],
}
