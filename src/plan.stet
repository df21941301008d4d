// Who sleeps where, and what couldn't be done.
import ./beds { Guests }
import ./nights { Day, Nights }

// The guests of one booking that a row has.
pub data Part { booking: Size, nights: Nights, guests: Guests }

pub fn bookings_of(parts: [Part]) -> List<Size> { parts.map(part => part.booking) }

// Some of a party's guests in one cabin. This is a row of the import.
pub data Placement {
  party: Size,
  cabin: Size,
  nights: Nights,
  guests: Guests,
  parts: List<Part> = [],
}

// Why guests have no bed.
pub type Shortage =
  | overbooked
  | repairs  // The lodge is overbooked while a suitable cabin is closed.
  // The lodge is overbooked while a cabin that could take some of them is kept for a promise.
  | held_empty(cabin: Size, booking: Size)
  | no_adult
  | no_fit             // They wouldn't fit even in an empty lodge.
  | promise_too_small  // They would, but for the adult that their promised cabin takes.

pub data Unplaced {
  party: Size,
  nights: Nights,
  guests: Guests,
  reason: Shortage,
  parts: List<Part> = [],
}

// Why a promise can't be kept.
pub type Obstacle = closed | promised_to(booking: Size) | cannot_fill

pub data BrokenPromise { promise: Size, nights: Nights, reason: Obstacle }

// Guests who have to change cabin on this day.
pub data ListedMove {
  party: Size,
  day: Day,
  from: Size,
  to: Size,
  guests: Guests,
  bookings: List<Size>,
}

pub data Plan {
  placements: List<Placement> = [],
  moves: List<ListedMove> = [],
  unplaced: List<Unplaced> = [],
  broken_promises: List<BrokenPromise> = [],
  joined: List<List<Size>> = [],  // the bookings of each strand that has several, in order
}
