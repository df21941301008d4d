// Reads the cells of an import that list bookings. Splitting them at each plus or semicolon won't
// do, since a reference may have those marks in it, as "B1+1" does.
import ./lodge { Booking }
import ./names { Names }

const marks = ascii_set("+;")

// A piece is what lies between two marks, and no reference has more than `max_pieces`.
pub type CellReader { known: read Names, max_pieces: Size }

pub fn CellReader.new(known: Names, bookings: [Booking]) -> CellReader {
  counts = bookings.map(booking => 1 + booking.reference.bytes.count(byte => marks.has(byte)))
  CellReader { known, max_pieces: counts.max() else 1 }
}

// Reads a `bookings` cell, such as "B2 + B3". Any that are no longer listed are left out.
pub fn CellReader.bookings_in(self, cell: Str) -> List<Size> {
  bookings_of(@mentions_in(cell, "+"))
}

// Reads a `stay` cell, such as "B2 + B3; B4 + B5", as a list of bookings for each strand.
pub fn CellReader.strands_in(self, cell: Str) -> List<List<Size>> {
  var strands = List<List<Size>>(), mentions = List<Mention>()
  for mention in @mentions_in(cell, marks) {
    mentions.push(mention)
    if cell.get(mention.end) != '+' { strands.push(bookings_of(replace(edit mentions, []))) }
  }

  strands
}

// A reference, or a piece that is none. `end` is where the mark after it is, or the cell ends.
data Mention { booking: Size?, end: Size }

fn bookings_of(mentions: [Mention]) -> List<Size> {
  Set.of(mentions.filter_map(mention => mention.booking)).keys()
}

// Takes the longest reference that it can each time, or else passes over one piece.
fn CellReader.mentions_in(self, cell: Str, separators: AsciiSet) -> List<Mention> {
  ends = List
    .filled_by(cell.size + 1, at => Size(at))
    .filter(at => at == cell.size or separators.has(cell[at]))
  var mentions = List<Mention>(), start = 0, piece = 0
  while piece < ends.size {
    possible = ends[piece..].first_items(@max_pieces)
    piece += possible.find_last_where(end => @known.find(cell[start..end]) is not none) else 0
    end = ends[piece]
    mentions.push(Mention { booking: @known.find(cell[start..end]), end })
    start = end + 1
    piece += 1
  }

  mentions
}
