// Works out who changes cabin between two nights. Guests are only known by headcount, so as many as
// possible are taken to have stayed where they were.
import ./beds { Guests }
import ./dividing { Share }
import ./stays { Turnover }

// `strands` has the strand that some of the guests were in, and the one that they are in now.
pub data Move { from: Size, to: Size, guests: Guests, strands: List<(Size, Size)> }

// The ways in which last night's guests are matched with tonight's, from the likeliest down. A
// cabin's guests are kept together where they can be.
table Pairing    | same_cabin: Bool | same_strand: Bool | whole_share: Bool {
  stayed         | true             | true              | false
  stayed_as_new  | true             | false             | false
  all_moved      | false            | true              | true
  some_moved     | false            | true              | false
  all_passed_on  | false            | false             | true
  some_passed_on | false            | false             | false
}

pub fn between(before: [Share], after: [Share], turnovers: [Turnover] = []) -> List<Move> {
  var left = copy before, came = copy after, allowed = copy turnovers, moves = List<Move>()
  for pairing in Pairing.all {
    if turnovers.is_empty() and not pairing.same_strand { continue }
    if left.all(share => share.guests.total() == 0) { break }

    // The largest go first, so that the number of moves doesn't depend on how cabins are numbered.
    if pairing is :some_moved {
      left.sort_by(share => size_order(share))
      came.sort_by(share => size_order(share))
    }

    for edit source in left {
      if source.guests.total() == 0 { continue }
      for edit target in came {
        if not pairing.fits(source, target) { continue }
        var guests = source.guests.common(target.guests)
        if not pairing.same_strand {
          guests = hand_over(edit allowed, source.strand, target.strand, guests)
        }

        source.guests = source.guests.without(guests)
        target.guests = target.guests.without(guests)
        if guests.total() > 0 and not pairing.same_cabin { add(edit moves, source, target, guests) }
      }
    }
  }

  moves
}

fn size_order(share: Share) -> (Int, Int, Size) {
  (-share.guests.adults, -share.guests.children, share.strand)
}

fn Pairing.fits(self, source: Share, target: Share) -> Bool {
  (source.cabin == target.cabin) == @same_cabin
    and (source.strand == target.strand) == @same_strand
    and (source.guests == target.guests or not @whole_share)
}

// No more guests pass between two strands than one has lost and the other has gained. Returns
// those of the offered guests who can, and takes them off both counts.
fn hand_over(edit allowed: List<Turnover>, from: Size, to: Size, offered: Guests) -> Guests {
  source = allowed.find_where(turnover => turnover.strand == from) else return Guests {}
  target = allowed.find_where(turnover => turnover.strand == to) else return Guests {}
  guests = offered.common(allowed[source].leaving).common(allowed[target].joining)
  allowed[source].leaving = allowed[source].leaving.without(guests)
  allowed[target].joining = allowed[target].joining.without(guests)
  guests
}

// All who go from one cabin to the same other make one move.
fn add(edit moves: List<Move>, source: Share, target: Share, guests: Guests) {
  (from, to) = (source.cabin, target.cabin)
  link = (source.strand, target.strand)
  if edit moves.first_where(move => move.from == from and move.to == to) is some(move) {
    move.guests = move.guests.plus(guests)
    move.strands.push(link)
  } else {
    moves.push(Move { from, to, guests, strands: [link] })
  }
}
