// Works out who changes cabin between two nights. Guests are only known by headcount, so as many as
// possible are taken to have stayed where they were.
import ./beds { Guests }
import ./dividing { Share }

pub data Move { from: Size, to: Size, guests: Guests }

// `left` and `came` are the guests who gave up a cabin or took one without moving.
pub data Changeover { moves: List<Move> = [], left: List<Share> = [], came: List<Share> = [] }

pub fn between(before: [Share], after: [Share]) -> Changeover {
  var left = copy before, came = copy after, moves = List<Move>()
  for edit source in left {
    for edit target in came {
      if source.cabin == target.cabin { _ = pair_off(edit source.guests, edit target.guests) }
    }
  }

  // A cabin's guests are kept together where they can be.
  for exact in [true, false] {
    for edit source in left {
      for edit target in came {
        if exact and source.guests != target.guests { continue }
        guests = pair_off(edit source.guests, edit target.guests)
        if guests.total() > 0 {
          moves.push(Move { from: source.cabin, to: target.cabin, guests })
        }
      }
    }
  }

  left.retain(share => share.guests.total() > 0)
  came.retain(share => share.guests.total() > 0)
  Changeover { moves, left, came }
}

// Takes as many guests from both as they have in common, and returns those.
fn pair_off(edit one: Guests, edit other: Guests) -> Guests {
  common = Guests {
    adults: min(one.adults, other.adults),
    children: min(one.children, other.children),
  }

  one = one.without(common)
  other = other.without(common)
  common
}
