// The beds that a previous import gave, and how far a night falls short of them.
import ./beds { Guests }

// `standing` are those of a group's guests whose previous rows stand. `firm` are those of them who
// could all just stay put, so no plan may leave them out. The others can't, because of their own
// party's promises or children, and come next.
pub data Owed { firm: Guests = Guests {}, standing: Guests = Guests {} }

pub fn Owed.plus(self, other: Owed) -> Owed {
  Owed { firm: @firm.plus(other.firm), standing: @standing.plus(other.standing) }
}

// How many guests have no bed, of those who are owed one and of all. It's compared field by field.
pub data Shortfall { firm: Int = 0, standing: Int = 0, unplaced: Int = 0 }

pub Shortfall is Ordered

pub fn Shortfall.plus(self, other: Shortfall) -> Shortfall {
  Shortfall {
    firm: @firm + other.firm,
    standing: @standing + other.standing,
    unplaced: @unplaced + other.unplaced,
  }
}

pub fn Owed.shortfall(self, booked: Guests, housed: Guests) -> Shortfall {
  Shortfall {
    firm: @firm.total() - @firm.common(housed).total(),
    standing: @standing.total() - @standing.common(housed).total(),
    unplaced: booked.total() - housed.total(),
  }
}
