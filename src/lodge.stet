// What the lodge has, and what it has sold. Records refer to each other by their positions in the
// Lodge's lists.
import ./beds { Beds }

// A category is an upgrade from those with a lower rank.
pub data Category { name: Text, rank: Int }

pub data Cabin { name: Text, category: Size, beds: Beds }

pub data Lodge { categories: List<Category> = [], cabins: List<Cabin> = [] }
