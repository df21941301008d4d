// Which cabins are good enough for the category that was booked. The audit has a rule of its own,
// so that it can't share a mistake with this one.
import ./beds { Guests }
import ./lodge { Lodge }

// `booked` are all of a booking's guests.
pub fn suits(lodge: Lodge, category: Size, booked: Guests, cabin: Size) -> Bool {
  if booked.has_adults() {
    suits_adults(lodge, category, cabin)
  } else {
    suits_lone_children(lodge, category, cabin)
  }
}

// Adults get their own category or an upgrade, and never another of the same rank.
pub fn suits_adults(lodge: Lodge, category: Size, cabin: Size) -> Bool {
  given = lodge.cabins[cabin].category
  given == category or outranks(lodge, given, category)
}

// Children who were booked alone go with an adult, so any cabin that isn't lesser will do for them.
pub fn suits_lone_children(lodge: Lodge, category: Size, cabin: Size) -> Bool {
  not outranks(lodge, category, lodge.cabins[cabin].category)
}

// The category to go by when such children are counted in with some adults.
pub fn family_category(lodge: Lodge, adults: Size, children: Size) -> Size {
  if outranks(lodge, children, adults) { children } else { adults }
}

fn outranks(lodge: Lodge, one: Size, other: Size) -> Bool {
  lodge.categories[one].rank > lodge.categories[other].rank
}
