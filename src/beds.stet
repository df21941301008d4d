// Guests, and the beds that they need.

pub data Guests { adults: Size = 0, children: Size = 0 }

pub fn Guests.total(self) -> Size { @adults + @children }

pub fn Guests.has_adults(self) -> Bool { @adults > 0 }

pub fn Guests.plus(self, others: Guests) -> Guests {
  Guests { adults: @adults + others.adults, children: @children + others.children }
}

pub fn Guests.without(self, others: Guests) -> Guests {
  Guests { adults: @adults - others.adults, children: @children - others.children }
}

// As many adults, and as many children, as both have.
pub fn Guests.common(self, others: Guests) -> Guests {
  Guests { adults: min(@adults, others.adults), children: min(@children, others.children) }
}

// How many people a cabin sleeps. A child can take any place, but an adult can't take a child bed.
pub data Beds { adult_places: Size, places: Size } where 1 <= adult_places <= places

pub fn Beds.can_sleep(self, guests: Guests) -> Bool {
  guests.adults <= @adult_places and guests.total() <= @places
}

table BedKind | adult_places: Size | places: Size {
  single      | 1                  | 1
  double      | 2                  | 2
  queen       | 2                  | 2
  king        | 2                  | 2
  bunk        | 2                  | 2
  child       | 0                  | 1
}

pub type LayoutError = unknown_bed(Text) | no_adult_bed

pub fn LayoutError.message(self) -> Text {
  match self {
    :unknown_bed(bed) => {
      kinds = BedKind.all.map(kind => kind.name).join(", ")
      "\"{bed}\" isn't a number and a kind of bed ({kinds})"
    }
    :no_adult_bed => "there is no bed for an adult"
  }
}

// Reads a layout such as "1 double + 2 singles + child bed".
pub fn parse_layout(layout: Str) -> Beds {
  var adult_places = 0, places = 0
  for item in layout.split_in(ascii_set("+,")) {
    (count, kind) = parse_item(item.lower_ascii()) else fail LayoutError.unknown_bed(item.trim())
    adult_places += count * kind.adult_places
    places += count * kind.places
  }

  if adult_places == 0 { fail LayoutError.no_adult_bed }
  Beds { adult_places, places }
}

fn parse_item(item: Str) -> (u16, BedKind)? {
  var words = item.words().list(), count: u16 = 1
  if (try words.first()).parse_digits(10) is some(number) {
    count = try u16.of(number)
    words.remove(0)
  }

  if words.last() is some("bed" | "beds") { _ = words.pop() }
  [kind] = words else return none
  (count, try BedKind.from_name(kind.trim_suffix("s")))
}
