// Joins a party's back-to-back bookings into strands, so that its guests can keep their cabins.
// Bookings that run side by side were sold as separate rooms, and remain separate strands. A
// strand is what README.md and the import's `stay` column call a stay.
import unicode
import ./beds { Guests }
import ./calendar { Calendar, Periods }
import ./clues { Clues }
import ./lodge { Booking, Lodge }
import ./nights { Day }

// A strand's guests in one period.
pub data Booked { booking: Size, guests: Guests, category: Size, contact: Size? }

// `booked` has an item for each period from `start` on. Either all have adults, or none has.
pub data Strand { start: Size, booked: List<Booked> }

pub fn Strand.periods(self) -> Periods { Periods { first: @start, end: @start + @booked.size } }

pub fn Strand.has_adults(self) -> Bool { @booked[0].guests.has_adults() }

pub fn Strand.guests_in(self, period: Int) -> Guests {
  @booked.get(period - @start)?.guests else Guests {}
}

pub fn by_party(lodge: Lodge, calendar: Calendar) -> Map<Size, List<Strand>> {
  var by_arrival = List.filled_by(lodge.bookings.size, at => Size(at))

  // A later run asks how many a night would house alone, and sorting the file mustn't change that.
  if calendar.period_count() == 1 { by_arrival.sort_by(at => guessing_order(lodge, at)) }
  by_arrival.sort_by(at => lodge.bookings[at].nights.first)
  known = Clues(lodge)
  var all = Map<Size, List<Strand>>()
  for party, bookings in by_arrival.group_by(at => lodge.bookings[at].party) {
    all[party] = join(lodge, known, calendar, bookings)
  }

  all
}

// The bookings are one party's, in order of arrival.
fn join(lodge: Lodge, known: Clues, calendar: Calendar, bookings: [Size]) -> List<Strand> {
  led = chains(lodge, known, bookings.filter(at => not lodge.bookings[at].is_lone_children()))
  alone = chains(lodge, known, bookings.filter(at => lodge.bookings[at].is_lone_children()))
  (led + alone).map(chain => strand_for(lodge, known, calendar, chain))
}

// A booking that ends as another begins, and whose guests may be the same.
data Link { ending: Size, starting: Size }

// Links one party's bookings, which are in order of arrival, into lists that run back to back.
fn chains(lodge: Lodge, known: Clues, bookings: [Size]) -> List<List<Size>> {
  var linked = List<List<Size>>()
  for arrivals in bookings.chunks_by(at => lodge.bookings[at].nights.first) {
    day = lodge.bookings[arrivals[0]].nights.first
    leaving = linked.filter(chain => lodge.bookings[last_of(chain)].nights.end == day)

    // A guess goes by the references, so that sorting the file can't change it.
    starters = arrivals.sorted_by(at => guessing_order(lodge, at))
    possible = leaving.sorted_by(chain => guessing_order(lodge, chain[0])).flat_map(chain => {
      starters.map(starting => Link { ending: last_of(chain), starting })
    })

    links = likeliest(lodge, known, possible)
    for booking in arrivals {
      ending = links.first_where(link => link.starting == booking)?.ending
      if edit linked.first_where(chain => last_of(chain) == ending) is some(chain) {
        chain.push(booking)
      } else {
        linked.push([booking])
      }
    }
  }

  linked
}

fn last_of(chain: [Size]) -> Size { chain[chain.size - 1] }

// B9 comes before B10.
fn guessing_order(lodge: Lodge, at: Size) -> (Day, Size, Text) {
  booking = lodge.bookings[at]
  (booking.nights.first, booking.reference.size, unicode.name_key(booking.reference))
}

// When several of a party's bookings end as several begin, those that differ least are taken to be
// the same people, or of equals the first.
fn likeliest(lodge: Lodge, known: Clues, possible: [Link]) -> List<Link> {
  var links = List<Link>(), taken = Set<Size>()
  for link in possible.sorted_by(link => differences(lodge, known, link)) {
    if taken.has(link.ending) or taken.has(link.starting) { continue }
    taken.extend([link.ending, link.starting])
    links.push(link)
  }

  links
}

fn differences(lodge: Lodge, known: Clues, link: Link) -> [Bool; 8] {
  (ending, starting) = (link.ending, link.starting)
  cabins = lodge.promises.filter(promise => promise.booking == ending).map(promise => promise.cabin)
  same_cabin =
    lodge.promises.any(promise => promise.booking == starting and cabins.has(promise.cabin))
  (one, other) = (lodge.bookings[ending], lodge.bookings[starting])
  [
    not same_cabin,
    not known.share_row(ending, starting),
    not known.share_strand(ending, starting),
    not known.share_contact(ending, starting),
    not known.share_cabins(ending, starting, other.nights.first),
    known.rules_out(lodge, ending, starting),
    one.guests != other.guests,
    one.category != other.category,
  ]
}

fn strand_for(lodge: Lodge, known: Clues, calendar: Calendar, chain: [Size]) -> Strand {
  first = lodge.bookings[chain[0]]
  var strand = Strand { start: calendar.periods_of(first.nights).first, booked: [] }
  for booking in chain {
    periods = calendar.periods_of(lodge.bookings[booking].nights)
    strand.booked.grow_by(periods.end - periods.first, booked_by(lodge, known, booking))
  }

  strand
}

fn booked_by(lodge: Lodge, known: Clues, booking: Size) -> Booked {
  Booked {
    booking,
    guests: lodge.bookings[booking].guests,
    category: lodge.bookings[booking].category,
    contact: known.contact_of(booking),
  }
}
