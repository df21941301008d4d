// Cuts time into periods, within which no booking, closure or previous row begins or ends. All the
// nights of a period are planned alike, so a long stay or closure costs no more than a short one.
import ./lodge { Lodge }
import ./nights { Day, Nights }

// Period p runs from edges[p] to edges[p + 1].
pub type Calendar { edges: List<Day> }

// The periods from `first` up to but not including `end`.
pub data Periods { first: Size, end: Size }

pub fn Periods.overlaps(self, other: Periods) -> Bool { @first < other.end and other.first < @end }

// The two have to overlap.
pub fn Periods.common(self, other: Periods) -> Periods {
  Periods { first: max(@first, other.first), end: min(@end, other.end) }
}

pub fn Calendar.new(lodge: Lodge) -> Calendar {
  var edges = List<Day>()
  for booking in lodge.bookings { edges.extend([booking.nights.first, booking.nights.end]) }
  for closure in lodge.closures { edges.extend([closure.nights.first, closure.nights.end]) }
  if lodge.previous is some(previous) {
    for row in previous { edges.extend([row.nights.first, row.nights.end]) }
  }

  edges.sort()
  edges.dedup()
  Calendar { edges }
}

pub fn Calendar.period_count(self) -> Size { max(@edges.size - 1, 0) }

pub fn Calendar.nights_in(self, period: Size) -> Nights {
  Nights { first: @edges[period], end: @edges[period + 1] }
}

// The nights have to be those of one of the lodge's bookings, closures or previous rows.
pub fn Calendar.periods_of(self, dates: Nights) -> Periods {
  Periods {
    first: @edges.partition_point(edge => edge < dates.first),
    end: @edges.partition_point(edge => edge < dates.end),
  }
}
