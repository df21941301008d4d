// Settles, before any search, which cabins are closed and which are held for a promise. Nothing
// later can change this, which is why a promise is never traded for a better fit.
import ./calendar { Calendar }
import ./dividing
import ./lodge { Lodge }
import ./stays { Group }

pub type Status = open | closed | held(promise: Size)

pub type Availability { cabin_count: Size, statuses: List<Status> }

pub fn Availability.new(lodge: Lodge, calendar: Calendar) -> Availability {
  cabin_count = lodge.cabins.size
  var statuses = List.filled(calendar.period_count() * cabin_count, Status.open)
  for closure in lodge.closures {
    periods = calendar.periods_of(closure.nights)
    for period in periods.first..periods.end {
      statuses[period * cabin_count + closure.cabin] = :closed
    }
  }

  for at, promise in lodge.promises {
    periods = calendar.periods_of(lodge.bookings[promise.booking].nights)
    for period in periods.first..periods.end {
      edit status = statuses[period * cabin_count + promise.cabin]
      if status is :open { status = :held(at) }
    }
  }

  Availability { cabin_count, statuses }
}

pub fn Availability.status(self, period: Size, cabin: Size) -> Status {
  @statuses[period * @cabin_count + cabin]
}

// Returns the cabins that are held for this group and that it can fill. One that it has no adult
// for, or that would part children from their last adult, stays held and empty.
pub fn Availability.promised_to(self, lodge: Lodge, group: Group, period: Size) -> List<Size> {
  var promises = List<Size>()
  for cabin in 0..@cabin_count {
    if @status(period, cabin) is :held(at) and group.bookings.has(lodge.promises[at].booking) {
      promises.push(at)
    }
  }

  var cabins = List<Size>()
  for at in promises.sorted() {
    cabins.push(lodge.promises[at].cabin)
    if dividing.housed_in(lodge.cabins, group.guests, cabins) is none { _ = cabins.pop() }
  }

  cabins
}
