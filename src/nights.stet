// A night is named by the day on which it begins, so a guest's last night is the day before they
// depart.
import time { Date }

pub const earliest = -719_528

// The days since 1970-01-01. The range is a Date's, and the morning after the last one.
pub type Day = Int where earliest <= it <= 2_932_897

// The nights from `first` until the morning of `end`.
pub data Nights { first: Day, end: Day } where first < end

pub fn Nights.between(arrive: Date, depart: Date) -> Nights? {
  (first, end) = (arrive.day_number(), depart.day_number())
  if first < end { Nights { first, end } } else { none }
}

pub fn Nights.through(first_night: Date, last_night: Date) -> Nights? {
  (first, last) = (first_night.day_number(), last_night.day_number())
  if first <= last { Nights { first, end: last + 1 } } else { none }
}

pub fn Nights.count(self) -> Int { @end - @first }

pub fn Nights.has(self, night: Int) -> Bool { @first <= night < @end }

pub fn Nights.overlaps(self, other: Nights) -> Bool { @first < other.end and other.first < @end }

// Every day of a booking has a date, since it was read from two of them.
pub fn date_of(day: time.DayNumber) -> Date { Date.from_day_number(day) }
