// The part of the audit that sees that every move is listed, and that every listed move happens.
import ./beds { Guests }
import ./lodge { Booking, Lodge }
import ./nights { Nights }
import ./plan { ListedMove, Part, Placement, Plan, Unplaced }
import ./rules { Age }

// One party's records.
data File { booked: [Booking], rows: [Placement], unplaced: [Unplaced], moves: [ListedMove] }

pub fn passes(lodge: Lodge, plan: Plan) -> Bool {
  claim if result { rules.every_move_is_listed(lodge, plan) }
  claim if result { rules.every_listed_move_happens(plan) }

  booked = lodge.bookings.group_by(row => row.party)
  rows = plan.placements.group_by(row => row.party)
  unplaced = plan.unplaced.group_by(row => row.party)
  moves = plan.moves.group_by(row => row.party)
  prove every party: Size {
    own(booked, party) == lodge.bookings.filter(row => row.party == party)
      and own(rows, party) == plan.placements.filter(row => row.party == party)
      and own(unplaced, party) == plan.unplaced.filter(row => row.party == party)
      and own(moves, party) == plan.moves.filter(row => row.party == party)
  }

  for at, move in plan.moves {
    invariant every done in plan.moves[..at] {
      rules.happens(plan.placements.filter(row => row.party == done.party), done)
    }

    if not happens(own(rows, move.party), move) { return false }
  }

  for at, row in plan.placements {
    invariant every done in plan.placements[..at] {
      rules.ending_is_accounted_for(lodge, plan, done)
    }

    file = File {
      booked: own(booked, row.party),
      rows: own(rows, row.party),
      unplaced: own(unplaced, row.party),
      moves: own(moves, row.party),
    }

    if not file.explains_ending(lodge, plan, row) { return false }
  }

  true
}

fn File.explains_ending(self, lodge: Lodge, plan: Plan, ending: Placement) -> Bool {
  proved require @booked == lodge.bookings.filter(row => row.party == ending.party)
  proved require @rows == plan.placements.filter(row => row.party == ending.party)
  proved require @unplaced == plan.unplaced.filter(row => row.party == ending.party)
  proved require @moves == plan.moves.filter(row => row.party == ending.party)
  claim if result { rules.ending_is_accounted_for(lodge, plan, ending) }

  @explains(lodge, ending, :adult) and @explains(lodge, ending, :child)
}

fn own<T>(by_party: Map<Size, List<T>>, party: Size) -> [T] {
  if by_party.get(party) is some(found) { found } else { [] }
}

fn happens(rows: [Placement], move: ListedMove) -> Bool {
  claim if result { rules.happens(rows, move) }

  move.from != move.to
    and move.guests.total() > 0
    and rows.any(row => {
      row.cabin == move.from and row.nights.end == move.day and includes(row.guests, move.guests)
    })
    and rows.any(row => {
      row.cabin == move.to and row.nights.first == move.day and includes(row.guests, move.guests)
    })
}

fn includes(all: Guests, some_of: Guests) -> Bool {
  all.adults >= some_of.adults and all.children >= some_of.children
}

fn File.explains(self, lodge: Lodge, row: Placement, age: Age) -> Bool {
  claim if result {
    rules.party_is_accounted_for(
      lodge.cabins.size, @booked, @rows, @unplaced, @moves, row.nights.end, age,
    )
  }

  claim if result {
    every part in row.parts {
      rules.part_is_accounted_for(lodge, @rows, @unplaced, @moves, row.cabin, part, age)
    }
  }

  @explains_party(lodge.cabins.size, row.nights.end, age)
    and row.parts.all(part => @explains_part(lodge, row.cabin, part, age))
}

fn File.explains_party(self, cabin_count: Size, day: Int, age: Age) -> Bool {
  claim if result {
    rules.party_is_accounted_for(cabin_count, @booked, @rows, @unplaced, @moves, day, age)
  }

  ended = @rows.filter(row => row.nights.end == day)
  begun = @rows.filter(row => row.nights.first == day)
  made = @moves.filter(move => move.day == day)
  var evicted = 0
  for cabin in 0..cabin_count {
    invariant evicted
      == range_list(0, cabin).sum(done => rules.evicted(ended, begun, made, done, age))

    evicted += evicted_from(ended, begun, made, cabin, age)
  }

  departing = @booked.sum(row => if row.nights.end == day { count(row.guests, age) } else { 0 })
    - @booked.sum(row => if row.nights.first == day { count(row.guests, age) } else { 0 })
  evicted <= max(departing, 0) + @unplaced.sum(row => count_on(row.nights, row.guests, day, age))
}

fn evicted_from(
  ended: [Placement],
  begun: [Placement],
  made: [ListedMove],
  cabin: Size,
  age: Age,
) -> Int {
  claim result == rules.evicted(ended, begun, made, cabin, age)

  had = ended.sum(row => if row.cabin == cabin { count(row.guests, age) } else { 0 })
  has = begun.sum(row => if row.cabin == cabin { count(row.guests, age) } else { 0 })
  left = made.sum(move => if move.from == cabin { count(move.guests, age) } else { 0 })
  came = made.sum(move => if move.to == cabin { count(move.guests, age) } else { 0 })
  max(had - left + came - has, 0)
}

fn File.explains_part(self, lodge: Lodge, cabin: Size, part: Part, age: Age) -> Bool {
  claim if result {
    rules.part_is_accounted_for(lodge, @rows, @unplaced, @moves, cabin, part, age)
  }

  (booking, day) = (part.booking, part.nights.end)
  if lodge.bookings.get(booking)?.nights.end == day { return true }
  stayed = @rows.filter(row => row.cabin == cabin).flat_map(row => row.parts)
  left_out = @unplaced.flat_map(row => row.parts)
  moved =
    @moves.filter(move => move.day == day and move.from == cabin and move.bookings.has(booking))

  count(part.guests, age)
    <= count_of(stayed, booking, day, age)
      + count_of(left_out, booking, day, age)
      + moved.sum(move => count(move.guests, age))
}

pub fn count_of(parts: [Part], booking: Size, night: Int, age: Age) -> Int {
  claim result == rules.heads_of(parts, booking, night, age)

  parts.sum(part => if part.booking == booking {
    count_on(part.nights, part.guests, night, age)
  } else {
    0
  })
}

fn count_on(dates: Nights, guests: Guests, night: Int, age: Age) -> Size {
  if dates.has(night) { count(guests, age) } else { 0 }
}

fn count(guests: Guests, age: Age) -> Size {
  if age is :adult { guests.adults } else { guests.children }
}
