// Gives out the beds in a party's cabins for one night, when some of its children were booked with
// no adult. Each cabin is one group's, which is its host, and those children may sleep in any.
import ./beds { Guests }
import ./dividing { Share }
import ./lodge { Lodge }
import ./owing { Owed }
import ./stays { Group }
import ./suiting
import ./wards { Ward }

// A cabin, and the position of the group whose adults are in it.
pub data Room { cabin: Size, host: Size }

// `promised` has the cabins that each group has to be in. One that was promised to children alone
// is in their host's list too. `wards` only decide between beds, and never how many get one.
pub data Household {
  lodge: read Lodge,
  groups: [Group],
  promised: [List<Size>],
  wards: [Ward] = [],
}

// Houses as many guests as the rooms can, and leaves them where they were `before` if it can.
// Returns none if a room has no adult, a promise isn't kept, or children would be left over alone.
pub fn Household.seat(self, rooms: [Room], before: [Share] = []) -> List<Share>? {
  if @groups.any(group => group.owed.firm != Guests {}) {
    var seating = try Seating.start(self, rooms, before)
    seating.seat_firm()
    if @seat_rest(seating) is some(shares) { return shares }
  }

  @seat_rest(try Seating.start(self, rooms, before))
}

// Whoever is given a bed keeps one, so those who go first are the last to be left over.
fn Household.seat_rest(self, take seating: Seating) -> List<Share>? {
  if @groups.any(group => group.owed != Owed {}) { seating.seat_standing() }
  for at, group in @groups {
    if group.has_adults() { seating.seat_all(Kind { group: at, is_adult: false }, 0) }
  }

  for ward in @wards {
    at = @groups.find_where(group => group.strand == ward.children) else panic("it's theirs")
    seating.seat_all(Kind { group: at, is_adult: false }, 0)
  }

  var minders = 0
  for at, group in @groups {
    if group.has_adults() { continue }
    seating.seat_all(Kind { group: at, is_adult: false }, 0)
    if seating.waiting[at].children > 0 { minders = 1 }
  }

  for at in 0..@groups.size {
    seating.seat_all(Kind { group: at, is_adult: true }, minders)
  }

  if seating.abandons_children() { return none }
  seating.shares()
}

// Children who were booked alone follow their host into a promised cabin, even a lesser one.
fn Household.admits(self, at: Size, room: Room) -> Bool {
  group = @groups[at]
  if group.has_adults() { return at == room.host }
  suiting.suits_lone_children(@lodge, group.category, room.cabin)
    or @promised[room.host].has(room.cabin)
}

// Guests who are alike.
data Kind { group: Size, is_adult: Bool }

// Beds that are alike. `sleepers` leaves out those who can't be moved to another bed.
data Pool { room: Size, is_for_adults: Bool, free: Size, sleepers: List<Kind> = [] }

type Seating {
  household: Household,
  rooms: [Room],
  before: [Share],
  pools: List<Pool> = [],
  housed: List<Guests>,   // by room, and then by group
  waiting: List<Guests>,  // by group
}

// Puts an adult in each room, and a child in each that was promised to children.
fn Seating.start(household: Household, rooms: [Room], before: [Share]) -> Seating? {
  var seating = Seating {
    household,
    rooms,
    before,
    housed: List.filled(rooms.size * household.groups.size, Guests {}),
    waiting: household.groups.map(group => group.guests),
  }

  for at, room in rooms {
    layout = household.lodge.cabins[room.cabin].beds
    var adult_places = layout.adult_places - 1, child_beds = layout.places - layout.adult_places
    if seating.waiting[room.host].adults == 0 { return none }
    seating.count(Kind { group: room.host, is_adult: true }, at, 1)
    for index, group in household.groups {
      if group.has_adults() or not household.promised[index].has(room.cabin) { continue }
      if seating.waiting[index].children == 0 or adult_places + child_beds == 0 { return none }
      if child_beds > 0 { child_beds -= 1 } else { adult_places -= 1 }
      seating.count(Kind { group: index, is_adult: false }, at, 1)
    }

    seating.pools.push(Pool { room: at, is_for_adults: false, free: child_beds })
    seating.pools.push(Pool { room: at, is_for_adults: true, free: adult_places })
  }

  seating
}

// Counts a guest into a room, or with -1, out of it.
fn Seating.count(edit self, kind: Kind, room: Size, change: Int) {
  edit housed = @housed[room * @waiting.size + kind.group]
  if kind.is_adult {
    housed.adults += change
    @waiting[kind.group].adults -= change
  } else {
    housed.children += change
    @waiting[kind.group].children -= change
  }
}

fn Kind.among(self, guests: Guests) -> Size {
  if @is_adult { guests.adults } else { guests.children }
}

// Stops when there are no more beds to be had, or only `minders` adults are left in all.
fn Seating.seat_all(edit self, kind: Kind, minders: Size) {
  while kind.among(@waiting[kind.group]) > 0 {
    if kind.is_adult and @waiting.sum(guests => guests.adults) <= minders { return }
    var asked: List<Kind> = [kind]
    if not @find_bed(kind, edit asked) { return }
  }
}

// Stops when there are no more beds to be had, or as many of this kind are housed as `wanted` has.
fn Seating.seat_up_to(edit self, kind: Kind, wanted: Guests) {
  booked = @household.groups[kind.group].guests
  while kind.among(booked.without(@waiting[kind.group])) < kind.among(wanted) {
    var asked: List<Kind> = [kind]
    if not @find_bed(kind, edit asked) { return }
  }
}

fn Seating.seat_firm(edit self) {
  for at, group in @household.groups {
    for is_adult in [true, false] { @seat_up_to(Kind { group: at, is_adult }, group.owed.firm) }
  }
}

// This never leaves children without an adult who could have stayed with them.
fn Seating.seat_standing(edit self) {
  groups = @household.groups
  for at, group in groups {
    if not @has_minder(at) {
      @seat_up_to(Kind { group: at, is_adult: false }, group.guests)
    }
  }

  for at, group in groups {
    @seat_up_to(Kind { group: at, is_adult: false }, group.owed.standing)
  }

  has_lone_children = any at, left in @waiting {
    groups[at].is_lone_children() and left.children > 0
  }

  for at, group in groups {
    is_last = @waiting[at].adults == @waiting.sum(left => left.adults)
    minders = if @waiting[at].children > 0 or (has_lone_children and is_last) { 1 } else { 0 }
    adults = min(group.owed.standing.adults, max(group.guests.adults - minders, 0))
    @seat_up_to(Kind { group: at, is_adult: true }, Guests { adults })
  }
}

// Whether an adult is still without a bed who could stay with this group's children.
fn Seating.has_minder(self, at: Size) -> Bool {
  if @household.groups[at].has_adults() { return @waiting[at].adults > 0 }
  @waiting.any(left => left.has_adults())
}

// Gives a guest a free bed, or else the bed of someone who can be found another.
fn Seating.find_bed(edit self, kind: Kind, edit asked: List<Kind>) -> Bool {
  var allowed = List<Size>()
  allowed.reserve(@pools.size)
  for at, pool in @pools {
    is_big_enough = pool.is_for_adults or not kind.is_adult
    if is_big_enough and @household.admits(kind.group, @rooms[pool.room]) { allowed.push(at) }
  }

  if allowed.filter(at => @pools[at].free > 0).min_by(at => @order(kind, @pools[at])) is some(at) {
    @pools[at].free -= 1
    @pools[at].sleepers.push(kind)
    @count(kind, @pools[at].room, 1)
    return true
  }

  for at in allowed {
    for bed in 0..@pools[at].sleepers.size {
      other = @pools[at].sleepers[bed]
      if asked.has(other) { continue }
      asked.push(other)
      @count(other, @pools[at].room, -1)
      has_moved = @find_bed(other, edit asked)
      sleeper = if has_moved { kind } else { other }
      @pools[at].sleepers[bed] = sleeper
      @count(sleeper, @pools[at].room, 1)
      if has_moved { return true }
    }
  }

  false
}

// A guest takes the free bed for which this is least. Of the ways of choosing a host that
// wards.stet lists, only this one knows the cabins, so sparing a move comes before all else.
data BedOrder {
  is_stranger: Bool,  // the cabin already has as many of their booking as it had last night
  is_undue: Bool,     // no more of them belong with its host
  is_extra: Bool,     // it already has as many of their age as it had last night
  displaces: Bool,    // they would take a bed from someone who had it last night
  is_new_host: Bool,
  minus_shared_end: Int,  // the later that they and the host part, the better
  is_not_kin: Bool,
  joins_late: Bool,  // they are children booked alone, and the cabin was in use last night
  host_end: Size,    // hosts who stay longer are kept for children who do
  takes_adult_bed: Bool,
  occupants: Size,
}

BedOrder is Ordered

fn Seating.order(self, kind: Kind, pool: Pool) -> BedOrder {
  cabin = @rooms[pool.room].cabin
  inside = @housed[pool.room * @waiting.size..][..@waiting.size]
  now = Guests { adults: inside.sum(own => own.adults), children: inside.sum(own => own.children) }
  last_night = @before.filter(share => share.cabin == cabin)
  had = dividing.headcount(last_night)
  own = dividing.headcount_of(last_night, @household.groups[kind.group].strand)
  places = @household.lodge.cabins[cabin].beds.places
  (guest, host) = (@household.groups[kind.group], @household.groups[@rooms[pool.room].host])
  was_together = @before.any(mine => {
    mine.strand == guest.strand
      and @before.any(theirs => theirs.strand == host.strand and theirs.cabin == mine.cabin)
  })

  BedOrder {
    is_stranger: kind.among(inside[kind.group]) >= kind.among(own),
    is_undue: not @is_due(kind, @rooms[pool.room].host),
    is_extra: kind.among(now) >= kind.among(had),
    displaces: now.total() + had.without(had.common(now)).total() >= places,
    is_new_host: not was_together,
    minus_shared_end: -min(guest.end, host.end),
    is_not_kin: not guest.is_kin(host),
    joins_late: guest.is_lone_children() and not last_night.is_empty(),
    host_end: host.end,
    takes_adult_bed: pool.is_for_adults,
    occupants: now.total(),
  }
}

// Whether another of these children belongs with this host.
fn Seating.is_due(self, kind: Kind, host: Size) -> Bool {
  groups = @household.groups
  due = wards.count_of(@household.wards, groups[kind.group].strand, groups[host].strand)
  if due == 0 { return false }
  var count = 0
  for at, room in @rooms {
    if room.host == host { count += @housed[at * groups.size + kind.group].children }
  }

  count < due
}

// Whether any children are left over without an adult, though they came with one.
fn Seating.abandons_children(self) -> Bool {
  @household.groups.any(group => group.has_adults())
    and any at, left in @waiting { left.children > 0 and not @has_minder(at) }
}

fn Seating.shares(self) -> List<Share> {
  var shares = List<Share>()
  for at, room in @rooms {
    for index, group in @household.groups {
      guests = @housed[at * @waiting.size + index]
      if guests.total() > 0 {
        shares.push(Share { cabin: room.cabin, guests, strand: group.strand })
      }
    }
  }

  shares.sort_by(share => share.cabin)
  shares
}
