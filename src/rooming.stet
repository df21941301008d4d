// Finds a household cabins that house more of it, one added or exchanged cabin at a time.
import ./dividing { Share }
import ./owing { Shortfall }
import ./seating { Household, Room }
import ./stays

pub fn promised_rooms(home: Household) -> List<Room> {
  var rooms = List<Room>()
  for host, group in home.groups {
    if group.is_lone_children() { continue }
    for cabin in home.promised[host] { rooms.push(Room { cabin, host }) }
  }

  rooms
}

pub fn rooms_of(home: Household, shares: [Share]) -> List<Room> {
  shares.filter(share => share.is_hosts()).map(share => Room {
    cabin: share.cabin,
    host: home.groups.find_where(group => group.strand == share.strand) else panic("it's theirs"),
  })
}

// Returns the promised rooms. Unless those house everyone, it adds as many of the wanted ones as
// can be filled along with them.
pub fn fillable(home: Household, wanted: [Room]) -> List<Room> {
  var rooms = promised_rooms(home)
  if houses_all(home, rooms) { return rooms }
  extra = wanted.filter(room => not rooms.any(kept => kept.cabin == room.cabin))
  if home.seat(rooms + extra) is not none { return rooms + extra }
  for room in extra {
    rooms.push(room)
    if home.seat(rooms) is none { _ = rooms.pop() }
  }

  rooms
}

// The rooms have to come from `fillable` or `enlarge`, or be ones that the household is in.
pub fn seat(home: Household, rooms: [Room], before: [Share] = []) -> List<Share> {
  home.seat(rooms, before) else panic("the rooms can be filled")
}

// Seats the household in its promised rooms, and in such of the wanted ones as it can fill.
pub fn seat_in_wanted(home: Household, wanted: [Room], before: [Share]) -> List<Share> {
  seat(home, fillable(home, wanted), before)
}

// Returns none if the rooms can't all be filled.
fn shortfall_in(home: Household, rooms: [Room]) -> Shortfall? {
  stays.shortfall_of(home.groups, try home.seat(rooms))
}

pub fn houses_all(home: Household, rooms: [Room]) -> Bool {
  shortfall_in(home, rooms) == Shortfall {}
}

// `offers` has the cabins that each group may take, the best first. Afterward none of them would
// house anyone more, whether beside a group's own cabins or in place of one.
pub fn enlarge(home: Household, start: [Room], offers: [List<Size>]) -> List<Room> {
  var rooms = copy start
  while better_rooms(home, rooms, offers) is some(better) { rooms = trimmed(home, better) }
  rooms
}

fn better_rooms(home: Household, rooms: [Room], offers: [List<Size>]) -> List<Room>? {
  shortfall = stays.shortfall_of(home.groups, seat(home, rooms))
  if shortfall.unplaced == 0 { return none }

  // Children who are given to the adults that stay longest are least likely to have to move.
  hosts = List.filled_by(offers.size, at => Size(at)).sorted_by(at => -home.groups[at].end)
  for host in hosts {
    for cabin in one_of_each_kind(home, offers[host], rooms) {
      wider = rooms + [Room { cabin, host }]
      if shortfall_in(home, wider) is some(left) and left < shortfall { return wider }
      for at, room in rooms {
        if room.host != host or home.promised[host].has(room.cabin) { continue }
        var exchanged = copy rooms
        exchanged[at].cabin = cabin
        if shortfall_in(home, exchanged) is some(left) and left < shortfall { return exchanged }
      }
    }
  }

  none
}

// Cabins of one kind house the same guests, so only the first is tried.
fn one_of_each_kind(home: Household, offered: [Size], rooms: [Room]) -> List<Size> {
  var found = List<Size>()
  cabins = home.lodge.cabins[..]
  for cabin in offered {
    is_new = found.all(other => cabins[other].kind() != cabins[cabin].kind())
    if is_new and not rooms.any(room => room.cabin == cabin) { found.push(cabin) }
  }

  found
}

// Gives back the rooms that house nobody more than the others do.
fn trimmed(home: Household, all: [Room]) -> List<Room> {
  shortfall = shortfall_in(home, all)
  var rooms = copy all
  for at in reverse 0..rooms.size {
    if home.promised[rooms[at].host].has(rooms[at].cabin) { continue }
    room = rooms.remove(at)
    if shortfall_in(home, rooms) != shortfall { rooms.insert(at, room) }
  }

  rooms
}
