// Finds the way of sharing out one night's cabins that leaves out the fewest guests, and first of
// those who are owed a bed. It gives each demand a turn, and keeps the best way to reach each count
// of cabins taken. So it is exact, but it gives up if there are too many such counts.
import ./beds { Guests }
import ./dividing
import ./lodge { Cabin }
import ./owing { Owed, Shortfall }

// Guests, the cabins that they have to use, and the others that would do.
pub data Demand { guests: Guests, promised: List<Size>, suitable: List<Size>, owed: Owed = Owed {} }

// An open cabin, and the position of the demand that gets it.
pub data Pick { demand: Size, cabin: Size }

pub type Verdict = no_better | better(List<Pick>) | too_many_ways

// A step is a look at one cabin. These take about a tenth of a second.
const usual_steps = 20_000_000
const steps_per_way = 32

// Looks for the best way that falls less short than `to_beat`.
pub fn solve(
  cabins: [Cabin],
  open: [Size],
  demands: [Demand],
  to_beat: Shortfall,
  max_steps: Int = usual_steps,
) -> Verdict {
  kinds = open.group_by(cabin => cabins[cabin].kind()).values()

  // Those with the least choice go first, after which more of the cabins are interchangeable.
  order = List
    .filled_by(demands.size, at => Size(at))
    .sorted_by(at => (demands[at].suitable.size, demands[at].guests.total()))
  uses = order.map(at => kinds.map(kind => demands[at].suitable.has(kind[0])))

  var packer = Packer { cabins, kinds, demands, to_beat, steps_left: max_steps }
  packer.ways[List.filled(kinds.size, Size(0))] = Way {}
  for position, demand in order {
    turn = Turn { demand, can_use: uses[position], lesser: packer.lesser_kinds(uses[position..]) }
    for taken, way in replace(edit packer.ways, Map()) {
      var hand = Hand { taken, cabins: demands[demand].promised }
      packer.deal(turn, way, edit hand)
    }

    if packer.steps_left < 0 { return :too_many_ways }
  }

  best = packer.ways.values().min_by(way => way.shortfall) else return :no_better
  :better(packer.picks_of(best))
}

// A way to house the demands that have had their turn. Its latest pick is in the packer's trail.
data Way { shortfall: Shortfall = Shortfall {}, latest: Size? = none }

data Link { pick: Pick, previous: Size? }

type Packer {
  cabins: [Cabin],
  kinds: [List<Size>],  // the open cabins, by kind
  demands: [Demand],
  to_beat: Shortfall,
  steps_left: Int,
  ways: Map<List<Size>, Way> = Map(),  // by how many of each kind they take
  trail: List<Link> = [],
}

// For each kind, whether the demand can use it, and the kinds that it should rather take.
data Turn { demand: Size, can_use: [Bool], lesser: List<List<Size>> }

// What a demand is trying out: its promised cabins, and then one for each of `kinds`. `taken`
// counts those along with all that earlier demands took.
data Hand { taken: List<Size>, cabins: List<Size>, kinds: List<Size> = [] }

// Tries the hand, and all that can be made by adding cabins of its last kind or later ones.
fn Packer.deal(edit self, turn: Turn, way: Way, edit hand: Hand) {
  if @steps_left < 0 { return }
  own = @shortfall_with(turn, hand) else return
  shortfall = way.shortfall.plus(own)
  if shortfall < (@ways.get(hand.taken)?.shortfall else @to_beat)
      and not @is_wasteful(turn, edit hand, own) {
    @keep(turn, Way { ..way, shortfall }, hand)
  }

  if own.unplaced == 0 { return }
  for kind in (hand.kinds.last() else 0)..@kinds.size {
    if not turn.can_use[kind] { continue }
    hand.cabins.push(@kinds[kind].get(hand.taken[kind]) else continue)
    hand.kinds.push(kind)
    hand.taken[kind] += 1
    @deal(turn, way, edit hand)
    hand.taken[kind] -= 1
    _ = hand.kinds.pop()
    _ = hand.cabins.pop()
  }
}

// Returns none if the guests can't fill the hand's cabins.
fn Packer.shortfall_with(edit self, turn: Turn, hand: Hand) -> Shortfall? {
  @steps_left -= hand.cabins.size + @kinds.size
  (guests, owed) = (@demands[turn.demand].guests, @demands[turn.demand].owed)
  owed.shortfall(guests, try dividing.housed_in(@cabins, guests, hand.cabins, owed))
}

// Whether as many would be housed if one of the cabins were exchanged for a lesser that is left.
fn Packer.is_wasteful(edit self, turn: Turn, edit hand: Hand, shortfall: Shortfall) -> Bool {
  for index, kind in copy hand.kinds {
    if index > 0 and hand.kinds[index - 1] == kind { continue }
    at = hand.cabins.size - hand.kinds.size + index
    for other in turn.lesser[kind] {
      own = replace(edit hand.cabins[at], @kinds[other].get(hand.taken[other]) else continue)
      instead = @shortfall_with(turn, hand)
      hand.cabins[at] = own
      if instead == shortfall { return true }
    }
  }

  false
}

fn Packer.keep(edit self, turn: Turn, way: Way, hand: Hand) {
  var latest = way.latest
  for cabin in hand.cabins.last_items(hand.kinds.size) {
    @trail.push(Link { pick: Pick { demand: turn.demand, cabin }, previous: latest })
    latest = @trail.size - 1
  }

  @ways[hand.taken] = Way { ..way, latest }
  @steps_left -= steps_per_way
}

fn Packer.picks_of(self, way: Way) -> List<Pick> {
  var picks = List<Pick>(), next = way.latest
  while next is some(at) {
    picks.push(@trail[at].pick)
    next = @trail[at].previous
  }

  picks
}

// `uses` has the kinds that this turn's demand can use, and then each later one's. Of two kinds
// that can stand in for each other, the earlier counts as the lesser.
fn Packer.lesser_kinds(edit self, uses: [List<Bool>]) -> List<List<Size>> {
  distinct_uses = Set.of(uses).keys()
  @steps_left -= @kinds.size * @kinds.size * distinct_uses.size
  usable = List.filled_by(@kinds.size, kind => Size(kind)).filter(kind => uses[0][kind])
  List.filled_by(@kinds.size, kind => usable.filter(other => {
    @can_stand_in(distinct_uses, kind, other)
      and (other < kind or not @can_stand_in(distinct_uses, other, kind))
  }))
}

// Whether all who could use the other kind would do as well with this one.
fn Packer.can_stand_in(self, uses: [List<Bool>], kind: Size, other: Size) -> Bool {
  (ours, theirs) = (@cabins[@kinds[kind][0]].beds, @cabins[@kinds[other][0]].beds)
  ours.adult_places >= theirs.adult_places
    and ours.places >= theirs.places
    and uses.all(can_use => can_use[kind] or not can_use[other])
}
