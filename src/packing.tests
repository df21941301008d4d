import random
import ./helpers/samples { lodge_of, people, river }

// Who is left out if each demand has these cabins, or none if one of them can't fill its own.
fn unplaced_with(cabins: [Cabin], demands: [Demand], picks: [Pick]) -> Shortfall? {
  var unplaced = Shortfall {}
  for at, demand in demands {
    own = demand.promised + picks.filter(pick => pick.demand == at).map(pick => pick.cabin)
    housed = try dividing.housed_in(cabins, demand.guests, own, demand.owed)
    unplaced = unplaced.plus(demand.owed.shortfall(demand.guests, housed))
  }

  unplaced
}

// Tries every cabin that is still `open` with every demand that it suits, and with none.
fn fewest_unplaced(cabins: [Cabin], open: [Size], demands: [Demand], picks: [Pick]) -> Shortfall? {
  cabin = open.first() else return unplaced_with(cabins, demands, picks)
  var counts: List<Shortfall?> = [fewest_unplaced(cabins, open[1..], demands, picks)]
  for at, demand in demands {
    if not demand.suitable.has(cabin) { continue }
    counts.push(fewest_unplaced(cabins, open[1..], demands, picks + [Pick { demand: at, cabin }]))
  }

  counts.filter_map(count => count).min()
}

const layouts: List<Text> = [
  "single",
  "double",
  "double",
  "double + child bed",
  "3 singles",
  "single + 3 child beds",
]

test "the way that is found is a real one, and none leaves out fewer" (seed: u32) {
  var rng = random.new(seed)
  cabins = lodge_of(
    List.filled_by(7, _ => (Size(rng.below(3)), copy layouts[rng.below(layouts.size)]))
  ).cabins

  // Cabin 0 is promised, and each demand can use any choice of the categories.
  open = List.filled_by(6, at => Size(at + 1))
  var demands = List.filled_by(rng.between(1, 4), _ => {
    suits = List.filled_by(3, _ => rng.chance(0.7))
    suitable = open.filter(cabin => suits[cabins[cabin].category])
    Demand { guests: people(rng.between(1, 4), rng.below(4)), promised: [], suitable }
  })

  if demands[0].guests.adults > 1 { demands[0].promised = [0] }
  if each(false, true) {
    for edit demand in demands { demand.owed = samples.any_owed(edit rng, demand.guests) }
  }

  fewest = fewest_unplaced(cabins, open, demands, []) else panic("all can be left out")
  expect solve(cabins, open, demands, fewest) == :no_better

  to_beat = fewest.plus(each(Shortfall { unplaced: 1 }, Shortfall { firm: 99 }))
  :better(picks) = solve(cabins, open, demands, to_beat) else panic("there is a way")
  expect unplaced_with(cabins, demands, picks) == fewest
  expect picks.all(pick => demands[pick.demand].suitable.has(pick.cabin))
  expect Set.of(picks.map(pick => pick.cabin)).size == picks.size
}

test "the packer gives no answer if it runs out of steps" {
  cabins = lodge_of([(river, "double"), (river, "3 singles")]).cabins
  demands = [2, 3].map(adults => Demand { guests: people(adults), promised: [], suitable: [0, 1] })
  expect solve(cabins, [0, 1], demands, Shortfall { unplaced: 1 }) is :better(_)
  expect solve(cabins, [0, 1], demands, Shortfall { unplaced: 1 }, max_steps: 10) == :too_many_ways
}
