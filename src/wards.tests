import ./helpers/samples { garden, groups_of, people }

// Two bookings of adults, and one of three children.
fn two_hosts() -> Leg {
  Leg { groups: groups_of([(garden, people(2)), (garden, people(2)), (garden, people(0, 3))]) }
}

// The children who are with each booking of adults, in a cabin of its own.
fn shares_with(counts: [Size]) -> List<Share> {
  var shares = List<Share>()
  for host, count in counts {
    shares.push(Share { cabin: host, guests: people(2), strand: host })
    if count > 0 {
      shares.push(Share { cabin: host, guests: people(0, count), strand: 2 })
    }
  }

  shares
}

// `other_nights` and `this_night` are as the previous import had them.
fn parted(other_nights: List<Size>, this_night: List<Size>, now: List<Size>) -> Int {
  due = recall(two_hosts(), shares_with(this_night), (host, _) => other_nights[host] > 0)
  count_parted(two_hosts(), due, in_shares(shares_with(now)))
}

test parted {
  [3, 0], [3, 0], [3, 0] => 0
  [3, 0], [0, 3], [3, 0] => 3
  [2, 1], [2, 1], [1, 2] => 1
  [3, 0], [3, 0], [1, 0] => 0  // Those who have no bed aren't with other adults.
  [1, 0], [1, 0], [1, 2] => 2  // More children were added to the booking.
  [3, 0], [0, 0], [0, 3] => 3  // So was another night.
  [0, 0], [0, 0], [0, 3] => 0
}
