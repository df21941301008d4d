import ./samples { people }

fn in_cabin(cabin: Size, adults: Size, children: Size = 0) -> Share {
  Share { cabin, guests: people(adults, children) }
}

test "only the guests who change cabin have moved" {
  change = between([in_cabin(0, 2), in_cabin(1, 1, 1)], [in_cabin(0, 2), in_cabin(2, 1, 1)])
  expect change == Changeover { moves: [Move { from: 1, to: 2, guests: people(1, 1) }] }
}

test "guests who come or go haven't moved" {
  (few, more) = ([in_cabin(0, 2)], [in_cabin(0, 2, 1), in_cabin(1, 1)])
  others: List<Share> = [in_cabin(0, 0, 1), in_cabin(1, 1)]
  expect between(few, more) == Changeover { came: others }
  expect between(more, few) == Changeover { left: others }
}

test "those who shared a cabin move together" {
  change = between([in_cabin(0, 2), in_cabin(1, 1, 1)], [in_cabin(2, 1, 1), in_cabin(3, 2)])
  expect change.moves
    == [Move { from: 0, to: 3, guests: people(2) }, Move { from: 1, to: 2, guests: people(1, 1) }]
}

test "one cabin's guests may be split between two" {
  expect between([in_cabin(0, 3)], [in_cabin(1, 2), in_cabin(2, 1)]).moves
    == [Move { from: 0, to: 1, guests: people(2) }, Move { from: 0, to: 2, guests: people(1) }]
}
