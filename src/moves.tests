import ./helpers/samples { people }

fn in_cabin(cabin: Size, adults: Size, children: Size = 0) -> Share {
  Share { cabin, guests: people(adults, children) }
}

fn move(from: Size, to: Size, guests: Guests) -> Move {
  Move { from, to, guests, strands: [(0, 0)] }
}

test "only the guests who change cabin have moved" {
  expect between([in_cabin(0, 2), in_cabin(1, 1, 1)], [in_cabin(0, 2), in_cabin(2, 1, 1)])
    == [move(1, 2, people(1, 1))]
}

test "guests who come or go haven't moved" {
  (few, more) = ([in_cabin(0, 2)], [in_cabin(0, 2, 1), in_cabin(1, 1)])
  expect between(few, more) == [] and between(more, few) == []
}

test "those who shared a cabin move together" {
  expect between([in_cabin(0, 2), in_cabin(1, 1, 1)], [in_cabin(2, 1, 1), in_cabin(3, 2)])
    == [move(0, 3, people(2)), move(1, 2, people(1, 1))]
}

test "one cabin's guests may be split between two" {
  expect between([in_cabin(0, 3)], [in_cabin(1, 2), in_cabin(2, 1)])
    == [move(0, 1, people(2)), move(0, 2, people(1))]
}

fn couple_of(strand: Size, cabin: Size) -> Share { Share { cabin, guests: people(2), strand } }

test "two strands that swap cabins have both moved" {
  swaps = between([couple_of(0, 0), couple_of(1, 1)], [couple_of(1, 0), couple_of(0, 1)])
  expect swaps.map(swap => (swap.from, swap.to)) == [(0, 1), (1, 0)]
}

test "guests who pass to another strand have only moved if they change cabin" {
  turnovers = [
    Turnover { strand: 0, leaving: people(0), joining: people(2) },
    Turnover { strand: 1, leaving: people(2), joining: people(0) },
  ]

  before = [couple_of(0, 0), couple_of(1, 1)]
  expect between(before, [couple_of(0, 0), couple_of(0, 1)], turnovers) == []
  expect between(before, [couple_of(0, 1), couple_of(0, 2)], turnovers) == [move(0, 2, people(2))]
  expect between(before, [couple_of(0, 0), couple_of(0, 2)], turnovers)
    == [Move { from: 1, to: 2, guests: people(2), strands: [(1, 0)] }]
}

test "guests who can move together do, whichever cabin comes first" {
  (small, large) = each((1, 2), (2, 1))
  after = [in_cabin(small, 1), in_cabin(large, 2)].sorted_by(share => share.cabin)
  expect between([in_cabin(0, 2, 2)], after) == [move(0, large, people(2))]
}
