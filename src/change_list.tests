import ./helpers/samples { people, span }
import ./lodge { Labels }

fn row_in(cabin: Str, party: Str = "Silva", bookings: Str = "B1 + B2") -> Row {
  Row { labels: Labels { cabin, party, bookings }, nights: span(1, 3), guests: people(2) }
}

test "a row that differs only in case is no change" {
  expect between([row_in("ONÇA", "silva", "b1 + b2")], [row_in("Onça")])
    == Changes { removed: [], added: [] }
}

test "a row that differs only in its cabin, apart from case, is switched" {
  (from, to) = (row_in("BOTO", "silva", "b1 + b2"), row_in("Tatu"))
  expect between([from], [to])
    == Changes { removed: [], switched: [Switch { from, to }], added: [] }
}

test "a row that differs in any other cell is removed and added" {
  (before, cabin) = (row_in("Boto"), each("Boto", "Tatu"))
  after = each(
    row_in(cabin, party: "Silvá"),
    row_in(cabin, bookings: "B2 + B1"),
    Row { ..row_in(cabin), nights: span(0, 3) },
    Row { ..row_in(cabin), nights: span(1, 4) },
    Row { ..row_in(cabin), guests: people(1) },
    Row { ..row_in(cabin), guests: people(2, 1) },
  )
  expect between([before], [after]) == Changes { removed: [before], added: [after] }
}

test "removals and additions are in the order of their files" {
  expect between(
    ["Z", "K", "A"].map(name => row_in(name, party: name)),
    ["Y", "K", "B"].map(name => row_in(name, party: name)),
  )
    == Changes {
      removed: [row_in("Z", "Z"), row_in("A", "A")],
      added: [row_in("Y", "Y"), row_in("B", "B")],
    }
}

fn summary(changes: Changes) -> List<Text> {
  changes.removed.map(row => "remove {row.labels.cabin}")
    + changes.switched.map(switch => "{switch.from.labels.cabin} to {switch.to.labels.cabin}")
    + changes.added.map(row => "add {row.labels.cabin}")
}

test "rows that are alike are paired in order, leaving out those that stay" {
  (three, four) =
    (["Z", "K", "A"].map(name => row_in(name)), ["K", "Y", "B", "C"].map(name => row_in(name)))
  expect summary(between(three, four)) == ["Z to Y", "A to B", "add C"]
  expect summary(between(four, three)) == ["remove C", "Y to Z", "B to A"]
}

// Each is the old cabin, new cabin, first night and last morning of a party of its own.
fn summary_for(stays: [(Text, Text, Int, Int)]) -> List<Text> {
  var previous = List<Row>(), current = List<Row>()
  for at, (from, to, first, end) in stays {
    previous.push(Row { ..row_in(from, "P{at}"), nights: span(first, end) })
    current.push(Row { ..row_in(to, "P{at}"), nights: span(first, end) })
  }

  summary(between(previous, current))
}

test "a switch waits until its new cabin has been left, however that's spelled, and no longer" {
  expect summary_for([("A", "B", 1, 3), ("X", "Y", 1, 3), ("b", "C", 2, 4), ("V", "W", 1, 3)])
    == ["X to Y", "b to C", "A to B", "V to W"]
}

test "a switch waits for all who are in its way, and for those in theirs" {
  expect summary_for([("A", "B", 1, 5), ("B", "C", 1, 3), ("B", "D", 3, 5), ("C", "E", 0, 2)])
    == ["B to D", "C to E", "B to C", "A to B"]
}

test "a switch doesn't wait for guests who depart as its own arrive" {
  expect summary_for([("A", "B", 3, 5), ("B", "A", 1, 3)]) == ["A to B", "B to A"]
}

test "of two parties that trade cabins, the first is removed and added" {
  expect summary_for([("A", "B", 1, 3), ("B", "A", 1, 3)]) == ["remove A", "B to A", "add B"]
}

test "one row of each ring is removed, and none that only waits for a ring" {
  expect summary_for([("X", "A", 3, 9), ("A", "B", 1, 4), ("B", "C", 0, 3), ("C", "A", 0, 3)])
    == ["remove A", "X to A", "C to A", "B to C", "add B"]
  expect summary_for([("A", "B", 1, 3), ("C", "D", 1, 3), ("B", "A", 1, 3), ("D", "C", 1, 3)])
    == ["remove A", "remove C", "B to A", "D to C", "add B", "add D"]
}

test "a long stay that trades cabins with two short ones is the only one removed" {
  expect summary_for([("A", "B", 1, 3), ("B", "A", 1, 5), ("A", "B", 3, 5)])
    == ["remove B", "A to B", "A to B", "add A"]
}
