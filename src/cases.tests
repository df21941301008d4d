// The owner's own cases, from the files' rows to the whole call list.
import ./helpers/cases {
  Rows, ana_and_child, call_list, changes_with_no_call, check_twice, two_doubles, two_triples,
}
import ./helpers/samples

test "a couple who stay on aren't taken for a friend whose contact is blank too" {
  rows = Rows {
    cabins: """
      Tatu,twin,1,2 singles
      Boto,double,2,1 double
      Arara,double,2,1 double
      """,
    reservations: """
      B1,Silva,double,2027-03-01,2027-03-03,2,0,ana@example.org
      B2,Silva,twin,2027-03-01,2027-03-03,1,0,
      B3,Silva,double,2027-03-03,2027-03-05,2,0,
      """,
  }

  expect call_list(rows) == """
    Read 3 bookings, 3 cabins, 0 closures and 0 promises.
    Guest nights: 10 booked, 10 placed, 0 unplaced. Moves: 0.

    Nobody needs a call.

    """
}

test "a joined stay isn't split when its party books another room" {
  rows = Rows {
    cabins: two_doubles,
    reservations: """
      B1,Silva,double,2027-03-01,2027-03-03,2,0,ana@example.org
      B2,Silva,double,2027-03-03,2027-03-05,2,0,ana@example.org
      B3,Silva,double,2027-02-28,2027-03-03,2,0,ana@example.org
      """,
    previous: "Arara,Silva,2027-03-01,2027-03-05,2,0,B1 + B2",
  }

  expect changes_with_no_call(rows) == """
    1 change to the previous import:
      ADD  Silva  B3  3 nights from 2027-02-28: 2 adults in Boto

    """
}

test "a child stays with their parents when friends join the party" {
  rows = Rows {
    cabins: two_triples,
    reservations: ana_and_child + "B3,Silva,double,2027-03-02,2027-03-05,2,0,tom@example.org",
    previous: "Arara,Silva,2027-03-03,2027-03-05,2,1,B1 + B2",
  }

  expect changes_with_no_call(rows) == """
    1 change to the previous import:
      ADD  Silva  B3  3 nights from 2027-03-02: 2 adults in Boto

    """
}

test "two families don't trade children when one's cabin closes" {
  rows = Rows {
    cabins: two_triples + "\nTucano,double,1,1 double + 1 child bed",
    reservations: ana_and_child + """
      B3,Silva,double,2027-03-01,2027-03-05,2,0,rui@example.org
      B4,Silva,double,2027-03-01,2027-03-05,0,1,rui@example.org
      """,
    closures: "Boto,2027-03-01,2027-03-04",
    previous: """
      Boto,Silva,2027-03-01,2027-03-05,2,1,B3 + B4
      Arara,Silva,2027-03-03,2027-03-05,2,1,B1 + B2
      """,
  }

  expect changes_with_no_call(rows) == """
    1 change to the previous import:
      SWITCH  Silva  B3 + B4  4 nights from 2027-03-01: 2 adults and 1 child from Boto to Tucano

    """
}

test "nor do they on a first run, with or without contacts" {
  (ana, rui) = each(("ana@example.org", "rui@example.org"), ("", ""))
  rows = Rows {
    cabins: two_triples,
    reservations: """
      B1,Silva,double,2027-03-01,2027-03-03,1,1,{ana}
      B2,Silva,double,2027-03-01,2027-03-03,0,1,{ana}
      B3,Silva,double,2027-03-01,2027-03-04,2,0,{rui}
      B4,Silva,double,2027-03-01,2027-03-04,0,1,{rui}
      """,
  }

  expect call_list(rows) == """
    Read 4 bookings, 2 cabins, 0 closures and 0 promises.
    Guest nights: 15 booked, 15 placed, 0 unplaced. Moves: 0.

    Nobody needs a call.

    """
}

test "a child who is booked later joins the booking with the same contact" {
  rows = Rows {
    cabins: two_triples,
    reservations: ana_and_child + "B3,Silva,double,2027-03-01,2027-03-05,2,0,rui@example.org",
    previous: """
      Arara,Silva,2027-03-01,2027-03-05,2,0,B3
      Boto,Silva,2027-03-03,2027-03-05,2,0,B1
      """,
  }

  expect changes_with_no_call(rows) == """
    2 changes to the previous import:
      REMOVE  Silva  B1       2 nights from 2027-03-03: 2 adults in Boto
      ADD     Silva  B1 + B2  2 nights from 2027-03-03: 2 adults and 1 child in Boto

    """
}

// Ana has had Arara since an earlier round. Her child and two friends are booked in this one.
fn child_and_friends(cabins: Str) -> Rows {
  Rows {
    cabins,
    reservations: """
      B1,Silva,double,2027-03-01,2027-03-03,2,0,ana@example.org
      B2,Silva,double,2027-03-01,2027-03-03,0,1,ana@example.org
      B3,Silva,double,2027-03-01,2027-03-03,2,0,tom@example.org
      """,
    previous: "Arara,Silva,2027-03-01,2027-03-03,2,0,B1",
  }
}

test "a new child joins their parent, though friends who are just as new have a spare bed" {
  expect changes_with_no_call(child_and_friends(two_triples)) == """
    3 changes to the previous import:
      REMOVE  Silva  B1       2 nights from 2027-03-01: 2 adults in Arara
      ADD     Silva  B3       2 nights from 2027-03-01: 2 adults in Boto
      ADD     Silva  B1 + B2  2 nights from 2027-03-01: 2 adults and 1 child in Arara

    """
}

test "a parent goes to a free cabin that sleeps their new child too" {
  rows = child_and_friends("Boto,double,1,1 double + 1 child bed\nArara,double,1,1 double")
  expect changes_with_no_call(rows) == """
    3 changes to the previous import:
      REMOVE  Silva  B1       2 nights from 2027-03-01: 2 adults in Arara
      ADD     Silva  B1 + B2  2 nights from 2027-03-01: 2 adults and 1 child in Boto
      ADD     Silva  B3       2 nights from 2027-03-01: 2 adults in Arara

    """
}

test "a stay whose headcount changes is still one stay on the next run" {
  rows = Rows {
    cabins: two_triples,
    reservations: """
      B1,Silva,double,2027-03-01,2027-03-03,2,0,ana@example.org
      B2,Silva,double,2027-03-03,2027-03-05,2,1,rui@example.org
      B3,Silva,double,2027-03-03,2027-03-05,2,0,ana@example.org
      """,
    previous: "Arara,Silva,2027-03-01,2027-03-05,2,0,B1 + B2",
  }

  calls = """
    Read 3 bookings, 2 cabins, 0 closures and 0 promises.
    Guest nights: 14 booked, 14 placed, 0 unplaced. Moves: 0.

    Nobody needs a call.

    """
  changes = """
    4 changes to the previous import:
      REMOVE  Silva  B1 + B2  4 nights from 2027-03-01: 2 adults in Arara
      ADD     Silva  B1       2 nights from 2027-03-01: 2 adults in Arara
      ADD     Silva  B3       2 nights from 2027-03-03: 2 adults in Boto
      ADD     Silva  B2       2 nights from 2027-03-03: 2 adults and 1 child in Arara

    """
  check_twice(rows, calls, changes)
}

test "a stay that has to move keeps its call on the next run" {
  rows = Rows {
    cabins: two_doubles,
    reservations: """
      B1,Silva,double,2027-03-01,2027-03-03,2,0,ana@example.org
      B2,Silva,double,2027-03-03,2027-03-05,2,0,rui@example.org
      B3,Silva,double,2027-03-01,2027-03-03,2,0,rui@example.org
      """,
    closures: "Arara,2027-03-03,2027-03-04",
    promises: "B1,Arara",
    previous: "Arara,Silva,2027-03-01,2027-03-05,2,0,B1 + B2",
  }

  calls = """
    Read 3 bookings, 2 cabins, 1 closure and 1 promise.
    Guest nights: 12 booked, 12 placed, 0 unplaced. Moves: 1.

    1 call to make, in order of arrival:

    Silva, arriving 2027-03-01 (rui@example.org)
      MOVE  B2  on 2027-03-03: 2 adults from Arara to Boto

    """
  changes = """
    4 changes to the previous import:
      REMOVE  Silva  B1 + B2  4 nights from 2027-03-01: 2 adults in Arara
      ADD     Silva  B3       2 nights from 2027-03-01: 2 adults in Boto
      ADD     Silva  B1       2 nights from 2027-03-01: 2 adults in Arara
      ADD     Silva  B2       2 nights from 2027-03-03: 2 adults in Boto

    """
  check_twice(rows, calls, changes)
}

test "and it still moves from the cabin that it had, with no contacts to go by" {
  rows = Rows {
    cabins: two_doubles + "\nTucano,double,1,1 double",
    reservations: """
      B1,Silva,double,2027-03-01,2027-03-03,2,0,
      B2,Silva,double,2027-03-01,2027-03-03,2,0,
      B3,Silva,double,2027-03-03,2027-03-05,2,0,
      """,
    closures: """
      Arara,2027-03-03,2027-03-04
      Boto,2027-03-03,2027-03-04
      Tucano,2027-03-01,2027-03-02
      """,
    previous: """
      Boto,Silva,2027-03-01,2027-03-03,2,0,B1
      Arara,Silva,2027-03-01,2027-03-05,2,0,B2 + B3
      """,
  }

  calls = """
    Read 3 bookings, 3 cabins, 3 closures and 0 promises.
    Guest nights: 12 booked, 12 placed, 0 unplaced. Moves: 1.

    1 call to make, in order of arrival:

    Silva, arriving 2027-03-01 (no contact given)
      MOVE  B3  on 2027-03-03: 2 adults from Arara to Tucano

    """
  changes = """
    3 changes to the previous import:
      REMOVE  Silva  B2 + B3  4 nights from 2027-03-01: 2 adults in Arara
      ADD     Silva  B2       2 nights from 2027-03-01: 2 adults in Arara
      ADD     Silva  B3       2 nights from 2027-03-03: 2 adults in Tucano

    """
  check_twice(rows, calls, changes)
}

// Rui's room and Ana's both end as B3 begins.
const rui_and_ana = """
  B1,Silva,double,2027-03-01,2027-03-03,2,0,rui@example.org
  B2,Silva,double,2027-03-01,2027-03-03,2,0,ana@example.org

  """

test "a contact tells who stays on whatever its case, though they then have to move" {
  rows = Rows {
    cabins: two_doubles,
    reservations: rui_and_ana + "B3,Silva,double,2027-03-03,2027-03-05,2,0,Ana@Example.org",
    closures: "Arara,2027-03-03,2027-03-04",
    promises: "B1,Boto\nB2,Arara",
  }

  expect call_list(rows) == """
    Read 3 bookings, 2 cabins, 1 closure and 2 promises.
    Guest nights: 12 booked, 12 placed, 0 unplaced. Moves: 1.

    1 call to make, in order of arrival:

    Silva, arriving 2027-03-01 (Ana@Example.org)
      MOVE  B3  on 2027-03-03: 2 adults from Arara to Boto

    """
}

test "the stay column outranks a contact, and a row may stop short of it" {
  rows = Rows {
    cabins: two_doubles,
    reservations: rui_and_ana + "B3,Silva,double,2027-03-03,2027-03-05,2,0,ana@example.org",
    previous: """
      Boto,Silva,2027-03-01,2027-03-03,2,0,B2
      Arara,Silva,2027-03-01,2027-03-03,2,0,B1,B1 + B3
      """,
    previous_header: samples.import_header,
  }

  expect call_list(rows) == """
    Read 3 bookings, 2 cabins, 0 closures and 0 promises.
    Guest nights: 12 booked, 12 placed, 0 unplaced. Moves: 0.

    Nobody needs a call.

    2 changes to the previous import:
      REMOVE  Silva  B1       2 nights from 2027-03-01: 2 adults in Arara
      ADD     Silva  B1 + B3  4 nights from 2027-03-01: 2 adults in Arara

    """
}

test "the stay column keeps the call of a stay that moves and is partly unplaced" {
  rows = Rows {
    cabins: two_doubles,
    reservations: rui_and_ana + "B3,Silva,double,2027-03-03,2027-03-06,2,0,ana@example.org",
    closures: """
      Arara,2027-03-03,2027-03-05
      Boto,2027-03-05,2027-03-05
      """,
    previous: """
      Boto,Silva,2027-03-01,2027-03-03,2,0,B2,
      Arara,Silva,2027-03-01,2027-03-03,2,0,B1,B1 + B3
      Boto,Silva,2027-03-03,2027-03-05,2,0,B3,B1 + B3
      """,
    previous_header: samples.import_header,
  }

  expect call_list(rows) == """
    Read 3 bookings, 2 cabins, 2 closures and 0 promises.
    Guest nights: 14 booked, 12 placed, 2 unplaced. Moves: 1.

    1 call to make, in order of arrival:

    Silva, arriving 2027-03-01 (ana@example.org)
      MOVE      B3  on 2027-03-03: 2 adults from Arara to Boto
      UNPLACED  B3  1 night from 2027-03-05: 2 adults; overbooked during repairs

    Nothing has changed since the previous import.

    """
}
