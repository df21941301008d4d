// The owner's own cases, from the files' rows to the whole call list.
import ./helpers/cases {
  Rows, ana_and_child, call_list, changes_with_no_call, check_twice, two_doubles, two_triples,
}
import ./helpers/samples { garden, river, suite }

test "an upgrade isn't taken back when a cancellation frees the cabin that was booked" {
  rows = Rows {
    cabins: """
      Boto,river double,2,1 double
      Tucano,canopy suite,3,1 king
      """,
    reservations: "B2,Silva,river double,2027-03-01,2027-03-04,2,0,",
    previous: """
      Boto,Haddad,2027-03-01,2027-03-04,2,0,B1
      Tucano,Silva,2027-03-01,2027-03-04,2,0,B2
      """,
  }

  expect call_list(rows) == """
    Read 1 booking, 2 cabins, 0 closures and 0 promises.
    Guest nights: 6 booked, 6 placed, 0 unplaced. Moves: 0.

    Nobody needs a call.

    1 upgrade:
      Silva  B2  3 nights from 2027-03-01: river double to canopy suite (Tucano)

    1 change to the previous import:
      REMOVE  Haddad  B1  3 nights from 2027-03-01: 2 adults in Boto

    """
}

test "a guest keeps their bed under a corrected name, though giving it away would house more" {
  rows = Rows {
    cabins: "Boto,river double,2,1 double",
    reservations: """
      B1,Okafor,river double,2027-03-01,2027-03-04,1,0,
      B2,Silva,river double,2027-03-02,2027-03-05,2,0,
      """,
    previous: "Boto,Okafer,2027-03-01,2027-03-04,2,0,B1",
  }

  expect call_list(rows) == """
    Read 2 bookings, 1 cabin, 0 closures and 0 promises.
    Guest nights: 9 booked, 5 placed, 4 unplaced. Moves: 0.

    1 call to make, in order of arrival:

    Silva, arriving 2027-03-02 (no contact given)
      UNPLACED  B2  2 nights from 2027-03-02: 2 adults; overbooked

    3 changes to the previous import:
      REMOVE  Okafer  B1  3 nights from 2027-03-01: 2 adults in Boto
      ADD     Okafor  B1  3 nights from 2027-03-01: 1 adult in Boto
      ADD     Silva   B2  1 night from 2027-03-04: 2 adults in Boto

    """
}

test "a cabin that is now promised away costs its guests their bed, and nobody else's" {
  rows = Rows {
    cabins: """
      Boto,river double,2,1 double
      Arara,river double,2,1 double
      """,
    reservations: """
      B1,Haddad,river double,2027-03-01,2027-03-03,2,0,
      B2,Okafor,river double,2027-03-01,2027-03-03,1,0,
      B3,Silva,river double,2027-03-01,2027-03-03,2,0,
      """,
    promises: "B3,Boto",
    previous: """
      Boto,Haddad,2027-03-01,2027-03-03,2,0,B1
      Arara,Okafor,2027-03-01,2027-03-03,1,0,B2
      """,
  }

  expect call_list(rows) == """
    Read 3 bookings, 2 cabins, 0 closures and 1 promise.
    Guest nights: 10 booked, 6 placed, 4 unplaced. Moves: 0.

    1 call to make, in order of arrival:

    Haddad, arriving 2027-03-01 (no contact given)
      UNPLACED  B1  2 nights from 2027-03-01: 2 adults; overbooked

    2 changes to the previous import:
      REMOVE  Haddad  B1  2 nights from 2027-03-01: 2 adults in Boto
      ADD     Silva   B3  2 nights from 2027-03-01: 2 adults in Boto

    """
}

test "a row whose cabin is closed is switched to another" {
  rows = Rows {
    cabins: """
      Boto,river double,2,1 double
      Arara,river double,2,1 double
      """,
    reservations: "B1,Haddad,river double,2027-03-01,2027-03-04,2,0,",
    closures: "Boto,2027-03-02,2027-03-02",
    previous: "Boto,Haddad,2027-03-01,2027-03-04,2,0,B1",
  }

  expect call_list(rows) == """
    Read 1 booking, 2 cabins, 1 closure and 0 promises.
    Guest nights: 6 booked, 6 placed, 0 unplaced. Moves: 0.

    Nobody needs a call.

    1 change to the previous import:
      SWITCH  Haddad  B1  3 nights from 2027-03-01: 2 adults from Boto to Arara

    """
}

test "switches come between the removals and the additions" {
  rows = Rows {
    cabins: """
      Boto,river double,2,1 double
      Tucano,canopy suite,3,1 king
      """,
    reservations: """
      B2,Silva,river double,2027-03-01,2027-03-04,2,0,
      B30,Lindqvist,canopy suite,2027-03-02,2027-03-03,1,1,
      """,
    previous: """
      Tucano,Silva,2027-03-01,2027-03-04,2,0,B2
      Boto,Haddad,2027-03-02,2027-03-05,2,0,B1
      """,
  }

  expect call_list(rows) == """
    Read 2 bookings, 2 cabins, 0 closures and 0 promises.
    Guest nights: 8 booked, 8 placed, 0 unplaced. Moves: 0.

    Nobody needs a call.

    3 changes to the previous import:
      REMOVE  Haddad     B1   3 nights from 2027-03-02: 2 adults in Boto
      SWITCH  Silva      B2   3 nights from 2027-03-01: 2 adults from Tucano to Boto
      ADD     Lindqvist  B30  1 night from 2027-03-02: 1 adult and 1 child in Tucano

    """
}

test "a switch never hides a change of dates, party or guests" {
  rows = Rows {
    cabins: """
      Boto,river double,2,1 double
      Arara,river double,2,1 double
      """,
    reservations: """
      B1,Haddad,river double,2027-03-01,2027-03-04,2,0,
      B2,Okafor,river double,2027-03-05,2027-03-07,2,0,
      B3,Silva,river double,2027-03-08,2027-03-10,1,0,
      """,
    closures: "Boto,2027-03-01,2027-03-10",
    previous: """
      Boto,Haddad,2027-03-01,2027-03-03,2,0,B1
      Boto,Okafer,2027-03-05,2027-03-07,2,0,B2
      Boto,Silva,2027-03-08,2027-03-10,2,0,B3
      """,
  }

  expect call_list(rows) == """
    Read 3 bookings, 2 cabins, 1 closure and 0 promises.
    Guest nights: 12 booked, 12 placed, 0 unplaced. Moves: 0.

    Nobody needs a call.

    6 changes to the previous import:
      REMOVE  Haddad  B1  2 nights from 2027-03-01: 2 adults in Boto
      REMOVE  Okafer  B2  2 nights from 2027-03-05: 2 adults in Boto
      REMOVE  Silva   B3  2 nights from 2027-03-08: 2 adults in Boto
      ADD     Haddad  B1  3 nights from 2027-03-01: 2 adults in Arara
      ADD     Okafor  B2  2 nights from 2027-03-05: 2 adults in Arara
      ADD     Silva   B3  2 nights from 2027-03-08: 1 adult in Arara

    """
}

test "a group's rows are switched first to first" {
  rows = Rows {
    cabins: """
      Tatu,garden twin,1,2 singles
      Paca,garden twin,1,2 singles
      Cutia,garden twin,1,2 singles
      Anta,garden twin,1,2 singles
      """,
    reservations: "B1,Birders,garden twin,2027-03-01,2027-03-03,4,0,",
    closures: """
      Tatu,2027-03-01,2027-03-02
      Paca,2027-03-01,2027-03-02
      """,
    previous: """
      Paca,Birders,2027-03-01,2027-03-03,2,0,B1
      Tatu,Birders,2027-03-01,2027-03-03,2,0,B1
      """,
  }

  expect call_list(rows) == """
    Read 1 booking, 4 cabins, 2 closures and 0 promises.
    Guest nights: 8 booked, 8 placed, 0 unplaced. Moves: 0.

    Nobody needs a call.

    2 changes to the previous import:
      SWITCH  Birders  B1  2 nights from 2027-03-01: 2 adults from Paca to Cutia
      SWITCH  Birders  B1  2 nights from 2027-03-01: 2 adults from Tatu to Anta

    """
}

test "a switch spells the old cabin as it was, and the rest as it is now" {
  rows = Rows {
    cabins: """
      Tucano,canopy suite,3,1 king
      Boto,river double,2,1 double
      """,
    reservations: """
      B1,Silva,river double,2027-03-01,2027-03-03,1,1,
      B2,Silva,river double,2027-03-03,2027-03-04,1,1,
      B3,Moreau,canopy suite,2027-03-06,2027-03-08,2,0,
      """,
    previous: """
      JACANA,MOREAU,2027-03-06,2027-03-08,2,0,b3
      JACANA,SILVA,2027-03-01,2027-03-04,1,1,b1 + b2
      """,
  }

  expect call_list(rows) == """
    Read 3 bookings, 2 cabins, 0 closures and 0 promises.
    Guest nights: 10 booked, 10 placed, 0 unplaced. Moves: 0.

    Nobody needs a call.

    2 changes to the previous import:
      SWITCH  Moreau  B3       2 nights from 2027-03-06: 2 adults from JACANA to Tucano
      SWITCH  Silva   B1 + B2  3 nights from 2027-03-01: 1 adult and 1 child from JACANA to Boto

    """
}

test "a switch is listed apart from the move that it alters" {
  rows = Rows {
    cabins: """
      Boto,river double,2,1 double
      Arara,river double,2,1 double
      Tucano,canopy suite,3,1 king
      """,
    reservations: "B1,Moreau,river double,2027-03-01,2027-03-05,2,0,",
    closures: """
      Boto,2027-03-03,2027-03-04
      Arara,2027-03-01,2027-03-04
      """,
    promises: "B1,Boto",
    previous: """
      Boto,Moreau,2027-03-01,2027-03-03,2,0,B1
      Arara,Moreau,2027-03-03,2027-03-05,2,0,B1
      """,
  }

  expect call_list(rows) == """
    Read 1 booking, 3 cabins, 2 closures and 1 promise.
    Guest nights: 8 booked, 8 placed, 0 unplaced. Moves: 1.

    1 call to make, in order of arrival:

    Moreau, arriving 2027-03-01 (no contact given)
      BROKEN PROMISE  B1  2 nights from 2027-03-03: Boto is closed for repair
      MOVE            B1  on 2027-03-03: 2 adults from Boto to Tucano

    1 upgrade:
      Moreau  B1  2 nights from 2027-03-03: river double to canopy suite (Tucano)

    1 change to the previous import:
      SWITCH  Moreau  B1  2 nights from 2027-03-03: 2 adults from Arara to Tucano

    """
}

test "a switch waits for its cabin, and one of two parties that trade cabins is typed in again" {
  rows = Rows {
    cabins: """
      Boto,river double,2,1 double
      Arara,river double,2,1 double
      Jacana,river double,2,1 double
      """,
    reservations: """
      B1,Haddad,river double,2027-03-01,2027-03-03,2,0,
      B2,Silva,river double,2027-03-01,2027-03-04,2,0,
      B3,Moreau,river double,2027-03-08,2027-03-10,2,0,
      B4,Okafor,river double,2027-03-09,2027-03-11,2,0,
      """,
    promises: "B1,Arara\nB2,Boto\nB3,Arara\nB4,Jacana",
    previous: """
      Boto,Haddad,2027-03-01,2027-03-03,2,0,B1
      Arara,Silva,2027-03-01,2027-03-04,2,0,B2
      Boto,Moreau,2027-03-08,2027-03-10,2,0,B3
      Arara,Okafor,2027-03-09,2027-03-11,2,0,B4
      """,
  }

  expect call_list(rows) == """
    Read 4 bookings, 3 cabins, 0 closures and 4 promises.
    Guest nights: 18 booked, 18 placed, 0 unplaced. Moves: 0.

    Nobody needs a call.

    5 changes to the previous import:
      REMOVE  Silva   B2  3 nights from 2027-03-01: 2 adults in Arara
      SWITCH  Haddad  B1  2 nights from 2027-03-01: 2 adults from Boto to Arara
      SWITCH  Okafor  B4  2 nights from 2027-03-09: 2 adults from Arara to Jacana
      SWITCH  Moreau  B3  2 nights from 2027-03-08: 2 adults from Boto to Arara
      ADD     Silva   B2  3 nights from 2027-03-01: 2 adults in Boto

    """
}

test "a couple who stay on aren't taken for a friend whose contact is blank too" {
  rows = Rows {
    cabins: """
      Tatu,twin,1,2 singles
      Boto,double,2,1 double
      Arara,double,2,1 double
      """,
    reservations: """
      B1,Silva,double,2027-03-01,2027-03-03,2,0,ana@example.org
      B2,Silva,twin,2027-03-01,2027-03-03,1,0,
      B3,Silva,double,2027-03-03,2027-03-05,2,0,
      """,
  }

  expect call_list(rows) == """
    Read 3 bookings, 3 cabins, 0 closures and 0 promises.
    Guest nights: 10 booked, 10 placed, 0 unplaced. Moves: 0.

    Nobody needs a call.

    """
}

test "a joined stay isn't split when its party books another room" {
  rows = Rows {
    cabins: two_doubles,
    reservations: """
      B1,Silva,double,2027-03-01,2027-03-03,2,0,ana@example.org
      B2,Silva,double,2027-03-03,2027-03-05,2,0,ana@example.org
      B3,Silva,double,2027-02-28,2027-03-03,2,0,ana@example.org
      """,
    previous: "Arara,Silva,2027-03-01,2027-03-05,2,0,B1 + B2",
  }

  expect changes_with_no_call(rows) == """
    1 change to the previous import:
      ADD  Silva  B3  3 nights from 2027-02-28: 2 adults in Boto

    """
}

test "nor when the reservations are sorted" {
  rows = Rows {
    cabins: two_doubles,
    reservations: """
      B1,Silva,double,2027-03-01,2027-03-03,2,0,
      B2,Silva,double,2027-03-01,2027-03-03,2,0,
      B4,Silva,double,2027-03-03,2027-03-05,2,0,
      B3,Silva,double,2027-03-03,2027-03-05,2,0,
      """,
    previous: """
      Boto,Silva,2027-03-01,2027-03-05,2,0,B2 + B4
      Arara,Silva,2027-03-01,2027-03-05,2,0,B1 + B3
      """,
  }

  expect changes_with_no_call(rows) == "Nothing has changed since the previous import.\n"
}

test "a row isn't typed in again because its children's bookings were sorted" {
  rows = Rows {
    cabins: "Onca,double,1,1 double + 1 bunk",
    reservations: """
      B3,Silva,double,2027-03-01,2027-03-03,0,1,
      B2,Silva,double,2027-03-01,2027-03-03,0,1,
      B1,Silva,double,2027-03-01,2027-03-03,2,0,
      """,
    previous: "Onca,Silva,2027-03-01,2027-03-03,2,2,B1 + B2 + B3",
  }

  expect changes_with_no_call(rows) == "Nothing has changed since the previous import.\n"
}

test "a child stays with their parents when friends join the party" {
  rows = Rows {
    cabins: two_triples,
    reservations: ana_and_child + "B3,Silva,double,2027-03-02,2027-03-05,2,0,tom@example.org",
    previous: "Arara,Silva,2027-03-03,2027-03-05,2,1,B1 + B2",
  }

  expect changes_with_no_call(rows) == """
    1 change to the previous import:
      ADD  Silva  B3  3 nights from 2027-03-02: 2 adults in Boto

    """
}

test "two families don't trade children when one's cabin closes" {
  rows = Rows {
    cabins: two_triples + "\nTucano,double,1,1 double + 1 child bed",
    reservations: ana_and_child + """
      B3,Silva,double,2027-03-01,2027-03-05,2,0,rui@example.org
      B4,Silva,double,2027-03-01,2027-03-05,0,1,rui@example.org
      """,
    closures: "Boto,2027-03-01,2027-03-04",
    previous: """
      Boto,Silva,2027-03-01,2027-03-05,2,1,B3 + B4
      Arara,Silva,2027-03-03,2027-03-05,2,1,B1 + B2
      """,
  }

  expect changes_with_no_call(rows) == """
    1 change to the previous import:
      SWITCH  Silva  B3 + B4  4 nights from 2027-03-01: 2 adults and 1 child from Boto to Tucano

    """
}

test "nor do they on a first run, with or without contacts" {
  (ana, rui) = each(("ana@example.org", "rui@example.org"), ("", ""))
  rows = Rows {
    cabins: two_triples,
    reservations: """
      B1,Silva,double,2027-03-01,2027-03-03,1,1,{ana}
      B2,Silva,double,2027-03-01,2027-03-03,0,1,{ana}
      B3,Silva,double,2027-03-01,2027-03-04,2,0,{rui}
      B4,Silva,double,2027-03-01,2027-03-04,0,1,{rui}
      """,
  }

  expect call_list(rows) == """
    Read 4 bookings, 2 cabins, 0 closures and 0 promises.
    Guest nights: 15 booked, 15 placed, 0 unplaced. Moves: 0.

    Nobody needs a call.

    """
}

test "a child who is booked later joins the booking with the same contact" {
  rows = Rows {
    cabins: two_triples,
    reservations: ana_and_child + "B3,Silva,double,2027-03-01,2027-03-05,2,0,rui@example.org",
    previous: """
      Arara,Silva,2027-03-01,2027-03-05,2,0,B3
      Boto,Silva,2027-03-03,2027-03-05,2,0,B1
      """,
  }

  expect changes_with_no_call(rows) == """
    2 changes to the previous import:
      REMOVE  Silva  B1       2 nights from 2027-03-03: 2 adults in Boto
      ADD     Silva  B1 + B2  2 nights from 2027-03-03: 2 adults and 1 child in Boto

    """
}

// Ana has had Arara since an earlier round. Her child and two friends are booked in this one.
fn child_and_friends(cabins: Str) -> Rows {
  Rows {
    cabins,
    reservations: """
      B1,Silva,double,2027-03-01,2027-03-03,2,0,ana@example.org
      B2,Silva,double,2027-03-01,2027-03-03,0,1,ana@example.org
      B3,Silva,double,2027-03-01,2027-03-03,2,0,tom@example.org
      """,
    previous: "Arara,Silva,2027-03-01,2027-03-03,2,0,B1",
  }
}

test "a new child joins their parent, though friends who are just as new have a spare bed" {
  expect changes_with_no_call(child_and_friends(two_triples)) == """
    3 changes to the previous import:
      REMOVE  Silva  B1       2 nights from 2027-03-01: 2 adults in Arara
      ADD     Silva  B3       2 nights from 2027-03-01: 2 adults in Boto
      ADD     Silva  B1 + B2  2 nights from 2027-03-01: 2 adults and 1 child in Arara

    """
}

test "a parent goes to a free cabin that sleeps their new child too" {
  rows = child_and_friends("Boto,double,1,1 double + 1 child bed\nArara,double,1,1 double")
  expect changes_with_no_call(rows) == """
    3 changes to the previous import:
      REMOVE  Silva  B1       2 nights from 2027-03-01: 2 adults in Arara
      ADD     Silva  B1 + B2  2 nights from 2027-03-01: 2 adults and 1 child in Boto
      ADD     Silva  B3       2 nights from 2027-03-01: 2 adults in Arara

    """
}

test "a stay whose headcount changes is still one stay on the next run" {
  rows = Rows {
    cabins: two_triples,
    reservations: """
      B1,Silva,double,2027-03-01,2027-03-03,2,0,ana@example.org
      B2,Silva,double,2027-03-03,2027-03-05,2,1,rui@example.org
      B3,Silva,double,2027-03-03,2027-03-05,2,0,ana@example.org
      """,
    previous: "Arara,Silva,2027-03-01,2027-03-05,2,0,B1 + B2",
  }

  calls = """
    Read 3 bookings, 2 cabins, 0 closures and 0 promises.
    Guest nights: 14 booked, 14 placed, 0 unplaced. Moves: 0.

    Nobody needs a call.

    """
  changes = """
    4 changes to the previous import:
      REMOVE  Silva  B1 + B2  4 nights from 2027-03-01: 2 adults in Arara
      ADD     Silva  B1       2 nights from 2027-03-01: 2 adults in Arara
      ADD     Silva  B3       2 nights from 2027-03-03: 2 adults in Boto
      ADD     Silva  B2       2 nights from 2027-03-03: 2 adults and 1 child in Arara

    """
  check_twice(rows, calls, changes)
}

test "a stay that has to move keeps its call on the next run" {
  rows = Rows {
    cabins: two_doubles,
    reservations: """
      B1,Silva,double,2027-03-01,2027-03-03,2,0,ana@example.org
      B2,Silva,double,2027-03-03,2027-03-05,2,0,rui@example.org
      B3,Silva,double,2027-03-01,2027-03-03,2,0,rui@example.org
      """,
    closures: "Arara,2027-03-03,2027-03-04",
    promises: "B1,Arara",
    previous: "Arara,Silva,2027-03-01,2027-03-05,2,0,B1 + B2",
  }

  calls = """
    Read 3 bookings, 2 cabins, 1 closure and 1 promise.
    Guest nights: 12 booked, 12 placed, 0 unplaced. Moves: 1.

    1 call to make, in order of arrival:

    Silva, arriving 2027-03-01 (rui@example.org)
      MOVE  B2  on 2027-03-03: 2 adults from Arara to Boto

    """
  changes = """
    4 changes to the previous import:
      REMOVE  Silva  B1 + B2  4 nights from 2027-03-01: 2 adults in Arara
      ADD     Silva  B3       2 nights from 2027-03-01: 2 adults in Boto
      ADD     Silva  B1       2 nights from 2027-03-01: 2 adults in Arara
      ADD     Silva  B2       2 nights from 2027-03-03: 2 adults in Boto

    """
  check_twice(rows, calls, changes)
}

test "and it still moves from the cabin that it had, with no contacts to go by" {
  rows = Rows {
    cabins: two_doubles + "\nTucano,double,1,1 double",
    reservations: """
      B1,Silva,double,2027-03-01,2027-03-03,2,0,
      B2,Silva,double,2027-03-01,2027-03-03,2,0,
      B3,Silva,double,2027-03-03,2027-03-05,2,0,
      """,
    closures: """
      Arara,2027-03-03,2027-03-04
      Boto,2027-03-03,2027-03-04
      Tucano,2027-03-01,2027-03-02
      """,
    previous: """
      Boto,Silva,2027-03-01,2027-03-03,2,0,B1
      Arara,Silva,2027-03-01,2027-03-05,2,0,B2 + B3
      """,
  }

  calls = """
    Read 3 bookings, 3 cabins, 3 closures and 0 promises.
    Guest nights: 12 booked, 12 placed, 0 unplaced. Moves: 1.

    1 call to make, in order of arrival:

    Silva, arriving 2027-03-01 (no contact given)
      MOVE  B3  on 2027-03-03: 2 adults from Arara to Tucano

    """
  changes = """
    3 changes to the previous import:
      REMOVE  Silva  B2 + B3  4 nights from 2027-03-01: 2 adults in Arara
      ADD     Silva  B2       2 nights from 2027-03-01: 2 adults in Arara
      ADD     Silva  B3       2 nights from 2027-03-03: 2 adults in Tucano

    """
  check_twice(rows, calls, changes)
}

test "of two parties that trade promised cabins, the longer stay is typed in again" {
  rows = Rows {
    cabins: two_doubles,
    reservations: """
      B1,Silva,double,2027-03-01,2027-03-03,2,0,
      B2,Costa,double,2027-03-01,2027-03-04,2,0,
      """,
    promises: "B1,Arara\nB2,Boto",
    previous: """
      Boto,Silva,2027-03-01,2027-03-03,2,0,B1
      Arara,Costa,2027-03-01,2027-03-04,2,0,B2
      """,
  }

  expect call_list(rows) == """
    Read 2 bookings, 2 cabins, 0 closures and 2 promises.
    Guest nights: 10 booked, 10 placed, 0 unplaced. Moves: 0.

    Nobody needs a call.

    3 changes to the previous import:
      REMOVE  Costa  B2  3 nights from 2027-03-01: 2 adults in Arara
      SWITCH  Silva  B1  2 nights from 2027-03-01: 2 adults from Boto to Arara
      ADD     Costa  B2  3 nights from 2027-03-01: 2 adults in Boto

    """
}

// Rui's room and Ana's both end as B3 begins.
const rui_and_ana = """
  B1,Silva,double,2027-03-01,2027-03-03,2,0,rui@example.org
  B2,Silva,double,2027-03-01,2027-03-03,2,0,ana@example.org

  """

test "a contact tells who stays on whatever its case, though they then have to move" {
  rows = Rows {
    cabins: two_doubles,
    reservations: rui_and_ana + "B3,Silva,double,2027-03-03,2027-03-05,2,0,Ana@Example.org",
    closures: "Arara,2027-03-03,2027-03-04",
    promises: "B1,Boto\nB2,Arara",
  }

  expect call_list(rows) == """
    Read 3 bookings, 2 cabins, 1 closure and 2 promises.
    Guest nights: 12 booked, 12 placed, 0 unplaced. Moves: 1.

    1 call to make, in order of arrival:

    Silva, arriving 2027-03-01 (Ana@Example.org)
      MOVE  B3  on 2027-03-03: 2 adults from Arara to Boto

    """
}

test "the stay column outranks a contact, and a row may stop short of it" {
  rows = Rows {
    cabins: two_doubles,
    reservations: rui_and_ana + "B3,Silva,double,2027-03-03,2027-03-05,2,0,ana@example.org",
    previous: """
      Boto,Silva,2027-03-01,2027-03-03,2,0,B2
      Arara,Silva,2027-03-01,2027-03-03,2,0,B1,B1 + B3
      """,
    previous_header: samples.import_header,
  }

  expect call_list(rows) == """
    Read 3 bookings, 2 cabins, 0 closures and 0 promises.
    Guest nights: 12 booked, 12 placed, 0 unplaced. Moves: 0.

    Nobody needs a call.

    2 changes to the previous import:
      REMOVE  Silva  B1       2 nights from 2027-03-01: 2 adults in Arara
      ADD     Silva  B1 + B3  4 nights from 2027-03-01: 2 adults in Arara

    """
}

test "the stay column keeps the call of a stay that moves and is partly unplaced" {
  rows = Rows {
    cabins: two_doubles,
    reservations: rui_and_ana + "B3,Silva,double,2027-03-03,2027-03-06,2,0,ana@example.org",
    closures: """
      Arara,2027-03-03,2027-03-05
      Boto,2027-03-05,2027-03-05
      """,
    previous: """
      Boto,Silva,2027-03-01,2027-03-03,2,0,B2,
      Arara,Silva,2027-03-01,2027-03-03,2,0,B1,B1 + B3
      Boto,Silva,2027-03-03,2027-03-05,2,0,B3,B1 + B3
      """,
    previous_header: samples.import_header,
  }

  expect call_list(rows) == """
    Read 3 bookings, 2 cabins, 2 closures and 0 promises.
    Guest nights: 14 booked, 12 placed, 2 unplaced. Moves: 1.

    1 call to make, in order of arrival:

    Silva, arriving 2027-03-01 (ana@example.org)
      MOVE      B3  on 2027-03-03: 2 adults from Arara to Boto
      UNPLACED  B3  1 night from 2027-03-05: 2 adults; overbooked during repairs

    Nothing has changed since the previous import.

    """
}
