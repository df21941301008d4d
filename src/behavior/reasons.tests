// Guests who have no bed are told the true reason, and any cabin that is held empty is named (rule
// 9 of NOTES.md).
import ../helpers/bed_model
import ../helpers/cases { Rows, call_list }
import ../helpers/lodges
import ../helpers/runs { judged }
import ../lodge { Lodge }

test "guests are told if they lack a bed for want of an adult, for repairs or for a promise" {
  rows = Rows {
    cabins: """
      Boto,double,1,1 double
      Arara,double,1,3 singles
      Tucano,double,1,3 singles
      """,
    reservations: """
      B1,Lima,double,2027-03-01,2027-03-02,0,1,lima@example.org
      B2,Costa,double,2027-03-05,2027-03-06,1,0,costa@example.org
      B3,Haddad,double,2027-03-08,2027-03-09,2,4,haddad@example.org
      """,
    closures: """
      Boto,2027-03-05,2027-03-05
      Arara,2027-03-05,2027-03-05
      Tucano,2027-03-05,2027-03-05
      """,
    promises: "B3,Boto",
  }

  expect call_list(rows) == """
    Read 3 bookings, 3 cabins, 3 closures and 1 promise.
    Guest nights: 8 booked, 2 placed, 6 unplaced. Moves: 0.

    3 calls to make, in order of arrival:

    Lima, arriving 2027-03-01 (lima@example.org)
      UNPLACED  B1  1 night from 2027-03-01: 1 child; no adult of their party is booked

    Costa, arriving 2027-03-05 (costa@example.org)
      UNPLACED  B2  1 night from 2027-03-05: 1 adult; overbooked during repairs

    Haddad, arriving 2027-03-08 (haddad@example.org)
      UNPLACED  B3  1 night from 2027-03-08: 1 adult and 3 children; they would fit only without their promised cabin

    """
}

test "a party's bookings don't lend each other adults" {
  rows = Rows {
    cabins: """
      Boto,river double,2,1 double
      Arara,river double,2,1 double
      Tucano,river double,2,1 double
      Paca,river double,2,1 double
      """,
    reservations: """
      B1,Haddad,river double,2027-03-01,2027-03-03,1,3,haddad@example.org
      B2,Haddad,river double,2027-03-01,2027-03-03,3,0,haddad@example.org
      """,
  }

  expect call_list(rows) == """
    Read 2 bookings, 4 cabins, 0 closures and 0 promises.
    Guest nights: 14 booked, 6 placed, 8 unplaced. Moves: 0.

    1 call to make, in order of arrival:

    Haddad, arriving 2027-03-01 (haddad@example.org)
      UNPLACED  B1  2 nights from 2027-03-01: 1 adult and 3 children; too few suitable beds or adults, even in an empty lodge

    """
}

test "a party is only told that it wouldn't fit in an empty lodge if that is so" (seed: u32) {
  set_time_limit(120s)
  sample = lodges.lodge_with_lone_children(seed)
  for line in judged(sample).refusals.filter(line => line.reason.contains("empty lodge")) {
    empty = Lodge {
      ..sample,
      closures: [],
      bookings: sample.bookings.filter(row => row.party == line.party),
    }

    for night in line.nights.first..line.nights.end {
      expect bed_model.fewest_unplaced(empty, night, 0, bed_model.guests_on(empty, night)) != 0
    }
  }
}

test "a cabin that is held empty is named, with the booking that was promised it first" {
  rows = Rows {
    cabins: """
      Boto,river double,2,1 double
      Arara,river double,2,1 double + 1 bunk
      """,
    reservations: """
      B1,Haddad,river double,2027-03-01,2027-03-04,1,2,haddad@example.org
      B2,Silva,river double,2027-03-02,2027-03-04,2,0,silva@example.org
      """,
    promises: """
      B1,Boto
      B2,Boto
      """,
  }

  expect call_list(rows) == """
    Read 2 bookings, 2 cabins, 0 closures and 2 promises.
    Guest nights: 13 booked, 9 placed, 4 unplaced. Moves: 0.

    2 calls to make, in order of arrival:

    Haddad, arriving 2027-03-01 (haddad@example.org)
      BROKEN PROMISE  B1  3 nights from 2027-03-01: Boto is held empty, as they can't use it and have an adult in every cabin

    Silva, arriving 2027-03-02 (silva@example.org)
      BROKEN PROMISE  B2  2 nights from 2027-03-02: Boto was promised to B1 first
      UNPLACED        B2  2 nights from 2027-03-02: 2 adults; overbooked while Boto is held empty for B1

    """
}

test "a new line starts when the cabin is no longer held empty" {
  rows = Rows {
    cabins: """
      Boto,river double,2,1 double
      Arara,river double,2,1 double + 1 bunk
      """,
    reservations: """
      B1,Haddad,river double,2027-03-01,2027-03-04,1,2,haddad@example.org
      B2,Silva,river double,2027-03-02,2027-03-05,2,0,silva@example.org
      B3,Costa,river double,2027-03-04,2027-03-05,2,0,costa@example.org
      B4,Okafor,river double,2027-03-04,2027-03-05,2,2,okafor@example.org
      """,
    promises: """
      B1,Boto
      B3,Boto
      """,
  }

  expect call_list(rows) == """
    Read 4 bookings, 2 cabins, 0 closures and 2 promises.
    Guest nights: 21 booked, 15 placed, 6 unplaced. Moves: 0.

    2 calls to make, in order of arrival:

    Haddad, arriving 2027-03-01 (haddad@example.org)
      BROKEN PROMISE  B1  3 nights from 2027-03-01: Boto is held empty, as they can't use it and have an adult in every cabin

    Silva, arriving 2027-03-02 (silva@example.org)
      UNPLACED  B2  2 nights from 2027-03-02: 2 adults; overbooked while Boto is held empty for B1
      UNPLACED  B2  1 night from 2027-03-04: 2 adults; overbooked

    """
}

test "a held cabin of a lesser category is no reason" {
  rows = Rows {
    cabins: """
      Tatu,garden twin,1,2 singles
      Arara,river double,2,1 double + 1 bunk
      """,
    reservations: """
      B1,Haddad,river double,2027-03-01,2027-03-04,1,2,haddad@example.org
      B2,Silva,river double,2027-03-02,2027-03-04,2,0,silva@example.org
      """,
    promises: "B1,Tatu",
  }

  expect call_list(rows) == """
    Read 2 bookings, 2 cabins, 0 closures and 1 promise.
    Guest nights: 13 booked, 9 placed, 4 unplaced. Moves: 0.

    2 calls to make, in order of arrival:

    Haddad, arriving 2027-03-01 (haddad@example.org)
      BROKEN PROMISE  B1  3 nights from 2027-03-01: Tatu is held empty, as they can't use it and have an adult in every cabin

    Silva, arriving 2027-03-02 (silva@example.org)
      UNPLACED  B2  2 nights from 2027-03-02: 2 adults; overbooked

    """
}

test "the first of several held cabins is named, even during repairs" {
  rows = Rows {
    cabins: """
      Tucano,river double,2,1 double
      Paca,river double,2,1 double
      Boto,river double,2,1 double
      Arara,river double,2,1 double + 1 bunk
      Jaci,river double,2,1 double + 1 bunk
      """,
    reservations: """
      B1,Haddad,river double,2027-03-01,2027-03-04,1,2,haddad@example.org
      B2,Okafor,river double,2027-03-02,2027-03-04,1,3,okafor@example.org
      B3,Silva,river double,2027-03-03,2027-03-04,2,0,silva@example.org
      """,
    closures: "Tucano,2027-03-01,2027-03-09",
    promises: """
      B1,Boto
      B2,Paca
      """,
  }

  expect call_list(rows) == """
    Read 3 bookings, 5 cabins, 1 closure and 2 promises.
    Guest nights: 19 booked, 17 placed, 2 unplaced. Moves: 0.

    3 calls to make, in order of arrival:

    Haddad, arriving 2027-03-01 (haddad@example.org)
      BROKEN PROMISE  B1  3 nights from 2027-03-01: Boto is held empty, as they can't use it and have an adult in every cabin

    Okafor, arriving 2027-03-02 (okafor@example.org)
      BROKEN PROMISE  B2  2 nights from 2027-03-02: Paca is held empty, as they can't use it and have an adult in every cabin

    Silva, arriving 2027-03-03 (silva@example.org)
      UNPLACED  B3  1 night from 2027-03-03: 2 adults; overbooked while Paca is held empty for B2

    """
}
