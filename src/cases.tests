// The owner's own cases, from the files' rows to the whole call list.
import ./planner
import ./report
import ./sheets { Sheet, Sheets }

// Each file, without its header.
data Rows { cabins: Text, reservations: Text, closures: Text = "", promises: Text = "" }

fn sheet(header: Str, rows: Str) -> Sheet { Sheet { name: "sheet", text: "{header}\n{rows}" } }

fn call_list(rows: Rows) -> Text {
  header = "booking,party,category,arrive,depart,adults,children,contact"
  lodge = sheets.load(Sheets {
    cabins: sheet("cabin,category,rank,beds", rows.cabins),
    reservations: sheet(header, rows.reservations),
    closures: sheet("cabin,first_night,last_night", rows.closures),
    promises: sheet("booking,cabin", rows.promises),
  })

  report.render(lodge, planner.make_plan(lodge))
}

test "a party's bookings don't lend each other adults" {
  rows = Rows {
    cabins: """
      Boto,river double,2,1 double
      Arara,river double,2,1 double
      Tucano,river double,2,1 double
      Paca,river double,2,1 double
      """,
    reservations: """
      B1,Haddad,river double,2027-03-01,2027-03-03,1,3,haddad@example.org
      B2,Haddad,river double,2027-03-01,2027-03-03,3,0,haddad@example.org
      """,
  }

  expect call_list(rows) == """
    Read 2 bookings, 4 cabins, 0 closures and 0 promises.
    Guest nights: 14 booked, 6 placed, 8 unplaced. Moves: 0.

    1 call to make, in order of arrival:

    Haddad, arriving 2027-03-01 (haddad@example.org)
      UNPLACED  B1  2 nights from 2027-03-01: 1 adult and 3 children; too few suitable beds or adults, even in an empty lodge

    """
}

test "a cabin that is held empty is named, with the booking that was promised it first" {
  rows = Rows {
    cabins: """
      Boto,river double,2,1 double
      Arara,river double,2,1 double + 1 bunk
      """,
    reservations: """
      B1,Haddad,river double,2027-03-01,2027-03-04,1,2,haddad@example.org
      B2,Silva,river double,2027-03-02,2027-03-04,2,0,silva@example.org
      """,
    promises: """
      B1,Boto
      B2,Boto
      """,
  }

  expect call_list(rows) == """
    Read 2 bookings, 2 cabins, 0 closures and 2 promises.
    Guest nights: 13 booked, 9 placed, 4 unplaced. Moves: 0.

    2 calls to make, in order of arrival:

    Haddad, arriving 2027-03-01 (haddad@example.org)
      BROKEN PROMISE  B1  3 nights from 2027-03-01: Boto is held empty, as they can't use it and have an adult in every cabin

    Silva, arriving 2027-03-02 (silva@example.org)
      BROKEN PROMISE  B2  2 nights from 2027-03-02: Boto was promised to B1 first
      UNPLACED        B2  2 nights from 2027-03-02: 2 adults; overbooked while Boto is held empty for B1

    """
}

test "a new line starts when the cabin is no longer held empty" {
  rows = Rows {
    cabins: """
      Boto,river double,2,1 double
      Arara,river double,2,1 double + 1 bunk
      """,
    reservations: """
      B1,Haddad,river double,2027-03-01,2027-03-04,1,2,haddad@example.org
      B2,Silva,river double,2027-03-02,2027-03-05,2,0,silva@example.org
      B3,Costa,river double,2027-03-04,2027-03-05,2,0,costa@example.org
      B4,Okafor,river double,2027-03-04,2027-03-05,2,2,okafor@example.org
      """,
    promises: """
      B1,Boto
      B3,Boto
      """,
  }

  expect call_list(rows) == """
    Read 4 bookings, 2 cabins, 0 closures and 2 promises.
    Guest nights: 21 booked, 15 placed, 6 unplaced. Moves: 0.

    2 calls to make, in order of arrival:

    Haddad, arriving 2027-03-01 (haddad@example.org)
      BROKEN PROMISE  B1  3 nights from 2027-03-01: Boto is held empty, as they can't use it and have an adult in every cabin

    Silva, arriving 2027-03-02 (silva@example.org)
      UNPLACED  B2  2 nights from 2027-03-02: 2 adults; overbooked while Boto is held empty for B1
      UNPLACED  B2  1 night from 2027-03-04: 2 adults; overbooked

    """
}

test "a held cabin of a lesser category is no reason" {
  rows = Rows {
    cabins: """
      Tatu,garden twin,1,2 singles
      Arara,river double,2,1 double + 1 bunk
      """,
    reservations: """
      B1,Haddad,river double,2027-03-01,2027-03-04,1,2,haddad@example.org
      B2,Silva,river double,2027-03-02,2027-03-04,2,0,silva@example.org
      """,
    promises: "B1,Tatu",
  }

  expect call_list(rows) == """
    Read 2 bookings, 2 cabins, 0 closures and 1 promise.
    Guest nights: 13 booked, 9 placed, 4 unplaced. Moves: 0.

    2 calls to make, in order of arrival:

    Haddad, arriving 2027-03-01 (haddad@example.org)
      BROKEN PROMISE  B1  3 nights from 2027-03-01: Tatu is held empty, as they can't use it and have an adult in every cabin

    Silva, arriving 2027-03-02 (silva@example.org)
      UNPLACED  B2  2 nights from 2027-03-02: 2 adults; overbooked

    """
}

test "the first of several held cabins is named, even during repairs" {
  rows = Rows {
    cabins: """
      Tucano,river double,2,1 double
      Paca,river double,2,1 double
      Boto,river double,2,1 double
      Arara,river double,2,1 double + 1 bunk
      Jaci,river double,2,1 double + 1 bunk
      """,
    reservations: """
      B1,Haddad,river double,2027-03-01,2027-03-04,1,2,haddad@example.org
      B2,Okafor,river double,2027-03-02,2027-03-04,1,3,okafor@example.org
      B3,Silva,river double,2027-03-03,2027-03-04,2,0,silva@example.org
      """,
    closures: "Tucano,2027-03-01,2027-03-09",
    promises: """
      B1,Boto
      B2,Paca
      """,
  }

  expect call_list(rows) == """
    Read 3 bookings, 5 cabins, 1 closure and 2 promises.
    Guest nights: 19 booked, 17 placed, 2 unplaced. Moves: 0.

    3 calls to make, in order of arrival:

    Haddad, arriving 2027-03-01 (haddad@example.org)
      BROKEN PROMISE  B1  3 nights from 2027-03-01: Boto is held empty, as they can't use it and have an adult in every cabin

    Okafor, arriving 2027-03-02 (okafor@example.org)
      BROKEN PROMISE  B2  2 nights from 2027-03-02: Paca is held empty, as they can't use it and have an adult in every cabin

    Silva, arriving 2027-03-03 (silva@example.org)
      UNPLACED  B3  1 night from 2027-03-03: 2 adults; overbooked while Paca is held empty for B2

    """
}

test "a long stay moves for the one night on which that houses everyone" {
  rows = Rows {
    cabins: """
      Tatu,garden,1,2 singles
      Paca,garden,1,2 singles
      Jaci,garden,1,2 bunks
      """,
    reservations: """
      B1,Field Course,garden,2027-03-01,2027-03-31,4,0,course@example.org
      B2,Haddad,garden,2027-03-12,2027-03-15,1,3,haddad@example.org
      B3,Silva,garden,2027-03-15,2027-03-16,2,0,silva@example.org
      B4,Costa,garden,2027-03-15,2027-03-16,2,0,costa@example.org
      """,
  }

  expect call_list(rows) == """
    Read 4 bookings, 3 cabins, 0 closures and 0 promises.
    Guest nights: 136 booked, 136 placed, 0 unplaced. Moves: 2.

    1 call to make, in order of arrival:

    Field Course, arriving 2027-03-01 (course@example.org)
      MOVE  B1  on 2027-03-15: 2 adults from Tatu to Jaci
      MOVE  B1  on 2027-03-15: 2 adults from Paca to Jaci

    """
}
