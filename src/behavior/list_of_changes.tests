// What the list of changes says, and in what order (rule 12 of NOTES.md). The desk also works down
// the list of every generated second run.
import random
import ../helpers/cases { Rows, call_list, two_doubles }
import ../helpers/runs { run }
import ../helpers/samples { book, garden, people, river, span, suite }
import ../lodge { Lodge, Promise }
import ../nights

test "a row whose cabin is closed is switched to another" {
  rows = Rows {
    cabins: """
      Boto,river double,2,1 double
      Arara,river double,2,1 double
      """,
    reservations: "B1,Haddad,river double,2027-03-01,2027-03-04,2,0,",
    closures: "Boto,2027-03-02,2027-03-02",
    previous: "Boto,Haddad,2027-03-01,2027-03-04,2,0,B1",
  }

  expect call_list(rows) == """
    Read 1 booking, 2 cabins, 1 closure and 0 promises.
    Guest nights: 6 booked, 6 placed, 0 unplaced. Moves: 0.

    Nobody needs a call.

    1 change to the previous import:
      SWITCH  Haddad  B1  3 nights from 2027-03-01: 2 adults from Boto to Arara

    """
}

test "switches come between the removals and the additions" {
  rows = Rows {
    cabins: """
      Boto,river double,2,1 double
      Tucano,canopy suite,3,1 king
      """,
    reservations: """
      B2,Silva,river double,2027-03-01,2027-03-04,2,0,
      B30,Lindqvist,canopy suite,2027-03-02,2027-03-03,1,1,
      """,
    previous: """
      Tucano,Silva,2027-03-01,2027-03-04,2,0,B2
      Boto,Haddad,2027-03-02,2027-03-05,2,0,B1
      """,
  }

  expect call_list(rows) == """
    Read 2 bookings, 2 cabins, 0 closures and 0 promises.
    Guest nights: 8 booked, 8 placed, 0 unplaced. Moves: 0.

    Nobody needs a call.

    3 changes to the previous import:
      REMOVE  Haddad     B1   3 nights from 2027-03-02: 2 adults in Boto
      SWITCH  Silva      B2   3 nights from 2027-03-01: 2 adults from Tucano to Boto
      ADD     Lindqvist  B30  1 night from 2027-03-02: 1 adult and 1 child in Tucano

    """
}

test "a switch never hides a change of dates, party or guests" {
  rows = Rows {
    cabins: """
      Boto,river double,2,1 double
      Arara,river double,2,1 double
      """,
    reservations: """
      B1,Haddad,river double,2027-03-01,2027-03-04,2,0,
      B2,Okafor,river double,2027-03-05,2027-03-07,2,0,
      B3,Silva,river double,2027-03-08,2027-03-10,1,0,
      """,
    closures: "Boto,2027-03-01,2027-03-10",
    previous: """
      Boto,Haddad,2027-03-01,2027-03-03,2,0,B1
      Boto,Okafer,2027-03-05,2027-03-07,2,0,B2
      Boto,Silva,2027-03-08,2027-03-10,2,0,B3
      """,
  }

  expect call_list(rows) == """
    Read 3 bookings, 2 cabins, 1 closure and 0 promises.
    Guest nights: 12 booked, 12 placed, 0 unplaced. Moves: 0.

    Nobody needs a call.

    6 changes to the previous import:
      REMOVE  Haddad  B1  2 nights from 2027-03-01: 2 adults in Boto
      REMOVE  Okafer  B2  2 nights from 2027-03-05: 2 adults in Boto
      REMOVE  Silva   B3  2 nights from 2027-03-08: 2 adults in Boto
      ADD     Haddad  B1  3 nights from 2027-03-01: 2 adults in Arara
      ADD     Okafor  B2  2 nights from 2027-03-05: 2 adults in Arara
      ADD     Silva   B3  2 nights from 2027-03-08: 1 adult in Arara

    """
}

test "a group's rows are switched first to first" {
  rows = Rows {
    cabins: """
      Tatu,garden twin,1,2 singles
      Paca,garden twin,1,2 singles
      Cutia,garden twin,1,2 singles
      Anta,garden twin,1,2 singles
      """,
    reservations: "B1,Birders,garden twin,2027-03-01,2027-03-03,4,0,",
    closures: """
      Tatu,2027-03-01,2027-03-02
      Paca,2027-03-01,2027-03-02
      """,
    previous: """
      Paca,Birders,2027-03-01,2027-03-03,2,0,B1
      Tatu,Birders,2027-03-01,2027-03-03,2,0,B1
      """,
  }

  expect call_list(rows) == """
    Read 1 booking, 4 cabins, 2 closures and 0 promises.
    Guest nights: 8 booked, 8 placed, 0 unplaced. Moves: 0.

    Nobody needs a call.

    2 changes to the previous import:
      SWITCH  Birders  B1  2 nights from 2027-03-01: 2 adults from Paca to Cutia
      SWITCH  Birders  B1  2 nights from 2027-03-01: 2 adults from Tatu to Anta

    """
}

test "a switch spells the old cabin as it was, and the rest as it is now" {
  rows = Rows {
    cabins: """
      Tucano,canopy suite,3,1 king
      Boto,river double,2,1 double
      """,
    reservations: """
      B1,Silva,river double,2027-03-01,2027-03-03,1,1,
      B2,Silva,river double,2027-03-03,2027-03-04,1,1,
      B3,Moreau,canopy suite,2027-03-06,2027-03-08,2,0,
      """,
    previous: """
      JACANA,MOREAU,2027-03-06,2027-03-08,2,0,b3
      JACANA,SILVA,2027-03-01,2027-03-04,1,1,b1 + b2
      """,
  }

  expect call_list(rows) == """
    Read 3 bookings, 2 cabins, 0 closures and 0 promises.
    Guest nights: 10 booked, 10 placed, 0 unplaced. Moves: 0.

    Nobody needs a call.

    2 changes to the previous import:
      SWITCH  Moreau  B3       2 nights from 2027-03-06: 2 adults from JACANA to Tucano
      SWITCH  Silva   B1 + B2  3 nights from 2027-03-01: 1 adult and 1 child from JACANA to Boto

    """
}

test "a switch is listed apart from the move that it alters" {
  rows = Rows {
    cabins: """
      Boto,river double,2,1 double
      Arara,river double,2,1 double
      Tucano,canopy suite,3,1 king
      """,
    reservations: "B1,Moreau,river double,2027-03-01,2027-03-05,2,0,",
    closures: """
      Boto,2027-03-03,2027-03-04
      Arara,2027-03-01,2027-03-04
      """,
    promises: "B1,Boto",
    previous: """
      Boto,Moreau,2027-03-01,2027-03-03,2,0,B1
      Arara,Moreau,2027-03-03,2027-03-05,2,0,B1
      """,
  }

  expect call_list(rows) == """
    Read 1 booking, 3 cabins, 2 closures and 1 promise.
    Guest nights: 8 booked, 8 placed, 0 unplaced. Moves: 1.

    1 call to make, in order of arrival:

    Moreau, arriving 2027-03-01 (no contact given)
      BROKEN PROMISE  B1  2 nights from 2027-03-03: Boto is closed for repair
      MOVE            B1  on 2027-03-03: 2 adults from Boto to Tucano

    1 upgrade:
      Moreau  B1  2 nights from 2027-03-03: river double to canopy suite (Tucano)

    1 change to the previous import:
      SWITCH  Moreau  B1  2 nights from 2027-03-03: 2 adults from Arara to Tucano

    """
}

test "a switch waits for its cabin, and one of two parties that trade cabins is typed in again" {
  rows = Rows {
    cabins: """
      Boto,river double,2,1 double
      Arara,river double,2,1 double
      Jacana,river double,2,1 double
      """,
    reservations: """
      B1,Haddad,river double,2027-03-01,2027-03-03,2,0,
      B2,Silva,river double,2027-03-01,2027-03-04,2,0,
      B3,Moreau,river double,2027-03-08,2027-03-10,2,0,
      B4,Okafor,river double,2027-03-09,2027-03-11,2,0,
      """,
    promises: "B1,Arara\nB2,Boto\nB3,Arara\nB4,Jacana",
    previous: """
      Boto,Haddad,2027-03-01,2027-03-03,2,0,B1
      Arara,Silva,2027-03-01,2027-03-04,2,0,B2
      Boto,Moreau,2027-03-08,2027-03-10,2,0,B3
      Arara,Okafor,2027-03-09,2027-03-11,2,0,B4
      """,
  }

  expect call_list(rows) == """
    Read 4 bookings, 3 cabins, 0 closures and 4 promises.
    Guest nights: 18 booked, 18 placed, 0 unplaced. Moves: 0.

    Nobody needs a call.

    5 changes to the previous import:
      REMOVE  Silva   B2  3 nights from 2027-03-01: 2 adults in Arara
      SWITCH  Haddad  B1  2 nights from 2027-03-01: 2 adults from Boto to Arara
      SWITCH  Okafor  B4  2 nights from 2027-03-09: 2 adults from Arara to Jacana
      SWITCH  Moreau  B3  2 nights from 2027-03-08: 2 adults from Boto to Arara
      ADD     Silva   B2  3 nights from 2027-03-01: 2 adults in Boto

    """
}

test "of two parties that trade promised cabins, the longer stay is typed in again" {
  rows = Rows {
    cabins: two_doubles,
    reservations: """
      B1,Silva,double,2027-03-01,2027-03-03,2,0,
      B2,Costa,double,2027-03-01,2027-03-04,2,0,
      """,
    promises: "B1,Arara\nB2,Boto",
    previous: """
      Boto,Silva,2027-03-01,2027-03-03,2,0,B1
      Arara,Costa,2027-03-01,2027-03-04,2,0,B2
      """,
  }

  expect call_list(rows) == """
    Read 2 bookings, 2 cabins, 0 closures and 2 promises.
    Guest nights: 10 booked, 10 placed, 0 unplaced. Moves: 0.

    Nobody needs a call.

    3 changes to the previous import:
      REMOVE  Costa  B2  3 nights from 2027-03-01: 2 adults in Arara
      SWITCH  Silva  B1  2 nights from 2027-03-01: 2 adults from Boto to Arara
      ADD     Costa  B2  3 nights from 2027-03-01: 2 adults in Boto

    """
}

// A full lodge of doubles whose bookings are all promised a cabin, picked by `seed`.
fn promised_afresh(stays: [nights.Nights], seed: Int) -> Lodge {
  var rng = random.new(seed), free_from = List.filled(4, 0)
  var sample = samples.lodge_of(List.filled(4, (Size(samples.river), "double")))
  for booking, dates in stays {
    free = List.filled_by(4, cabin => cabin).filter(cabin => free_from[cabin] <= dates.first)
    cabin = free[rng.below(free.size)]
    free_from[cabin] = dates.end
    book(edit sample, booking, samples.river, dates, people(2))
    sample.promises.push(Promise { booking, cabin })
  }

  sample
}

test "the changes can be made in turn when a full lodge's cabins are all dealt out again" (
  seed: u32,
) {
  set_time_limit(120s)
  var rng = random.new(seed), stays = List<nights.Nights>()
  for _ in 0..4 {
    var day = rng.below(2)
    while day < 7 {
      end = day + rng.between(1, 5)
      stays.push(span(day, end))
      day = end + rng.below(4) / 3
    }
  }

  stays.sort_by(dates => dates.first)
  lines = run(promised_afresh(stays, seed + 1), none, 0).import_text.lines().map(line => "{line}\n")
  var rows = copy lines[1..]
  rng.shuffle(edit rows)
  _ = run(promised_afresh(stays, seed + 2), lines[0] + rows.join(""), 0)
}
