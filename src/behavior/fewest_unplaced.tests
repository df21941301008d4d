// As many guests are housed as can be, and each night houses as many as it would alone (rules 7 and
// 10 of NOTES.md).
import ../helpers/bed_model
import ../helpers/cases { Rows, call_list }
import ../helpers/lodges { night_count }
import ../helpers/runs { judged, run, unplaced_on }
import ../helpers/samples { book, garden, lodge_of, people, river, span, suite }
import ../helpers/standing
import ../lodge { Lodge, PreviousRow, Promise }
import ../nights { date_of }

test "a long stay moves for the one night on which that houses everyone" {
  rows = Rows {
    cabins: """
      Tatu,garden,1,2 singles
      Paca,garden,1,2 singles
      Jaci,garden,1,2 bunks
      """,
    reservations: """
      B1,Field Course,garden,2027-03-01,2027-03-31,4,0,course@example.org
      B2,Haddad,garden,2027-03-12,2027-03-15,1,3,haddad@example.org
      B3,Silva,garden,2027-03-15,2027-03-16,2,0,silva@example.org
      B4,Costa,garden,2027-03-15,2027-03-16,2,0,costa@example.org
      """,
  }

  expect call_list(rows) == """
    Read 4 bookings, 3 cabins, 0 closures and 0 promises.
    Guest nights: 136 booked, 136 placed, 0 unplaced. Moves: 2.

    1 call to make, in order of arrival:

    Field Course, arriving 2027-03-01 (course@example.org)
      MOVE  B1  on 2027-03-15: 2 adults from Tatu to Jaci
      MOVE  B1  on 2027-03-15: 2 adults from Paca to Jaci

    """
}

test "an upgrade is taken back to house someone" {
  rows = Rows {
    cabins: """
      Boto,river double,2,1 double
      Arara,river double,2,1 double
      Tucano,canopy suite,3,1 king
      """,
    reservations: """
      B1,Moreau,river double,2027-03-01,2027-03-04,2,0,
      B2,Silva,river double,2027-03-01,2027-03-03,1,1,
      B3,Silva,river double,2027-03-03,2027-03-04,1,1,
      B4,Tanaka,canopy suite,2027-03-03,2027-03-05,2,0,
      """,
    previous: """
      Arara,Moreau,2027-03-01,2027-03-04,2,0,B1
      Tucano,Silva,2027-03-01,2027-03-04,1,1,B2 + B3
      """,
  }

  expect call_list(rows) == """
    Read 4 bookings, 3 cabins, 0 closures and 0 promises.
    Guest nights: 16 booked, 16 placed, 0 unplaced. Moves: 0.

    Nobody needs a call.

    2 changes to the previous import:
      SWITCH  Silva   B2 + B3  3 nights from 2027-03-01: 1 adult and 1 child from Tucano to Boto
      ADD     Tanaka  B4       2 nights from 2027-03-03: 2 adults in Tucano

    """
}

// For each night, the fewest guests who could be unplaced and how many are.
fn shortfalls(sample: Lodge) -> List<(Int, Int)> {
  run = judged(sample)
  List.filled_by(night_count, night => {
    fewest = bed_model.fewest_unplaced(sample, night, 0, bed_model.guests_on(sample, night))
      else panic("all can be left out together")
    (fewest, unplaced_on(run, night))
  })
}

test "no plan could leave fewer guests unplaced on any night" (seed: u32) {
  set_time_limit(120s)
  for (fewest, actual) in shortfalls(lodges.crowded_lodge(seed)) { expect actual == fewest }
}

test "in these crowded lodges, no plan could leave fewer guests unplaced" {
  set_time_limit(120s)
  for (fewest, actual) in shortfalls(lodges.crowded_lodge(each(250_000..250_080))) {
    expect actual == fewest
  }
}

test "a guest whom refitting alone leaves out is housed" {
  for (fewest, actual) in shortfalls(lodges.crowded_lodge(250_436)) { expect actual == fewest }
}

test "a party with several bookings is only left out on a night when not all can fit" (seed: u32) {
  set_time_limit(120s)
  for (fewest, actual) in shortfalls(lodges.lodge_with_lone_children(seed)) {
    expect actual >= fewest and (actual == 0) == (fewest == 0)
  }
}

// The search falls a guest short in about one in 3,000 of these, such as seed 1688.
test "in these lodges with lone children, no plan could leave fewer guests unplaced" {
  set_time_limit(120s)
  for (fewest, actual) in shortfalls(lodges.lodge_with_lone_children(each(0..20))) {
    expect actual == fewest
  }
}

fn check_against_nights_alone(sample: Lodge, max_effort: Int) {
  whole = judged(sample, max_effort)
  for night in 0..12 {
    left_out = unplaced_on(whole, night)
    if left_out > 0 {
      expect left_out <= unplaced_on(judged(lodges.cut_down(sample, night), max_effort), night)
    }
  }
}

test "each night houses as many guests as it does when run alone" (seed: u32) {
  set_time_limit(120s)
  check_against_nights_alone(lodges.lodge_with_long_stay(seed), each(0, 1000))
}

test "a night with children who were booked alone is searched by itself" {
  check_against_nights_alone(lodges.lodge_with_long_stay(240), 0)
}

// Either booking could spare an adult for the children's cabin, but only one choice houses
// everyone.
test "who joins children in their promised cabin doesn't depend on other nights" {
  var sample = lodge_of([(0, "double"), (0, "double")])
  book(edit sample, 0, 0, span(1, 2), people(1))
  book(edit sample, 0, 0, span(0, 2), people(2))
  book(edit sample, 0, 0, span(1, 2), people(0, 1))
  sample.promises.push(Promise { booking: 2, cabin: 0 })
  check_against_nights_alone(sample, Int.max_value())
}

fn import_cut_down(rows: [PreviousRow], night: Int) -> Text {
  lines = rows.filter(row => row.nights.has(night)).map(row => {
    "{row.labels.cabin},{row.labels.party},{date_of(night)},{date_of(night + 1)},"
      + "{row.guests.adults},{row.guests.children},{row.labels.bookings}\n"
  })

  "{samples.short_import_header}\n{lines.join("")}"
}

fn check_rerun_against_nights_alone(seed: Int, max_effort: Int) {
  whole = standing.check_second_run(seed, max_effort)
  for night in 0..12 {
    left_out = unplaced_on(whole.papers, night)
    if left_out == 0 { continue }
    previous = import_cut_down(whole.lodge.previous else [], night)
    alone = run(lodges.cut_down(whole.lodge, night), previous, max_effort)
    expect left_out <= unplaced_on(alone.papers, night)
  }
}

test "each night houses as many as when it's run alone with its previous rows" (seed: u32) {
  set_time_limit(120s)
  check_rerun_against_nights_alone(seed, each(0, 1000))
}
