// A run on its own import changes nothing, even if the reservations have been sorted (rule 16 of
// NOTES.md).
import random
import ../helpers/cases { Rows, changes_with_no_call, two_doubles }
import ../helpers/lodges
import ../helpers/runs { check_own_import, run }
import ../helpers/standing
import ../helpers/weddings { seed_count, shuffled, wedding }
import ../lodge { Lodge }

test "a run on its own import changes nothing" (seed: u32) {
  set_time_limit(120s)
  effort = each(0, 1000)
  check_own_import(run(lodges.any_lodge(seed), none, effort), effort)
}

test "a run on the import of a second run changes nothing" (seed: u32) {
  set_time_limit(120s)
  effort = each(0, 1000)
  check_own_import(standing.check_second_run(seed, effort), effort)
}

test "a row is one row though the order of its children's bookings changes along it" {
  check_own_import(run(lodges.any_lodge(3343), none, 500), 500)
}

test "a guess at whose children a row has doesn't show a move that could be spared" {
  var rng = random.new(718)
  sample = lodges.any_lodge(718)
  check_own_import(run(sample, lodges.any_import(sample, edit rng), 300), 300)
  check_own_import(run(lodges.any_lodge(65_034), none, 300), 300)
}

fn check_sorting(sample: Lodge, seed: Int) {
  var rng = random.new(seed + 1)
  again =
    run(shuffled(sample, edit rng), run(sample, none, weddings.effort).import_text, weddings.effort)
  expect again.changes == "Nothing has changed since the previous import.\n"
}

test "sorting the reservations changes no row" {
  set_time_limit(120s)
  seed = each(0..seed_count)
  check_sorting(each(wedding(seed), lodges.tangled_lodge(seed)), seed)
}

test "sorting the reservations doesn't show a bed that the first order missed" {
  check_sorting(lodges.busy_lodge(33), 33)
}

test "joined stays aren't split when the reservations are sorted" {
  rows = Rows {
    cabins: two_doubles,
    reservations: """
      B1,Silva,double,2027-03-01,2027-03-03,2,0,
      B2,Silva,double,2027-03-01,2027-03-03,2,0,
      B4,Silva,double,2027-03-03,2027-03-05,2,0,
      B3,Silva,double,2027-03-03,2027-03-05,2,0,
      """,
    previous: """
      Boto,Silva,2027-03-01,2027-03-05,2,0,B2 + B4
      Arara,Silva,2027-03-01,2027-03-05,2,0,B1 + B3
      """,
  }

  expect changes_with_no_call(rows) == "Nothing has changed since the previous import.\n"
}

test "a row isn't typed in again because its children's bookings were sorted" {
  rows = Rows {
    cabins: "Onca,double,1,1 double + 1 bunk",
    reservations: """
      B3,Silva,double,2027-03-01,2027-03-03,0,1,
      B2,Silva,double,2027-03-01,2027-03-03,0,1,
      B1,Silva,double,2027-03-01,2027-03-03,2,0,
      """,
    previous: "Onca,Silva,2027-03-01,2027-03-03,2,2,B1 + B2 + B3",
  }

  expect changes_with_no_call(rows) == "Nothing has changed since the previous import.\n"
}
