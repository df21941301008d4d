// Runs generated lodges, changes their files as staff might, and runs them again. The rules about
// the previous import are written here from the ticket's words.
import random { Rng }
import ./helpers/bed_model
import ./helpers/lodges { any_nights }
import ./helpers/runs { Run, check_own_import, run, unplaced_on }
import ./helpers/samples { book, close, people, span }
import ./helpers/standing
import ./lodge { Lodge, Promise }
import ./nights

test "after any changes to the files, every rule is kept and so are the beds that we gave" (
  seed: u32,
) {
  set_time_limit(120s)
  _ = standing.check_second_run(seed, each(0, 1000))
}

test "a run on its own import changes nothing" (seed: u32) {
  set_time_limit(120s)
  effort = each(0, 1000)
  check_own_import(run(lodges.any_lodge(seed), none, effort), effort)
}

test "nor does a run on the import of a second run" (seed: u32) {
  set_time_limit(120s)
  effort = each(0, 1000)
  check_own_import(standing.check_second_run(seed, effort), effort)
}

test "a row is one row though the order of its children's bookings changes along it" {
  check_own_import(run(lodges.any_lodge(3343), none, 500), 500)
}

// A booking is cancelled, another is sold and a cabin may close. No headcount changes.
fn resold(sample: Lodge, edit rng: Rng) -> Lodge {
  var next = copy sample
  book(edit next, 5, rng.below(2), any_nights(edit rng), people(rng.between(1, 3), rng.below(3)))
  _ = next.bookings.remove(rng.below(next.bookings.size))
  if rng.chance(0.5) {
    close(edit next, rng.below(4), rng.below(2), rng.between(2, 4))
  }

  next
}

fn run_resold(before: Lodge, seed: Int) -> Run {
  var rng = random.new(seed + 1)
  run(resold(before, edit rng), run(before, none, Int.max_value()).import_text, Int.max_value())
}

test "no plan that keeps the beds that we gave could leave fewer guests unplaced" (seed: u32) {
  set_time_limit(120s)
  again = run_resold(lodges.crowded_lodge(seed), seed)
  (sample, previous) = (again.lodge, again.lodge.previous else [])
  for night in 0..4 {
    owed = List.filled_by(sample.bookings.size, at => {
      claims =
        previous.filter_map(row => standing.claim_of(sample, row, sample.bookings[at].party, night))
      (
        Size(at),
        people(claims.sum(own => own.guests.adults), claims.sum(own => own.guests.children)),
      )
    })

    expect bed_model.fewest_unplaced(sample, night, 0, bed_model.guests_on(sample, night), owed)
      == unplaced_on(again.papers, night)
  }
}

test "a party with children booked alone is only left out again if not all can fit" (seed: u32) {
  set_time_limit(120s)
  again = run_resold(lodges.lodge_with_lone_children(seed), seed)
  for night in 0..4 {
    fewest =
      bed_model.fewest_unplaced(again.lodge, night, 0, bed_model.guests_on(again.lodge, night))
    expect (fewest == 0) == (unplaced_on(again.papers, night) == 0)
  }
}

test "a guess at whose children a row has doesn't show a move that could be spared" {
  var rng = random.new(718)
  sample = lodges.any_lodge(718)
  check_own_import(run(sample, lodges.any_import(sample, edit rng), 300), 300)
  check_own_import(run(lodges.any_lodge(65_034), none, 300), 300)
}

// A full lodge of doubles whose bookings are all promised a cabin, picked by `seed`.
fn promised_afresh(stays: [nights.Nights], seed: Int) -> Lodge {
  var rng = random.new(seed), free_from = List.filled(4, 0)
  var sample = samples.lodge_of(List.filled(4, (Size(samples.river), "double")))
  for booking, dates in stays {
    free = List.filled_by(4, cabin => cabin).filter(cabin => free_from[cabin] <= dates.first)
    cabin = free[rng.below(free.size)]
    free_from[cabin] = dates.end
    book(edit sample, booking, samples.river, dates, people(2))
    sample.promises.push(Promise { booking, cabin })
  }

  sample
}

test "the changes can be made in turn when a full lodge's cabins are all dealt out again" (
  seed: u32,
) {
  set_time_limit(120s)
  var rng = random.new(seed), stays = List<nights.Nights>()
  for _ in 0..4 {
    var day = rng.below(2)
    while day < 7 {
      end = day + rng.between(1, 5)
      stays.push(span(day, end))
      day = end + rng.below(4) / 3
    }
  }

  stays.sort_by(dates => dates.first)
  lines = run(promised_afresh(stays, seed + 1), none, 0).import_text.lines().map(line => "{line}\n")
  var rows = copy lines[1..]
  rng.shuffle(edit rows)
  _ = run(promised_afresh(stays, seed + 2), lines[0] + rows.join(""), 0)
}
