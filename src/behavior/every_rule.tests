// Every rule that the judge knows is kept, however awkward the lodge and whatever the previous
// import says (rule 13 of NOTES.md).
import random { Rng }
import ../helpers/lodges
import ../helpers/runs { check_own_import, judged, run }
import ../helpers/samples
import ../helpers/standing
import ../lodge { Lodge }

test "the import and the call list keep every rule, however tangled the bookings" (seed: u32) {
  set_time_limit(120s)
  _ = judged(lodges.tangled_lodge(seed))
}

test "every rule is kept even when the search runs out of effort" (seed: u32) {
  set_time_limit(120s)
  _ = judged(lodges.busy_lodge(seed), each(0, 2000))
}

// In these, refitting alone leaves a needless move, or a guest outside a free cabin.
test "what the search misses is mended afterward" {
  (seed, effort) = each((41, 0), (57, 0), (1559, 0), (34, 2000), (627, 2000))
  _ = judged(lodges.busy_lodge(seed), effort)
}

test "every rule is kept when a party has more promises than it can use" (seed: u32) {
  set_time_limit(120s)
  _ = judged(lodges.overpromised_lodge(seed), 500)
}

test "a child who was promised a cabin has a bed there, though an adult then goes without" {
  _ = judged(lodges.overpromised_lodge(2446), 500)
}

test "nothing in the previous import can make the new one break a rule" (seed: u32) {
  set_time_limit(120s)
  var rng = random.new(seed)
  sample = lodges.any_lodge(seed)
  effort = each(0, 1000)
  again = run(sample, lodges.any_import(sample, edit rng), effort)
  standing.check_beds_are_kept(again, _ => false)
  check_own_import(again, effort)
}

// The same rows, with a `stay` column that names any bookings at all.
fn with_any_stays(import_text: Str, sample: Lodge, edit rng: Rng) -> Text {
  var text = "{samples.import_header}\n"
  for line in import_text.lines()[1..] {
    text.add("{line.split(',').list()[..7].join(",")},")
    for _ in 0..rng.below(6) {
      text.add("B{rng.below(sample.bookings.size + 1)}{if rng.chance(0.8) { " + " } else { "; " }}")
    }

    text.add("\n")
  }

  text
}

test "nothing in the previous import's stay column can make the new one break a rule" (seed: u32) {
  set_time_limit(120s)
  var rng = random.new(seed)
  sample = lodges.any_lodge(seed)
  rows = if rng.chance(0.5) {
    lodges.any_import(sample, edit rng)
  } else {
    run(sample, none, 0).import_text
  }

  again = run(sample, with_any_stays(rows, sample, edit rng), 0)
  standing.check_beds_are_kept(again, _ => false)
  check_own_import(again, 0)
}
