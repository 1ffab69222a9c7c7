// Laws that follow from refusing to guess. They need neither the model nor rules.stet to be right.

import pairing { Outcome, Pass, Tolerance }
import ./worlds { World, world }

// A match, a contest or the leftovers, with nothing left of the order in which it was listed.
data Place { pass: Text, left: List<Text>, right: List<Text> }
Place is Ordered

fn places(outcome: Outcome, rename: fn(Str) -> Text) -> List<Place> {
  var all = outcome.matches.map(m => Place { pass: "match {m.pass}", left: m.left, right: m.right })
  for contest in outcome.contests {
    (left, right) = (contest.left.flat_map(ids => ids), contest.right.flat_map(ids => ids))
    all.push(Place { pass: "contest {contest.pass}", left, right })
  }

  all.push(Place { pass: "", left: outcome.leftovers.left, right: outcome.leftovers.right })
  for edit place in all {
    place.left = place.left.map(id => rename(id)).sorted()
    place.right = place.right.map(id => rename(id)).sorted()
  }

  all.sorted()
}

fn counted_down(id: Str) -> Text {
  "{99 - (id.to_int() else panic("generated ids are numbers"))}"
}

// A caller who uses row numbers as ids changes them by shuffling the rows.
test "ids never decide who is paired with whom" (seed: u64) {
  given = world(seed, 30, 6)
  var renamed = copy given
  for edit record in renamed.left { record.id = counted_down(record.id) }
  for edit record in renamed.right { record.id = counted_down(record.id) }

  expect places(renamed.outcome(), id => id) == places(given.outcome(), counted_down)
}

fn mirrored(pass: Pass) -> Pass {
  tolerances =
    pass.tolerances.map(near => Tolerance { ..near, least: -near.most, most: -near.least })
  Pass { ..pass, tolerances, left: pass.right, right: pass.left }
}

test "neither list is favored" (seed: u64) {
  given = world(seed, 30, 6)
  swapped = World { left: given.right, right: given.left, passes: given.passes.map(mirrored) }
  expect places(swapped.outcome(), id => id)
    == places(given.outcome(), id => id)
      .map(place => Place { ..place, left: place.right, right: place.left })
      .sorted()
}
