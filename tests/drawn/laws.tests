// Laws that follow from refusing to guess. They need neither the model nor rules.stet to be right.

import pairing { Grouping, Outcome, Pass, Record, Side, Tolerance, pair }
import ./worlds { World, combining_world, world }

// A match, a contest or the leftovers, with nothing left of the order in which it was listed.
data Place { pass: Text, left: List<Text>, right: List<Text> }
Place is Ordered

fn places(outcome: Outcome, rename: fn(Str) -> Text) -> List<Place> {
  var all = outcome.matches.map(m => Place { pass: "match {m.pass}", left: m.left, right: m.right })
  for contest in outcome.contests {
    (left, right) = (contest.left.flat_map(ids => ids), contest.right.flat_map(ids => ids))
    all.push(Place { pass: "contest {contest.pass}", left, right })
  }

  all.push(Place { pass: "", left: outcome.leftovers.left, right: outcome.leftovers.right })
  for edit place in all {
    place.left = place.left.map(id => rename(id)).sorted()
    place.right = place.right.map(id => rename(id)).sorted()
  }

  all.sorted()
}

fn counted_down(id: Str) -> Text {
  "{99 - (id.to_int() else panic("generated ids are numbers"))}"
}

// A caller who uses row numbers as ids changes them by shuffling the rows.
test "ids never decide who is paired with whom" (seed: u64) {
  expect_ids_ignored(world(seed, 30, 6))
  expect_ids_ignored(combining_world(seed))
  expect_ids_ignored(combining_world(seed).with_floors(seed))
}

fn expect_ids_ignored(given: World) {
  var renamed = copy given
  for edit record in renamed.left { record.id = counted_down(record.id) }
  for edit record in renamed.right { record.id = counted_down(record.id) }

  expect places(renamed.outcome(), id => id) == places(given.outcome(), counted_down)
}

fn mirrored(pass: Pass) -> Pass {
  tolerances =
    pass.tolerances.map(near => Tolerance { ..near, least: -near.most, most: -near.least })
  Pass { ..pass, tolerances, left: pass.right, right: pass.left }
}

test "neither list is favored" (seed: u64) {
  expect_sides_ignored(world(seed, 30, 6))
  expect_sides_ignored(combining_world(seed))
  expect_sides_ignored(combining_world(seed).with_floors(seed))
}

fn expect_sides_ignored(given: World) {
  swapped = World { left: given.right, right: given.left, passes: given.passes.map(mirrored) }
  expect places(swapped.outcome(), id => id)
    == places(given.outcome(), id => id)
      .map(place => Place { ..place, left: place.right, right: place.left })
      .sorted()
}

// One side's groups in the matches and contests of a pass.
fn decided_groups(outcome: Outcome, pass: Pass, side: Side) -> List<List<Text>> {
  matches = outcome.matches.filter(m => m.pass == pass.name)
  contests = outcome.contests.filter(c => c.pass == pass.name)
  match side {
    :left => matches.map(m => m.left) + contests.flat_map(c => c.left)
    :right => matches.map(m => m.right) + contests.flat_map(c => c.right)
  }
}

fn expect_whole_groups(given: World, side: Side) {
  outcome = given.outcome()
  var remaining: List<Record> = if side == :left { copy given.left } else { copy given.right }
  for pass in given.passes {
    groups = decided_groups(outcome, pass, side)
    grouping = if side == :left { pass.left } else { pass.right }
    fields = if grouping is :totaled_by(more) { pass.equal + more } else { pass.equal }
    if grouping is :totaled | :totaled_by(_) {
      for ids in groups {
        first = remaining.first_where(record => record.id == ids[0]) else panic("it remained")
        alike = remaining.filter(other => fields.all(f => other.fields[f] == first.fields[f]))
        expect ids == alike.map(record => record.id).sorted()
      }
    }

    remaining.retain(record => not groups.any(ids => ids.has(record.id)))
  }
}

test "a total never leaves out a remaining record that agrees with it" (seed: u64) {
  for step in 0..10 {
    for side in Side.all {
      expect_whole_groups(world(seed +% u64(step), 12, 4), side)
      expect_whole_groups(combining_world(seed +% u64(step)), side)
      expect_whole_groups(world(seed +% u64(step), 12, 4).with_floors(seed), side)
    }
  }
}

// The records that reach the floor themselves, or would be totaled with one that does.
fn worth_pairing(records: [Record], pass: Pass, grouping: Grouping) -> List<Record> {
  floor = pass.floor else return copy records
  reaching = records.filter(
    record => not (record.fields[floor.field] is :amount(units) and units.abs() < floor.units)
  )
  fields = if grouping is :totaled_by(more) { pass.equal + more } else { pass.equal }
  if grouping is :singly | :combined_up_to(_) { return reaching }
  records.filter(
    record => reaching.any(other => fields.all(f => other.fields[f] == record.fields[f]))
  )
}

fn expect_only_groups_under_floor_dropped(given: World) {
  for pass in given.passes {
    floored = pair(given.left, given.right, [pass])
    plain = pair(
      worth_pairing(given.left, pass, pass.left),
      worth_pairing(given.right, pass, pass.right),
      [Pass { ..pass, floor: none }],
    )
    expect floored.matches == plain.matches
    expect floored.contests.map(c => (c.left, c.right))
      == plain.contests.map(c => (c.left, c.right))
  }
}

test "a floor does no more than drop the groups that are all under it" (seed: u64) {
  for step in 0..10 {
    own = seed +% u64(step)
    expect_only_groups_under_floor_dropped(world(own, 12, 4).with_floors(own))
    expect_only_groups_under_floor_dropped(combining_world(own).with_floors(own))
  }
}
