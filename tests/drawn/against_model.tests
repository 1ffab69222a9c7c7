// Compares the whole outcome with the slow model's on drawn input, and checks that the input is
// varied enough for that to mean something.

import pairing { Contest, Match, Pass, Side, Standing }
import ./model { ExpectedContest, expected }
import ./worlds { World, combining_world, extreme_world, world }

fn expect_model(given: World) {
  outcome = given.outcome()
  wanted = expected(given.left, given.right, given.passes)
  expect outcome.matches == wanted.matches
  expect outcome.leftovers == wanted.leftovers
  expect outcome.unsearched == wanted.unsearched
  expect outcome.contests.size == wanted.contests.size
  for at, contest in outcome.contests { expect_contest(contest, wanted.contests[at]) }
}

fn expect_contest(contest: Contest, wanted: ExpectedContest) {
  expect contest.pass == wanted.pass
  expect contest.left == wanted.left and contest.right == wanted.right
  for side in Side.all {
    standings = contest.standings(side)
    expect standings.size == wanted.contenders(side).size
    for at, contender in wanted.contenders(side) {
      candidates = wanted.candidates(side, at)
      rivals = wanted.rivals(side, at)
      expect standings[at] == Standing { ids: contender, candidates, rivals }
      for id in contender {
        expect contest.candidates(side, id) == candidates
        expect contest.rivals(side, id) == rivals
      }
    }
  }
}

test "short lists agree with the model" (seed: u64) {
  for step in 0..10 { expect_model(world(seed +% u64(step), 8, 4)) }
}

test "longer lists agree with the model" (seed: u64) { expect_model(world(seed, 80, 12)) }

test "amounts, dates and tolerances at the ends of their ranges agree with the model" (seed: u64) {
  for step in 0..10 { expect_model(extreme_world(seed +% u64(step), 8)) }
  expect_model(extreme_world(seed, 40))
}

test "passes that combine agree with the model" (seed: u64) {
  for step in 0..10 { expect_model(combining_world(seed +% u64(step))) }
  for step in 0..5 {
    expect_model(extreme_world(seed +% u64(step), 6).combining(seed))
  }
}

test "pools that are too large agree with the model" (seed: u64) {
  expect_model(world(seed, 6, 6).combining(seed).crowded())
}

test "passes that have floors agree with the model" (seed: u64) {
  for step in 0..5 {
    own = seed +% u64(step)
    expect_model(world(own, 8, 4).with_floors(own))
    expect_model(combining_world(own).with_floors(own))
  }

  extreme_floors = [1, 2, Int.max_value() - 1, Int.max_value()]
  expect_model(extreme_world(seed, 8).with_floors(seed, extreme_floors))
  expect_model(extreme_world(seed, 6).combining(seed).with_floors(seed, extreme_floors))

  // The crowd's amounts are 50, so the last floor takes it out of its pool.
  expect_model(world(seed, 6, 6).combining(seed).crowded().with_floors(seed, [3, 50, 51]))
}

test "every record ends up in exactly one place" (seed: u64) {
  expect_one_place_each(world(seed, 30, 6))
  expect_one_place_each(world(seed, 20, 12).combining(seed))
  expect_one_place_each(combining_world(seed).with_floors(seed))
}

fn expect_one_place_each(given: World) {
  outcome = given.outcome()
  left = outcome.matches.flat_map(m => m.left)
    + outcome.contests.flat_map(c => c.left.flat_map(ids => ids))
    + outcome.leftovers.left
  right = outcome.matches.flat_map(m => m.right)
    + outcome.contests.flat_map(c => c.right.flat_map(ids => ids))
    + outcome.leftovers.right
  expect left.sorted() == given.left.map(record => record.id).sorted()
  expect right.sorted() == given.right.map(record => record.id).sorted()
}

test "shuffling either list changes nothing" (seed: u64, order: u64) {
  given = world(seed, 30, 6)
  expect given.shuffled(order).outcome() == given.outcome()
  combining = world(seed, 20, 12).combining(seed)
  expect combining.shuffled(order).outcome() == combining.outcome()
  floored = combining.with_floors(seed)
  expect floored.shuffled(order).outcome() == floored.outcome()
}

test "the generated lists often have each kind of result" {
  outcomes = List.filled_by(200, seed => world(u64(seed), 8, 4).outcome())
  expect outcomes.count(o => o.matches.any(m => m.residuals.any(r => r.difference != 0))) >= 20
  expect outcomes.count(o => o.matches.any(m => m.left.size > 1 or m.right.size > 1)) >= 10
  expect outcomes.count(o => o.contests.any(c => c.left.size > 1 and c.right.size > 1)) >= 10
  expect outcomes.count(o => not o.leftovers.left.is_empty()) >= 20
}

test "the generated contests often have contenders on one side that aren't rivals" {
  contests =
    List.filled_by(50, seed => world(u64(seed), 80, 12).outcome().contests).flat_map(c => c)
  expect contests.count(c => c.rivals(:left, c.left[0][0])?.size != c.left.size - 1) >= 10
}

// How many of the worlds have a match that passes the test, given its pass.
fn count_with_match(worlds: [World], is_wanted: fn(Match, Pass) -> Bool) -> Int {
  worlds.count(
    given => given.outcome().matches
      .any(found => given.passes.any(pass => pass.name == found.pass and is_wanted(found, pass)))
  )
}

test "the generated matches often have an equal amount, or two tolerances on one field" {
  worlds = List.filled_by(400, seed => world(u64(seed), 8, 4))
  expect count_with_match(worlds, (_, pass) => pass.equal.has("grams")) >= 10
  expect count_with_match(worlds, (m, _) => m.residuals.count(r => r.field == "cents") > 1) >= 10
}

test "the extreme matches often have a huge residual, or total several records" {
  worlds = List.filled_by(400, seed => extreme_world(u64(seed), 8))
  expect count_with_match(worlds, (m, _) => m.residuals.any(r => r.difference > 1 << 62)) >= 10
  expect count_with_match(
    worlds,
    (m, _) => m.left.size + m.right.size > 2 and m.residual("cents") is not none,
  ) >= 10
}

test "the generated combinations are often matched, contested or too many" {
  worlds = List.filled_by(1000, seed => combining_world(u64(seed)))
  expect count_with_match(worlds, (m, pass) => pass.left is :combined_up_to(_) and m.left.size > 1)
    >= 10
  expect count_with_match(
    worlds,
    (m, pass) => pass.right is :combined_up_to(_) and m.right.size > 1,
  ) >= 10
  contests = worlds.flat_map(given => expected(given.left, given.right, given.passes).contests)
  expect contests.count(c => c.combined is not none and c.left.size > 1 and c.right.size > 1) >= 50
  expect worlds[..50].count(given => not given.crowded().outcome().unsearched.is_empty()) >= 10
}

test "the generated floors often change the outcome, and often leave a match of several records" {
  plain = List.filled_by(400, seed => combining_world(u64(seed)))
  floored = List.filled_by(400, seed => plain[seed].with_floors(u64(seed)))
  expect List.filled_by(400, at => floored[at].outcome() != plain[at].outcome()).count(it => it)
    >= 50
  expect count_with_match(
    floored,
    (m, pass) => pass.floor is not none and m.left.size + m.right.size > 2,
  ) >= 10
}
