import pairing {
  Contest, Grouping, Outcome, Pass, Record, Side, Tolerance, amount_over, days_later, pair,
}
import random { Rng }
import ./helpers { january }
import ./model { ExpectedContest, expected }

data World { left: List<Record>, right: List<Record>, passes: List<Pass> }

// Values are drawn from about as many choices as `variety`, so that candidates and rivals are both
// common.
fn world(seed: u64, most_records: Int, variety: Int) -> World {
  var rng = random.new(seed)
  left = records(edit rng, most_records, variety)
  right = records(edit rng, most_records, variety)
  World { left, right, passes: List.filled_by(1 + rng.below(4), at => pass(edit rng, "p{at}")) }
}

fn records(edit rng: Rng, most: Int, variety: Int) -> List<Record> {
  List.filled_by(rng.below(most + 1), at => {
    record = Record("{at}")
      .text("customer", "c{rng.below(2)}")
      .text("van", "v{rng.below(variety / 2)}")
      .amount("cents", rng.below(variety * 2) - variety / 2)
      .amount("grams", rng.below(variety))
      .date("day", january(1 + rng.below(variety)))
    if rng.below(6) > 0 { return record }
    record.blank(["customer", "van", "cents", "grams", "day"][rng.below(5)])
  })
}

fn pass(edit rng: Rng, name: Str) -> Pass {
  equal = ["customer", "van", "day"].filter(_ => rng.below(4) == 0).map(field => Text(field))
  tolerances =
    ["cents", "grams", "day"].filter(_ => rng.below(2) > 0).map(field => tolerance(edit rng, field))
  Pass { name, equal, tolerances, left: grouping(edit rng), right: grouping(edit rng) }
}

fn tolerance(edit rng: Rng, field: Str) -> Tolerance {
  least = rng.below(5) - 3
  most = least + rng.below(6)
  if field == "day" { days_later(field, least, most) } else { amount_over(field, least, most) }
}

fn grouping(edit rng: Rng) -> Grouping {
  match rng.below(6) {
    0 => :totaled
    1 => :totaled_by(["van"])
    2 => :totaled_by(["van", "day"])
    else => :singly
  }
}

fn World.outcome(self) -> Outcome { pair(@left, @right, @passes) }

fn expect_model(world: World) {
  outcome = world.outcome()
  wanted = expected(world.left, world.right, world.passes)
  expect outcome.matches == wanted.matches
  expect outcome.leftovers == wanted.leftovers
  expect outcome.contests.size == wanted.contests.size
  for at, contest in outcome.contests { expect_contest(contest, wanted.contests[at]) }
}

fn expect_contest(contest: Contest, wanted: ExpectedContest) {
  expect contest.pass == wanted.pass
  expect contest.left == wanted.left and contest.right == wanted.right
  for side in Side.all {
    for at, contender in wanted.contenders(side) {
      candidates = wanted.candidates(side, at)
      rivals = wanted.rivals(side, at)
      for id in contender {
        expect contest.candidates(side, id) == candidates
        expect contest.rivals(side, id) == rivals
      }
    }
  }
}

test "short lists agree with the model" (seed: u64) {
  for step in 0..10 { expect_model(world(seed +% u64(step), 8, 4)) }
}

test "longer lists agree with the model" (seed: u64) { expect_model(world(seed, 80, 12)) }

test "every record ends up in exactly one place" (seed: u64) {
  given = world(seed, 30, 6)
  outcome = given.outcome()
  left = outcome.matches.flat_map(m => m.left)
    + outcome.contests.flat_map(c => c.left.flat_map(ids => ids))
    + outcome.leftovers.left
  right = outcome.matches.flat_map(m => m.right)
    + outcome.contests.flat_map(c => c.right.flat_map(ids => ids))
    + outcome.leftovers.right
  expect left.sorted() == given.left.map(record => record.id).sorted()
  expect right.sorted() == given.right.map(record => record.id).sorted()
}

test "shuffling either list changes nothing" (seed: u64, order: u64) {
  given = world(seed, 30, 6)
  var shuffled = copy given, rng = random.new(order)
  rng.shuffle(edit shuffled.left)
  rng.shuffle(edit shuffled.right)
  expect shuffled.outcome() == given.outcome()
}

test "the generated lists often have each kind of result" {
  outcomes = List.filled_by(200, seed => world(u64(seed), 8, 4).outcome())
  expect outcomes.count(o => o.matches.any(m => m.residuals.any(r => r.difference != 0))) >= 20
  expect outcomes.count(o => o.matches.any(m => m.left.size > 1 or m.right.size > 1)) >= 10
  expect outcomes.count(o => o.contests.any(c => c.left.size > 1 and c.right.size > 1)) >= 10
  expect outcomes.count(o => not o.leftovers.left.is_empty()) >= 20
}

test "the generated contests often have contenders on one side that aren't rivals" {
  contests =
    List.filled_by(50, seed => world(u64(seed), 80, 12).outcome().contests).flat_map(c => c)
  expect contests.count(c => c.rivals(:left, c.left[0][0])?.size != c.left.size - 1) >= 10
}
