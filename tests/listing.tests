// Listing a whole contest should take time for its answers, and not for each contender's share of
// every combination.

import pairing { Contest, Pass, Record, Side, amount_within, pair }
import random

fn numbered(amounts: [Int]) -> List<Record> {
  List.filled_by(amounts.size, at => Record("{at}").amount("cents", amounts[at]))
}

// How many candidates and rivals each of this side's contenders has.
fn answer_counts(contest: Contest, side: Side) -> List<(Int, Int)> {
  contenders = if side == :left { contest.left } else { contest.right }
  contenders.map(
    ids => (
      contest.candidates(side, ids[0])?.size else 0,
      contest.rivals(side, ids[0])?.size else 0,
    )
  )
}

test "any pool that's at the limit can have its contest listed" (seed: u64) {
  var rng = random.new(seed)
  (size, most) = [(446, 2), (84, 3), (39, 4), (26, 5), (16, 99)][rng.below(5)]
  cents = List.filled_by(size, _ => rng.below(1_000_000_000) - 100_000_000)
  sums = List.filled_by(400 + rng.below(400), _ => rng.sample(cents, 1 + rng.below(most)).sum())
  plain = Pass { name: "lump", tolerances: [amount_within("cents", rng.below(3))] }
  outcome = if rng.below(2) == 0 {
    pair(numbered(cents), numbered(sums), [Pass { ..plain, left: :combined_up_to(most) }])
  } else {
    pair(numbered(sums), numbered(cents), [Pass { ..plain, right: :combined_up_to(most) }])
  }

  expect outcome.contests.sum(contest => contest.left.size + contest.right.size) > 300
  for contest in outcome.contests {
    for side in Side.all {
      expect answer_counts(contest, side).all(((candidates, _)) => candidates > 0)
    }
  }
}
