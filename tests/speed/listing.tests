// Listing a whole contest should take time for its answers, and not for each contender's share of
// every combination.

import pairing { Pass, Side, amount_within, pair }
import random
import /tests/records { invoices, payments }

test "any pool that's at the limit can have its contest listed" {
  (size, most) = each((446, 2), (84, 3), (39, 4), (26, 5), (16, 99))
  var rng = random.new(each(1..=3) * size)
  cents = List.filled_by(size, _ => rng.below(1_000_000_000) - 100_000_000)
  sums = List.filled_by(400 + rng.below(400), _ => rng.sample(cents, 1 + rng.below(most)).sum())
  plain = Pass { name: "lump", tolerances: [amount_within("cents", rng.below(3))] }
  outcome = if each(Side.all) == :left {
    pair(invoices(cents), payments(sums), [Pass { ..plain, left: :combined_up_to(most) }])
  } else {
    pair(payments(sums), invoices(cents), [Pass { ..plain, right: :combined_up_to(most) }])
  }

  expect outcome.contests.sum(contest => contest.left.size + contest.right.size) > 300
  for contest in outcome.contests {
    for side in Side.all {
      standings = contest.standings(side)
      expect standings.map(each => each.ids)
        == if side == :left { contest.left } else { contest.right }
      expect standings.all(each => not each.candidates.is_empty())

      // Asking about one contender takes about as long as listing them all.
      one = standings[rng.below(standings.size)]
      expect contest.candidates(side, one.ids[0]) == one.candidates
      expect contest.rivals(side, one.ids[0]) == one.rivals
    }
  }
}
