// Shapes that would run out of time if pairing looked at every pair.

import pairing { Pass, Record, amount_within, pair }

const size = 30_000
const near: List<Pass> = [Pass { name: "near", tolerances: [amount_within("cents", 5)] }]

fn spaced(first: Int, step: Int) -> List<Record> {
  List.filled_by(size, at => Record("{at}").amount("cents", first + at * step))
}

test "identical records, or a long chain of them, make one contest" {
  step = each(0, 10)
  outcome = pair(spaced(0, step), spaced(5, step), near)
  expect outcome.matches.is_empty() and outcome.contests.size == 1
  expect outcome.contests[0].left.size == size and outcome.contests[0].right.size == size
}

test "many records are matched with no equal field to narrow the search" {
  outcome = pair(spaced(0, 11), spaced(5, 11), near)
  expect outcome.matches.size == size
  expect outcome.matches.all(m => m.left == m.right and m.residual("cents") == 5)
}
