// Shapes that would run out of time if pairing looked at every pair.

import pairing { Floor, Pass, Record, amount_over, amount_within, days_later, days_within, pair }
import /tests/records { cents, line }

const size = 100_000
const near: List<Pass> = [Pass { name: "near", tolerances: [amount_within("cents", 5)] }]

fn spaced(first: Int, step: Int) -> List<Record> {
  List.filled_by(size, at => cents("{at}", first + at * step))
}

test "identical records, or a long chain of them, make one contest" {
  step = each(0, 10)
  outcome = pair(spaced(0, step), spaced(5, step), near)
  expect outcome.matches.is_empty() and outcome.contests.size == 1
  expect outcome.contests[0].left.size == size and outcome.contests[0].right.size == size
}

test "many records are matched with no equal field to narrow the search" {
  outcome = pair(spaced(0, 11), spaced(5, 11), near)
  expect outcome.matches.size == size
  expect outcome.matches.all(m => m.left == m.right and m.residual("cents") == 5)
}

// Each van brings two parcels, and the parcels take turns at these days. Every order is of day 10.
fn parcels_left_over(days: [Int]) -> Int {
  orders = List.filled_by(size, at => line("{at}", "A", 100, 10))
  parcels =
    List.filled_by(size, at => line("{at}", "A", 50, days[at % days.size]).text("van", "{at / 2}"))
  tolerances = [amount_within("cents", 0), days_within("day", 3)]
  pass = Pass { name: "by van", tolerances, right: :totaled_by(["van"]) }
  pair(orders, parcels, [pass]).leftovers.right.size
}

test "many groups end too late, among many that are on time" {
  expect parcels_left_over([10, 10, 10, 20]) == size / 2
}

test "many groups start too early, among many that end too late" {
  expect parcels_left_over([6, 10, 10, 14]) == size
}

test "many blanks hold back many small groups, or a few large ones" {
  group_size = each(2, size / 4)

  // In every other group, all but the first record are undated.
  records = List.filled_by(size, at => {
    group = at / group_size
    record = line("{at}", "A", 50, 10).text("van", "{group}")
    if group % 2 == 0 and at % group_size > 0 { record.blank("day") } else { record }
  })

  tolerances = [amount_within("cents", 0), days_within("day", 3)]
  pass = Pass { name: "by van", equal: ["van"], tolerances, left: :totaled, right: :totaled }
  outcome = pair(records, records, [pass])
  expect outcome.matches.size == size / group_size / 2
  expect outcome.leftovers.left.size == size / 2 and outcome.leftovers.right.size == size / 2
}

test "many records are ruled out by tolerances that have no upper limit" {
  orders = List.filled_by(size, at => line("{at}", "A", at, 10).amount("grams", 500))

  // Each delivery is either a day early or a gram short.
  deliveries =
    List.filled_by(size, at => line("{at}", "A", at, 9 + at % 2).amount("grams", 500 - at % 2))
  tolerances = [
    amount_within("cents", size),
    days_later("day", 0, Int.max_value()),
    amount_over("grams", 0, Int.max_value()),
  ]
  expect pair(orders, deliveries, [Pass { name: "open", tolerances }]).leftovers.right.size == size
}

test "many amounts are too large for a float to tell apart" {
  left = List.filled_by(size, at => line("{at}", "A", Int.max_value() - at % 200 * 2, 10))
  right = List.filled_by(size, at => line("{at}", "A", Int.max_value() - at % 200 * 2 - 1, 10))
  tolerances = [days_within("day", 3), amount_within("cents", 0)]
  expect pair(left, right, [Pass { name: "exact", tolerances }]).leftovers.right.size == size
}

test "one record's rivals are found among many contenders that aren't" {
  // Record 1 is all that joins a crowd at 0 and 5 to another at 15 and 20.
  left =
    List.filled_by(size * 2, at => line("{at}", "A", if at == 1 { 10 } else { at % 2 * 20 }, 10))
  right = List.filled_by(size * 2, at => line("{at}", "A", 5 + at % 2 * 10, 10))
  contest = pair(left, right, near).contests[0]
  expect contest.left.size == size * 2
  expect contest.rivals(:left, "0")?.size == size
}

test "the rivals of every record in a long chain can be listed" {
  contest = pair(spaced(0, 10), spaced(5, 10), near).contests[0]
  for at in 1..size - 1 { expect contest.rivals(:left, "{at}")?.size == 2 }
}

fn lump(most: Int, units: Int) -> List<Pass> {
  tolerances = [amount_within("cents", units), days_later("day", 0, 10)]
  [Pass { name: "lump", equal: ["customer"], tolerances, left: :combined_up_to(most) }]
}

test "many customers each pay a few of their ten invoices at once, three times" {
  // A customer's amounts are powers of 2, so each sum has just one combination.
  invoices = List.filled_by(size, at => line("{at}", "{at / 10}", 1 << (at % 10), 1))
  sums = [0b11, 0b11100, 0b111100000]
  payments = List.filled_by(size / 10 * 3, at => line("{at}", "{at / 3}", sums[at % 3], 5))
  outcome = pair(invoices, payments, lump(4, 0))
  expect outcome.matches.size == payments.size and outcome.leftovers.left.size == size / 10
}

test "every combination of the largest pool fits each of many partners" {
  invoices = List.filled_by(84, at => line("{at}", "A", at, 1))
  payments = List.filled_by(30_000, at => line("{at}", "A", at % 100, 5))
  [contest] = pair(invoices, payments, lump(3, 1000)).contests else panic("they're all joined")
  expect contest.left.size == 84 and contest.right.size == 30_000
  expect contest.candidates(:right, "0")?.size == 98_854
  expect contest.rivals(:right, "0")?.size == 29_999
  expect contest.candidates(:left, "0")?.size == 30_000
  expect contest.rivals(:left, "0")?.size == 95_367
}

test "many pools that are too large, or one that's huge, are passed over quickly" {
  pool_size = each(20, size)
  records = List.filled_by(size, at => line("{at}", "{at / pool_size}", at, 1))
  expect pair(records, records, lump(Int.max_value(), 0)).unsearched.size == size / pool_size
}

test "a few records are combined from among many that are under the floor" {
  invoices = List.filled_by(size, at => line("{at}", "A", [300, 600].get(at) else 1, 1))
  pass = Pass { ..lump(3, 0)[0], floor: Floor { field: "cents", units: 100 } }
  outcome = pair(invoices, [line("0", "A", 900, 5)], [pass])
  expect outcome.matches.size == 1 and outcome.leftovers.left.size == size - 2
}
