// Counts the steps of a pass's search, on lists of many shapes, with tolerances added that rule out
// few of its pairs or none.

import random { Rng }

const size = 4_096
const most = Int.max_value()

// One tolerance, with each record's amount in the two lists.
data Column { least: Int, most: Int, left: List<Int>, right: List<Int> }

fn drawn(draw: fn(Int) -> Int) -> List<Int> { List.filled_by(size, draw) }

fn within(units: Int, left: [Int], right: [Int]) -> Column {
  Column { least: -units, most: units, left: copy left, right: copy right }
}

fn at_least(left: [Int], right: [Int]) -> Column {
  Column { ..within(most, left, right), least: 0 }
}

// The tolerances that decide who is whose candidate.
fn main_columns(edit rng: Rng) -> List<Column> {
  cents = drawn(_ => rng.below(100_000))
  days = drawn(_ => rng.below(365))
  seconds = drawn(at => at * 60 + rng.below(60))
  (starts, ends) = (drawn(at => at * 60), drawn(at => at * 60 + 59))
  match rng.below(5) {
    // Most records have one candidate, or a good share of the other list, or all of it.
    0 => [within(5, cents, cents), within(1, days, days)]
    1 => [within(20_000, cents, cents), within(80, days, days)]
    2 => []

    // They make one chain.
    3 => [within(30, starts, starts.map(start => start + 30))]

    // Each reading is in one slot.
    else => [at_least(starts, seconds), at_least(seconds, ends)]
  }
}

// A tolerance that rules out few pairs, or none.
fn extra_column(edit rng: Rng) -> Column {
  (left, right) = (drawn(_ => rng.below(100_000)), drawn(_ => rng.below(100_000)))
  match rng.below(7) {
    0 => within(most, left, right)
    1 => within(90_000, left, right)
    2 => at_least(left, right.map(units => units + 100_000))
    3 => within(0, rarely(left, edit rng), rarely(right, edit rng))
    4 => {
      both = rarely(left.map(units => units - 50_000), edit rng)
      within(0, both, both)
    }
    5 => within(100_000, with_outliers(left, edit rng), with_outliers(right, edit rng))
    else => within(0, drawn(_ => 7), drawn(_ => 7))
  }
}

fn rarely(amounts: [Int], edit rng: Rng) -> List<Int> {
  amounts.map(units => if rng.below(100) == 0 { units } else { 0 })
}

fn with_outliers(amounts: [Int], edit rng: Rng) -> List<Int> {
  amounts.map(units => if rng.below(100) == 0 { units * 1_000_000 } else { units })
}

fn groups_from(columns: [Column], side: Side, order: [Int]) -> List<Group> {
  order.map(at => Group {
    records: [],
    key: [],
    spans: columns.map(
      column => Span.point(if side == :left { column.left[at] } else { column.right[at] })
    ),
  })
}

// The forks and entries that a search looks at.
fn looks(tree: Tree, window: [Span]) -> Int {
  match tree {
    :leaf(entries) => entries.size
    :fork(overlap, lower, upper) if is_inside(overlap, window) =>
      1 + looks(lower, window) + looks(upper, window)
    :fork(_, _, _) => 1
  }
}

// Looks up the candidates of each group on this side, as a pass does.
fn looks_per_group(columns: [Column], side: Side, order: [Int]) -> Int {
  tolerances = columns.map(column => amount_over("cents", column.least, column.most))
  (own, others) = (groups_from(columns, side, order), groups_from(columns, side.other(), order))
  search = Search.by_spans(side.other(), others, own, tolerances)
  :trees(built) = search.finder else panic("it searches by spans")
  var trees = copy built, total = 0
  for group in own {
    window = window_of(tolerances, side, group.spans)
    total += looks(trees[group.key], window)
    _ = take_candidates(edit trees, group.key, window)
  }

  total / size
}

test "a tolerance that rules out little adds little to a search, in any order" (seed: u64) {
  var rng = random.new(seed), order = drawn(at => at)
  if rng.below(4) > 0 { rng.shuffle(edit order) }

  var columns =
    main_columns(edit rng) + List.filled_by(1 + rng.below(6), _ => extra_column(edit rng))
  rng.shuffle(edit columns)
  side = Side.all[rng.below(2)]
  expect looks_per_group(columns, side, order) <= 100
}
