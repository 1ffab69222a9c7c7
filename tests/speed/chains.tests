// Asking about one record of a contest mustn't take a look through all the others.

import pairing { Pass, Record, Side, Tolerance, amount_over, amount_within, days_within, pair }
import time { Date }

const length = 60_000

// What keeps each contender from being a candidate for any but its neighbors.
type Spacing = amounts | dates | two_open_ranges

fn tolerances(spacing: Spacing) -> List<Tolerance> {
  match spacing {
    :amounts => [amount_within("cents", 5), days_within("day", Int.max_value())]
    :dates => [amount_within("cents", Int.max_value()), days_within("day", 6)]
    :two_open_ranges => [
      amount_over("cents", -5, Int.max_value()),
      amount_over("cents", Int.min_value(), 5),
    ]
  }
}

fn ids(link: Int, group_size: Size) -> List<Text> {
  List.filled_by(group_size, member => "{member}-{link.zero_pad(6)}")
}

// Each group's total and first day are 10 more than those of the group before it.
fn chain(first: Int, group_size: Size) -> List<Record> {
  var records = List<Record>()
  for link in 0..length {
    for member, id in ids(link, group_size) {
      number = first + link * 10
      records.push(
        Record(id)
          .text("link", "{link}")
          .amount("cents", if member == 0 { number } else { 0 })
          .date("day", Date.from_day_number(number + member))
      )
    }
  }

  records
}

fn expect_only_neighbors(spacing: Spacing, group_size: Size) {
  singly = Pass { name: "p", tolerances: tolerances(spacing) }
  grouped = Pass { ..singly, left: :totaled_by(["link"]), right: :totaled_by(["link"]) }
  pass = if group_size == 1 { singly } else { grouped }
  contest = pair(chain(0, group_size), chain(5, group_size), [pass]).contests[0]
  for side in Side.all {
    for link in 1..length - 1 {
      id = ids(link, group_size)[link % group_size]
      below = if side == :left { link - 1 } else { link }
      expect contest.candidates(side, id) == [ids(below, group_size), ids(below + 1, group_size)]
      expect contest.rivals(side, id) == [ids(link - 1, group_size), ids(link + 1, group_size)]
    }
  }
}

test "each record of a long chain has just its neighbors as candidates and rivals" {
  expect_only_neighbors(each(Spacing.all), 1)
}

test "each group of a long chain has just its neighbors as candidates and rivals" {
  expect_only_neighbors(each(Spacing.all), 2)
}
