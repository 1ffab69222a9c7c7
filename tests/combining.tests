// A pass can combine a few records of one list to fit a record or a group of the other.

import pairing { Floor, Pass, Record, amount_over, amount_within, days_later, days_within, pair }
import ./helpers { brief, listed, residuals }
import ./records { invoices, large_pool, line, payments }

const lump = Pass {
  name: "lump",
  equal: ["customer"],
  tolerances: [amount_within("cents", 0), days_later("day", 0, 10)],
  left: :combined_up_to(3),
}

const rest = Pass { name: "rest", equal: ["customer"], tolerances: [amount_within("cents", 5)] }

test "a lump payment is matched with the few records that add up to it" {
  left = [
    line("i1", "A", 100, 1),
    line("i2", "A", 250, 3),
    line("i3", "A", 70, 4),
    line("i4", "A", -20, 5),
    line("i5", "B", 330, 5),
  ]
  outcome = pair(left, [line("p1", "A", 330, 8)], [lump])
  expect brief(outcome) == "lump: i1+i2+i4 = p1; leftovers: i3,i5 /"
  expect residuals(outcome) == [[0, 7]]
}

test "being smaller wins nothing, and what's in no fit goes on to the next pass" {
  outcome = pair(invoices([100, 60, 40, 7]), payments([100, 9]), [lump, rest])
  expect brief(outcome) == "rest: i4 = p2; lump: i1,i2,i3 ? p1"
  expect residuals(outcome) == [[2]]

  contest = outcome.contests[0]
  expect listed(contest.candidates(:right, "p1")) == "i1,i2+i3"
  expect listed(contest.rivals(:right, "p1")) == ""
  expect listed(contest.rivals(:left, "i1")) == "i2+i3"
  expect listed(contest.candidates(:left, "i2")) == "p1"
  expect listed(contest.rivals(:left, "i2")) == "i1"
  expect contest.candidates(:left, "i4") is none and contest.rivals(:right, "p2") is none
}

test "fits that share a record are contested, and the others in their pool are matched" {
  outcome = pair(invoices([10, 20, 45, 200, 400]), payments([30, 65, 600]), [lump])
  expect brief(outcome) == "lump: i4+i5 = p3; lump: i1,i2,i3 ? p1,p2"
  expect residuals(outcome) == [[0, 1]]

  contest = outcome.contests[0]
  expect listed(contest.candidates(:right, "p1")) == "i1+i2"
  expect listed(contest.rivals(:right, "p1")) == "p2"
  expect listed(contest.candidates(:left, "i2")) == "p1,p2"
  expect listed(contest.rivals(:left, "i2")) == ""
}

test "answers are sorted id by id, with a combination before any that extends it" {
  contest = pair(invoices([5, 0, 0, 5]), payments([5, 5]), [lump]).contests[0]
  expect listed(contest.candidates(:right, "p2"))
    == "i1,i1+i2,i1+i2+i3,i1+i3,i2+i3+i4,i2+i4,i3+i4,i4"
  expect listed(contest.rivals(:left, "i2")) == "i1,i1+i3,i3+i4,i4"
}

test "every date has to be near enough, and a blank sits out alone" {
  left = [
    line("i1", "A", 60, 5),
    line("i2", "A", 40, 12),
    line("i3", "A", 40, 4),
    line("i4", "A", 40).blank("day"),
    line("i5", "A", 40, 16),
  ]
  outcome = pair(left, [line("p1", "A", 100, 15)], [lump])
  expect brief(outcome) == "lump: i1+i2 = p1; leftovers: i3,i4,i5 /"
  expect residuals(outcome) == [[0, 10]]
}

test "a combination has a residual for each tolerance" {
  left = [
    line("i1", "A", 60, 7).amount("grams", 5),
    line("i2", "A", 40, 13).amount("grams", 7),
    line("i3", "A", 40, 10).amount("grams", 9),
  ]
  tolerances = [amount_within("cents", 1), amount_within("grams", 0), days_within("day", 3)]
  pass = Pass { ..lump, tolerances, left: :combined_up_to(2) }
  outcome = pair(left, [line("p1", "A", 99, 10).amount("grams", 12)], [pass])
  expect brief(outcome) == "lump: i1+i2 = p1; leftovers: i3 /"
  expect residuals(outcome) == [[-1, 0, 3]]
}

test "the right list can be combined, to fit a totaled group" {
  pass = Pass {
    name: "parts",
    equal: ["customer"],
    tolerances: [amount_over("cents", -2, 0)],
    left: :totaled,
    right: :combined_up_to(2),
  }

  left = invoices([70, 30]) + [line("i3", "B", 90)]
  right = [line("p1", "A", 55, 2), line("p2", "A", 43, 3), line("p3", "A", 20, 3)]
    + ["p4", "p5", "p6"].map(id => line(id, "B", 30, 2))
  outcome = pair(left, right, [pass])
  expect brief(outcome) == "parts: i1+i2 = p1+p2; leftovers: i3 / p3,p4,p5,p6"
  expect residuals(outcome) == [[-2]]
}

test "a zero, or two amounts that cancel out, make a second way" {
  expect brief(pair(invoices([100, 0]), payments([100]), [lump])) == "lump: i1,i2 ? p1"
  expect brief(pair(invoices([100, 5, -5]), payments([100]), [lump])) == "lump: i1,i2,i3 ? p1"
}

test "a floor doesn't keep out a credit note that cancels an invoice, but a small N does" {
  (left, right) = (invoices([600, 300, 5000, -5000]), payments([900]))
  floored = Pass { ..lump, floor: Floor { field: "cents", units: 100 } }
  outcome = pair(left, right, [Pass { ..floored, left: :combined_up_to(4) }])
  expect brief(outcome) == "lump: i1,i2,i3,i4 ? p1"

  contest = outcome.contests[0]
  expect listed(contest.candidates(:right, "p1")) == "i1+i2,i1+i2+i3+i4"
  expect listed(contest.rivals(:left, "i1")) == ""
  expect listed(contest.rivals(:left, "i3")) == "i1+i2"
  expect brief(pair(left, right, [floored])) == "lump: i1+i2 = p1; leftovers: i3,i4 /"
}

test "one combination that fits two partners is contested" {
  expect brief(pair(invoices([60, 40]), payments([100, 100]), [lump])) == "lump: i1,i2 ? p1,p2"
}

test "a total can be too large for an Int on its way" {
  (most, least) = (Int.max_value(), Int.min_value())
  expect brief(pair(invoices([most, most, least]), payments([most - 1]), [lump]))
    == "lump: i1+i2+i3 = p1"
}

fn ids(records: [Record]) -> Text { records.map(record => record.id).join(",") }

test "a pool that's just under the limit is searched" {
  left = large_pool(84)
  outcome = pair(left, payments([900]), [lump])
  expect brief(outcome) == "lump: i01+i02 = p1; leftovers: {ids(left[2..])} /"
  expect residuals(outcome) == [[0, 1]]
}

test "a pool that's over the limit is reported, and goes on to the next pass" {
  pool = large_pool(85)
  left = pool + [line("j1", "B", 5), line("j2", "B", 6)]
  right = [line("p1", "A", 900, 2), line("p2", "B", 11, 2), line("p3", "A", 301, 2)]
  outcome = pair(left, right, [lump, rest])
  expect brief(outcome)
    == "lump: j1+j2 = p2; rest: i01 = p3; lump: unsearched left {ids(pool)}; leftovers: {ids(pool[1..])} / p1"
  expect residuals(outcome) == [[0, 1], [1]]
}

test "a looser pass can match a payment whose pool wasn't searched" {
  var left = large_pool(85)
  left[2] = line("i03", "A", 905)
  skipped = pair(left, payments([900]), [lump, rest])
  expect brief(skipped)
    == "rest: i03 = p1; lump: unsearched left {ids(left)}; leftovers: i01,i02,{ids(left[3..])} /"
  expect residuals(skipped) == [[-5]]

  searched = pair(left[..84], payments([900]), [lump, rest])
  expect brief(searched) == "lump: i01+i02 = p1; leftovers: {ids(left[2..84])} /"
  expect residuals(searched) == [[0, 1]]
}

test "the largest pool that's searched depends on N" {
  (most, largest) = each((2, 446), (3, 84), (4, 39), (5, 26), (Int.max_value(), 16))
  passes = [Pass { ..lump, left: :combined_up_to(most) }]
  searched = pair(large_pool(largest), payments([900]), passes)
  expect searched.matches.size == 1 and searched.unsearched.is_empty()
  skipped = pair(large_pool(largest + 1), payments([900]), passes)
  expect skipped.matches.is_empty() and skipped.unsearched.size == 1
}

test "a record that's blank, or was matched earlier, doesn't count toward the limit" {
  left = large_pool(84) + [line("x", "A", 500).blank("day"), line("y", "A", 700)]
  outcome = pair(left, payments([900, 700]), [rest, lump])
  expect outcome.matches.map(found => found.left) == [["y"], ["i01", "i02"]]
  expect outcome.unsearched.is_empty()
}

test "pools are reported by pass and then by first id, even with no partner in sight" {
  (a, b, c) = (large_pool(40, "a", "Z"), large_pool(85, "b", "Y"), large_pool(85, "c", "X"))
  first = Pass { ..lump, name: "threes", left: :singly, right: :combined_up_to(3) }
  second = Pass { ..first, name: "fours", right: :combined_up_to(4) }
  expect pair([], c + b + a, [first, second]).unsearched
      .map(pool => "{pool.pass} {pool.side} {pool.ids[0]} {pool.ids.size}")
    == [
      "threes right b01 85",
      "threes right c01 85",
      "fours right a01 40",
      "fours right b01 85",
      "fours right c01 85",
    ]
}
