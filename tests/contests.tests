// A contest says who is whose candidate or rival.

import pairing { Pass, amount_within, pair }
import ./helpers { brief, listed }
import ./records { cents }

test "in a chain, only neighbors are candidates or rivals" {
  left = [cents("a", 10), cents("b", 20), cents("c", 30)]
  right = [cents("x", 15), cents("y", 25)]
  outcome = pair(left, right, [Pass { name: "p", tolerances: [amount_within("cents", 5)] }])
  expect brief(outcome) == "p: a,b,c ? x,y"

  contest = outcome.contests[0]
  expect listed(contest.candidates(:left, "a")) == "x"
  expect listed(contest.candidates(:left, "b")) == "x,y"
  expect listed(contest.candidates(:right, "y")) == "b,c"
  expect listed(contest.rivals(:left, "a")) == "b"
  expect listed(contest.rivals(:left, "b")) == "a,c"
  expect listed(contest.rivals(:right, "y")) == "x"
  expect listed(contest.candidates(:right, "a")) == "absent"
  expect listed(contest.rivals(:left, "x")) == "absent"
}

test "any record of a group stands for it" {
  pass = Pass { name: "p", tolerances: [amount_within("cents", 0)], right: :totaled_by(["van"]) }
  right = [
    cents("x", 4).text("van", "1"),
    cents("y", 6).text("van", "1"),
    cents("z", 10).text("van", "2"),
  ]
  contest = pair([cents("a", 10)], right, [pass]).contests[0]
  expect listed(contest.candidates(:left, "a")) == "x+y,z"
  expect listed(contest.candidates(:right, "y")) == "a"
  expect listed(contest.rivals(:right, "y")) == "z"
  expect listed(contest.rivals(:right, "z")) == "x+y"
  expect listed(contest.rivals(:left, "a")) == ""
}
