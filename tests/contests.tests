// A contest says who is whose candidate or rival.

import pairing { Contest, Pass, Side, amount_within, pair }
import ./helpers { brief, listed, residuals }
import ./records { cents, invoices, line, payments }

test "in a chain, only neighbors are candidates or rivals" {
  left = [cents("a", 10), cents("b", 20), cents("c", 30)]
  right = [cents("x", 15), cents("y", 25)]
  outcome = pair(left, right, [Pass { name: "p", tolerances: [amount_within("cents", 5)] }])
  expect brief(outcome) == "p: a,b,c ? x,y"

  contest = outcome.contests[0]
  expect listed(contest.candidates(:left, "a")) == "x"
  expect listed(contest.candidates(:left, "b")) == "x,y"
  expect listed(contest.candidates(:right, "y")) == "b,c"
  expect listed(contest.rivals(:left, "a")) == "b"
  expect listed(contest.rivals(:left, "b")) == "a,c"
  expect listed(contest.rivals(:right, "y")) == "x"
  expect listed(contest.candidates(:right, "a")) == "absent"
  expect listed(contest.rivals(:left, "x")) == "absent"
}

test "any record of a group stands for it" {
  pass = Pass { name: "p", tolerances: [amount_within("cents", 0)], right: :totaled_by(["van"]) }
  right = [
    cents("x", 4).text("van", "1"),
    cents("y", 6).text("van", "1"),
    cents("z", 10).text("van", "2"),
  ]
  contest = pair([cents("a", 10)], right, [pass]).contests[0]
  expect listed(contest.candidates(:left, "a")) == "x+y,z"
  expect listed(contest.candidates(:right, "y")) == "a"
  expect listed(contest.rivals(:right, "y")) == "z"
  expect listed(contest.rivals(:right, "z")) == "x+y"
  expect listed(contest.rivals(:left, "a")) == ""
}

test "a contested record is no rival in a later pass" {
  (left, right) = (invoices([900, 900, 905]), payments([900, 901]))
  exact = Pass { name: "exact", equal: ["customer"], tolerances: [amount_within("cents", 0)] }
  near = Pass { ..exact, name: "near", tolerances: [amount_within("cents", 10)] }
  outcome = pair(left, right, [exact, near])
  expect brief(outcome) == "near: i3 = p2; exact: i1,i2 ? p1"
  expect residuals(outcome) == [[-4]]
  expect brief(pair(left, right, [near])) == "near: i1,i2,i3 ? p1,p2"
}

// Writes each standing as "contender: candidates / rivals".
fn standings(contest: Contest, side: Side) -> List<Text> {
  contest.standings(side)
    .map(each => "{each.ids.join("+")}: {listed(each.candidates)} / {listed(each.rivals)}")
}

test "standings list a side's records or groups in order" {
  right = [
    line("p1", "A", 60).text("van", "X"),
    line("p2", "A", 50).text("van", "X"),
    line("p3", "A", 95).text("van", "Y"),
  ]
  tolerances = [amount_within("cents", 10)]
  pass = Pass { name: "p", equal: ["customer"], tolerances, right: :totaled_by(["van"]) }
  outcome = pair(invoices([100, 120]), right, [pass])
  expect brief(outcome) == "p: i1,i2 ? p1+p2,p3"

  contest = outcome.contests[0]
  expect standings(contest, :left) == ["i1: p1+p2,p3 / i2", "i2: p1+p2 / i1"]
  expect standings(contest, :right) == ["p1+p2: i1,i2 / p3", "p3: i1 / p1+p2"]
}

test "standings list combined records, and the groups that are their partners" {
  left = [
    line("i1", "A", 40).text("van", "X"),
    line("i2", "A", 60).text("van", "X"),
    line("i3", "A", 130).text("van", "Y"),
  ]
  pass = Pass {
    name: "p",
    equal: ["customer"],
    tolerances: [amount_within("cents", 0)],
    left: :totaled_by(["van"]),
    right: :combined_up_to(2),
  }

  outcome = pair(left, payments([30, 70, 100]), [pass])
  expect brief(outcome) == "p: i1+i2,i3 ? p1,p2,p3"

  contest = outcome.contests[0]
  expect standings(contest, :left) == ["i1+i2: p1+p2,p3 / i3", "i3: p1+p3 / i1+i2"]
  expect standings(contest, :right)
    == ["p1: i1+i2,i3 / p3", "p2: i1+i2 / p3", "p3: i1+i2,i3 / p1+p2"]
}
