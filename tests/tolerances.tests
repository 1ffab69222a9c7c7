// How far apart amounts and dates may be, and the residuals that a match reports.

import pairing { Pass, Record, Residual, Tolerance, pair }
import pairing { amount_over, amount_within, days_later, days_within }
import time { Date }
import ./helpers { brief, residuals }
import ./records { cents, january, payments }

fn on(id: Str, day: Int) -> Record { Record(id).date("day", january(day)) }

fn singly(tolerance: Tolerance) -> List<Pass> { [Pass { name: "p", tolerances: [tolerance] }] }

// The residual of the match between all of the left records and all of the right ones, if it's
// made.
fn residual(left: [Record], right: [Record], tolerance: Tolerance) -> Int? {
  pass = Pass { name: "p", tolerances: [tolerance], left: :totaled, right: :totaled }
  outcome = pair(left, right, [pass])
  (try outcome.matches.first()).residual(tolerance.field)
}

test "a tolerance includes both of its ends, and the residual is right minus left" {
  difference = each(-3..=6)
  left = [cents("a", 100).date("day", january(10))]
  right = [cents("x", 100 + difference).date("day", january(10 + difference))]
  expect residual(left, right, each(amount_within("cents", 2), days_within("day", 2)))
    == if -2 <= difference <= 2 { difference } else { none }
  expect residual(left, right, each(amount_over("cents", 1, 5), days_later("day", 1, 5)))
    == if 1 <= difference <= 5 { difference } else { none }
}

test "a range can lie wholly below 0" {
  difference = each(-5..=1)
  left = [cents("a", 100).date("day", january(10))]
  right = [cents("x", 100 + difference).date("day", january(10 + difference))]
  expect residual(left, right, each(amount_over("cents", -4, -2), days_later("day", -4, -2)))
    == if -4 <= difference <= -2 { difference } else { none }
}

test "every tolerance has to be met, and each gets a residual" {
  pass = Pass { name: "p", tolerances: [days_within("day", 1), amount_within("cents", 5)] }
  right = [
    on("x", 9).amount("cents", 100),
    on("y", 3).amount("cents", 96),
    on("z", 2).amount("cents", 0),
  ]
  outcome = pair([on("a", 2).amount("cents", 100)], right, [pass])
  expect brief(outcome) == "p: a = y; leftovers:  / x,z"
  expect outcome.matches[0].residuals
    == [Residual { field: "day", difference: 1 }, Residual { field: "cents", difference: -4 }]
  expect outcome.matches[0].residual("grams") is none
}

test "two tolerances on one field both apply, and matches are listed by their ids as text" {
  left = [cents("9", 100), cents("10", 200), cents("11", 300)]
  pass = Pass { name: "p", tolerances: [amount_within("cents", 5), amount_over("cents", -9, 0)] }
  outcome = pair(left, payments([98, 200, 303]), [pass])
  expect brief(outcome) == "p: 10 = p2; p: 9 = p1; leftovers: 11 / p3"
  expect residuals(outcome) == [[0, 0], [-2, -2]]
}

test "the closer of two candidates isn't preferred" {
  right = [cents("x", 100), cents("y", 105)]
  expect brief(pair([cents("a", 100)], right, singly(amount_within("cents", 5)))) == "p: a ? x,y"
}

test "a record with one candidate is contested if that candidate has another" {
  left = [cents("a", 10), cents("b", 20), cents("c", 50), cents("d", 90)]
  right = [cents("x", 15), cents("y", 25), cents("z", 52)]
  expect brief(pair(left, right, singly(amount_within("cents", 5))))
    == "p: c = z; p: a,b ? x,y; leftovers: d /"
}

test "amounts are totaled, with returns, unless one is blank" {
  left = [cents("a", 60), cents("b", 40)]
  right = [cents("w", 70), cents("x", 40), cents("y", -11)]
  expect residual(left, right, amount_within("cents", 1)) == -1
  expect residual(left, right + [Record("z").blank("cents")], amount_within("cents", 1)) is none
}

test "a grouped record isn't a candidate by itself" {
  expect residual([cents("a", 5)], [cents("x", 5), cents("y", 5)], amount_within("cents", 0))
    is none
}

test "every date of a group has to be near enough, and the residual is the widest gap" {
  near = days_within("day", 3)
  expect residual([on("a", 10)], [on("x", 9), on("y", 13)], near) == 3
  expect residual([on("a", 10)], [on("x", 7), on("y", 11)], near) == -3
  expect residual([on("a", 10)], [on("x", 8), on("y", 12)], near) == 2
  expect residual([on("a", 10)], [on("x", 10), on("y", 14)], near) is none
  expect residual([on("a", 10), on("b", 6)], [on("x", 10)], near) is none
}

test "totals and differences are exact beyond the range of an Int" {
  most = Int.max_value()
  left = [cents("a", most), cents("b", most)]
  expect residual(left, [cents("x", most), cents("y", most - 1)], amount_within("cents", 1)) == -1

  // Each of these would be a match if the numbers wrapped around.
  expect residual(left, [cents("x", -2)], amount_within("cents", 0)) is none
  expect residual([cents("a", most)], [cents("x", Int.min_value())], amount_within("cents", most))
    is none
}

test "dates can be any distance apart" {
  left = [Record("a").date("day", try Date.of(1, 1, 1))]
  right = [Record("x").date("day", try Date.of(9999, 12, 31))]
  expect residual(left, right, days_within("day", Int.max_value())) == 3_652_058
}
