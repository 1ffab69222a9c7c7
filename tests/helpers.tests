// Writes outcomes in short forms that tests can compare.

import pairing { Outcome }

// Writes an outcome briefly, as in "exact: a = x+y; loose: b,c ? z; leftovers: d / w". A + joins
// the records of a group, = marks a match and ? a contest.
pub fn brief(outcome: Outcome) -> Text {
  var parts = outcome.matches.map(m => "{m.pass}: {m.left.join("+")} = {m.right.join("+")}")
  for contest in outcome.contests {
    parts.push("{contest.pass}: {listed(contest.left)} ? {listed(contest.right)}")
  }

  for pool in outcome.unsearched {
    parts.push("{pool.pass}: unsearched {pool.side} {pool.ids.join(",")}")
  }

  leftovers = outcome.leftovers
  if not leftovers.left.is_empty() or not leftovers.right.is_empty() {
    parts.push("leftovers: {leftovers.left.join(",")} / {leftovers.right.join(",")}".trim_end())
  }

  parts.join("; ")
}

// Writes contenders or combinations, as in "a,b+c".
pub fn listed(groups: List<List<Text>>?) -> Text {
  (groups else return "absent").map(ids => ids.join("+")).join(",")
}

// The differences in each match.
pub fn residuals(outcome: Outcome) -> List<List<Int>> {
  outcome.matches.map(found => found.residuals.map(residual => residual.difference))
}
