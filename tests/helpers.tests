import pairing { Outcome }
import time { Date }

pub fn january(day: Int) -> Date { Date.of(2027, 1, day) else panic("January has that day") }

// Writes an outcome briefly, as in "exact: a = x+y; loose: b,c ? z; leftovers: d / w". A + joins
// the records of a group, = marks a match and ? a contest.
pub fn brief(outcome: Outcome) -> Text {
  var parts = outcome.matches.map(m => "{m.pass}: {m.left.join("+")} = {m.right.join("+")}")
  for contest in outcome.contests {
    parts.push("{contest.pass}: {contenders(contest.left)} ? {contenders(contest.right)}")
  }

  for pool in outcome.unsearched {
    parts.push("{pool.pass}: unsearched {pool.side} {pool.ids.join(",")}")
  }

  leftovers = outcome.leftovers
  if not leftovers.left.is_empty() or not leftovers.right.is_empty() {
    parts.push("leftovers: {leftovers.left.join(",")} / {leftovers.right.join(",")}".trim_end())
  }

  parts.join("; ")
}

fn contenders(groups: [List<Text>]) -> Text { groups.map(ids => ids.join("+")).join(",") }
