// A slow version of pairing, written from SPEC.md and NOTES.md. It compares everything with
// everything, and calls none of the package's functions.

import pairing { Grouping, Leftovers, Match, Pass, Record, Residual, Side, Tolerance, Value }
import time

pub data Expected {
  matches: List<Match> = [],
  contests: List<ExpectedContest> = [],
  leftovers: Leftovers = Leftovers { left: [], right: [] },
}

pub data ExpectedContest {
  pass: Text,
  left: List<List<Text>>,
  right: List<List<Text>>,
  // Whether left[i] and right[j] are candidates, at [i][j].
  links: List<List<Bool>>,
}

pub fn ExpectedContest.contenders(self, side: Side) -> [List<Text>] {
  if side == :left { @left } else { @right }
}

pub fn ExpectedContest.candidates(self, side: Side, at: Int) -> List<List<Text>> {
  chosen(if side == :left { @right } else { @left }, @links_from(side, at))
}

pub fn ExpectedContest.rivals(self, side: Side, at: Int) -> List<List<Text>> {
  ours = @links_from(side, at)
  are_rivals = List.filled_by(@contenders(side).size, other => {
    theirs = @links_from(side, other)
    other != at and any k in 0..ours.size { ours[k] and theirs[k] }
  })

  chosen(@contenders(side), are_rivals)
}

fn ExpectedContest.links_from(self, side: Side, at: Int) -> List<Bool> {
  if side == :left { @links[at] } else { @links.map(row => row[at]) }
}

fn chosen(contenders: [List<Text>], is_chosen: [Bool]) -> List<List<Text>> {
  var found = List<List<Text>>()
  for at, contender in contenders {
    if is_chosen[at] { found.push(contender) }
  }

  found
}

pub fn expected(all_left: [Record], all_right: [Record], passes: [Pass]) -> Expected {
  var left = all_left.sorted_by(record => record.id)
  var right = all_right.sorted_by(record => record.id)
  var outcome = Expected {}
  for pass in passes {
    left_groups = groups(left, pass, pass.left)
    right_groups = groups(right, pass, pass.right)
    for group in left_groups {
      if not left.has(group[0]) { continue }
      (ours, theirs) = linked_to(group, left_groups, right_groups, pass)
      if theirs.is_empty() { continue }
      if ours.size == 1 and theirs.size == 1 {
        outcome.matches.push(match_of(group, theirs[0], pass))
      } else {
        outcome.contests.push(ExpectedContest {
          pass: pass.name,
          left: ours.map(ids),
          right: theirs.map(ids),
          links: ours.map(a => theirs.map(b => are_candidates(a, b, pass))),
        })
      }

      left.retain(record => not ours.any(taken => taken.has(record)))
      right.retain(record => not theirs.any(taken => taken.has(record)))
    }
  }

  Expected { ..outcome, leftovers: Leftovers { left: ids(left), right: ids(right) } }
}

fn are_candidates(left: [Record], right: [Record], pass: Pass) -> Bool {
  agree(left[0], right[0], pass.equal)
    and pass.tolerances.all(
      tolerance => differences(left, right, tolerance)
        .all(by => tolerance.least <= by <= tolerance.most)
    )
}

fn ids(records: [Record]) -> List<Text> { records.map(record => record.id) }

fn agree(a: Record, b: Record, fields: [Text]) -> Bool {
  fields.all(field => a.fields[field] == b.fields[field])
}

fn groups(records: [Record], pass: Pass, grouping: Grouping) -> List<List<Record>> {
  var shared = copy pass.equal
  if grouping is :totaled_by(fields) { shared += fields }

  var found = List<List<Record>>()
  for record in records {
    if shared.any(field => is_blank(record, field)) { continue }
    if grouping is not :singly
        and found.find_where(group => agree(group[0], record, shared)) is some(at) {
      found[at].push(record)
    } else {
      found.push([record])
    }
  }

  for tolerance in pass.tolerances {
    found.retain(group => not group.any(record => is_blank(record, tolerance.field)))
  }

  found
}

fn is_blank(record: Record, field: Str) -> Bool { record.fields[field] is :blank | :text("") }

// The groups on each side that can be reached from a left one, going from candidate to candidate.
fn linked_to(
  start: [Record],
  left: [List<Record>],
  right: [List<Record>],
  pass: Pass,
) -> (List<List<Record>>, List<List<Record>>) {
  var ours: List<List<Record>> = [copy start]
  loop {
    theirs = right.filter(other => ours.any(group => are_candidates(group, other, pass)))
    more = left.filter(group => theirs.any(other => are_candidates(group, other, pass)))
    if more.size <= ours.size { return (ours, theirs) }
    ours = more
  }
}

fn differences(left: [Record], right: [Record], tolerance: Tolerance) -> List<i128> {
  ours = left.map(record => number(record.fields[tolerance.field]))
  theirs = right.map(record => number(record.fields[tolerance.field]))
  match tolerance.measure {
    :amount => [theirs.sum() - ours.sum()]
    :days => ours.flat_map(a => theirs.map(b => b - a))
  }
}

fn number(value: Value) -> i128 {
  match value {
    :amount(units) => units
    :date(date) => time.days_between(time.date(Moment.epoch()), date)
    :text(_) | :blank => panic("only amounts and dates have tolerances")
  }
}

fn match_of(left: [Record], right: [Record], pass: Pass) -> Match {
  residuals = pass.tolerances.map(tolerance => {
    widest = differences(left, right, tolerance).max_by(by => (by.abs(), by))
    Residual { field: tolerance.field, difference: Int(widest else panic("no group is empty")) }
  })

  Match { pass: pass.name, left: ids(left), right: ids(right), residuals }
}
