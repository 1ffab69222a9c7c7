// A slow version of pairing, written from SPEC.md and NOTES.md. It compares everything with
// everything, and calls none of the package's functions.

import pairing {
  Grouping, Leftovers, Match, Pass, Record, Residual, Side, Tolerance, Unsearched, Value,
}
import time

pub data Expected {
  matches: List<Match> = [],
  contests: List<ExpectedContest> = [],
  leftovers: Leftovers = Leftovers { left: [], right: [] },
  unsearched: List<Unsearched> = [],
}

pub data ExpectedContest {
  pass: Text,
  left: List<List<Text>>,
  right: List<List<Text>>,
  // Whether left[i] and right[j] are candidates, at [i][j].
  links: List<List<Bool>> = [],
  // A pass that combines has these in place of links.
  combined: Side? = none,
  fits: List<Fit> = [],
}

pub data Fit { combination: List<Text>, partner: List<Text> }

fn Fit.touches(self, other: Fit) -> Bool {
  @partner == other.partner or @combination.any(id => other.combination.has(id))
}

pub fn ExpectedContest.contenders(self, side: Side) -> [List<Text>] {
  if side == :left { @left } else { @right }
}

pub fn ExpectedContest.candidates(self, side: Side, at: Int) -> List<List<Text>> {
  if @combined is some(combined) {
    own = @contenders(side)[at]
    if side == combined {
      return tidy(@fits.filter(fit => fit.combination.has(own[0])).map(fit => fit.partner))
    }

    return tidy(@fits.filter(fit => fit.partner == own).map(fit => fit.combination))
  }

  chosen(if side == :left { @right } else { @left }, @links_from(side, at))
}

pub fn ExpectedContest.rivals(self, side: Side, at: Int) -> List<List<Text>> {
  if @combined is some(combined) {
    own = @contenders(side)[at]
    candidates = @candidates(side, at)
    if side == combined {
      without = @fits.filter(fit => candidates.has(fit.partner) and not fit.combination.has(own[0]))
      return tidy(without.map(fit => fit.combination))
    }

    shared = Set.of(candidates.flat_map(combination => combination))
    others = @fits.filter(fit => fit.partner != own and fit.combination.any(id => shared.has(id)))
    return tidy(others.map(fit => fit.partner))
  }

  ours = @links_from(side, at)
  are_rivals = List.filled_by(@contenders(side).size, other => {
    theirs = @links_from(side, other)
    other != at and any k in 0..ours.size { ours[k] and theirs[k] }
  })

  chosen(@contenders(side), are_rivals)
}

fn tidy(lists: [List<Text>]) -> List<List<Text>> { Set.of(lists).keys().sorted() }

fn ExpectedContest.links_from(self, side: Side, at: Int) -> List<Bool> {
  if side == :left { @links[at] } else { @links.map(row => row[at]) }
}

fn chosen(contenders: [List<Text>], is_chosen: [Bool]) -> List<List<Text>> {
  var found = List<List<Text>>()
  for at, contender in contenders {
    if is_chosen[at] { found.push(contender) }
  }

  found
}

pub fn expected(all_left: [Record], all_right: [Record], passes: [Pass]) -> Expected {
  var left = all_left.sorted_by(record => record.id)
  var right = all_right.sorted_by(record => record.id)
  var outcome = Expected {}
  for pass in passes {
    if pass.left is :combined_up_to(most) {
      combine(edit left, edit right, pass, :left, most, edit outcome)
      continue
    }

    if pass.right is :combined_up_to(most) {
      combine(edit right, edit left, pass, :right, most, edit outcome)
      continue
    }

    left_groups = groups(left, pass, pass.left)
    right_groups = groups(right, pass, pass.right)
    for group in left_groups {
      if not left.has(group[0]) { continue }
      (ours, theirs) = linked_to(group, left_groups, right_groups, pass)
      if theirs.is_empty() { continue }
      if ours.size == 1 and theirs.size == 1 {
        outcome.matches.push(match_of(group, theirs[0], pass))
      } else {
        outcome.contests.push(ExpectedContest {
          pass: pass.name,
          left: ours.map(ids),
          right: theirs.map(ids),
          links: ours.map(a => theirs.map(b => are_candidates(a, b, pass))),
        })
      }

      left.retain(record => not ours.any(taken => taken.has(record)))
      right.retain(record => not theirs.any(taken => taken.has(record)))
    }
  }

  Expected { ..outcome, leftovers: Leftovers { left: ids(left), right: ids(right) } }
}

// Runs a pass that combines `records`, which are the list on `side`.
fn combine(
  edit records: List<Record>,
  edit others: List<Record>,
  pass: Pass,
  side: Side,
  most: Int,
  edit outcome: Expected,
) {
  partners = groups(others, pass, if side == :left { pass.right } else { pass.left })
  known = records.filter(record => not pass.tolerances.any(near => is_blank(record, near.field)))
  pooled = known.filter(record => not is_under_floor(record, pass))
  var fits = List<Fit>(), reports = List<Match>()
  for pool in groups(pooled, pass, :totaled) {
    if count_of_combinations(pool.size, most) > 100_000 {
      outcome.unsearched.push(Unsearched { pass: pass.name, side, ids: ids(pool) })
      continue
    }

    for combination in combinations(pool, most) {
      for partner in partners {
        (left, right) = if side == :left { (combination, partner) } else { (partner, combination) }
        if not are_candidates(left, right, pass) { continue }
        fits.push(Fit { combination: ids(combination), partner: ids(partner) })
        reports.push(match_of(left, right, pass))
      }
    }
  }

  var matches = List<Match>(), contests = List<ExpectedContest>()
  for at, fit in fits {
    if contests.any(contest => contest.fits.has(fit)) { continue }
    chain = joined_to(fit, fits)
    if chain.size == 1 {
      matches.push(reports[at])
    } else {
      contests.push(contest_of(chain, pass, side))
    }
  }

  outcome.matches += matches.sorted_by(found => found.left[0])
  outcome.contests += contests.sorted_by(contest => contest.left[0][0])
  records.retain(record => not fits.any(fit => fit.combination.has(record.id)))
  others.retain(record => not fits.any(fit => fit.partner.has(record.id)))
}

// Adds up a row of Pascal's triangle.
fn count_of_combinations(size: Int, most: Int) -> i128 {
  var by_size = List.filled(size + 1, i128(0))
  by_size[0] = 1
  for _ in 0..size {
    for members in reverse 1..min(size, most) + 1 { by_size[members] += by_size[members - 1] }
  }

  by_size[1..].sum()
}

fn combinations(pool: [Record], most: Int) -> List<List<Record>> {
  var found = List<List<Record>>()
  if most == 0 { return found }
  for at, first in pool {
    found.push([first])
    for rest in combinations(pool[at + 1..], most - 1) { found.push([first] + rest) }
  }

  found
}

// The fits that chains of shared partners or shared records join to this one.
fn joined_to(start: Fit, fits: [Fit]) -> List<Fit> {
  var chain: List<Fit> = [start]
  loop {
    more = fits.filter(fit => chain.any(other => fit.touches(other)))
    if more.size == chain.size { return chain }
    chain = more
  }
}

fn contest_of(fits: [Fit], pass: Pass, side: Side) -> ExpectedContest {
  records = tidy(fits.flat_map(fit => fit.combination).map(id => [id]))
  partners = tidy(fits.map(fit => fit.partner))
  (left, right) = if side == :left { (records, partners) } else { (partners, records) }
  ExpectedContest { pass: pass.name, left, right, combined: side, fits }
}

fn are_candidates(left: [Record], right: [Record], pass: Pass) -> Bool {
  agree(left[0], right[0], pass.equal)
    and pass.tolerances.all(
      tolerance => differences(left, right, tolerance)
        .all(by => tolerance.least <= by <= tolerance.most)
    )
}

fn ids(records: [Record]) -> List<Text> { records.map(record => record.id) }

fn agree(a: Record, b: Record, fields: [Text]) -> Bool {
  fields.all(field => a.fields[field] == b.fields[field])
}

fn groups(records: [Record], pass: Pass, grouping: Grouping) -> List<List<Record>> {
  var shared = copy pass.equal
  if grouping is :totaled_by(fields) { shared += fields }

  var found = List<List<Record>>()
  for record in records {
    if shared.any(field => is_blank(record, field)) { continue }
    if grouping is not :singly
        and found.find_where(group => agree(group[0], record, shared)) is some(at) {
      found[at].push(record)
    } else {
      found.push([record])
    }
  }

  for tolerance in pass.tolerances {
    found.retain(group => not group.any(record => is_blank(record, tolerance.field)))
  }

  found.filter(group => not group.all(record => is_under_floor(record, pass)))
}

fn is_blank(record: Record, field: Str) -> Bool { record.fields[field] is :blank | :text("") }

fn is_under_floor(record: Record, pass: Pass) -> Bool {
  floor = pass.floor else return false
  not is_blank(record, floor.field) and number(record.fields[floor.field]).abs() < floor.units
}

// The groups on each side that can be reached from a left one, going from candidate to candidate.
fn linked_to(
  start: [Record],
  left: [List<Record>],
  right: [List<Record>],
  pass: Pass,
) -> (List<List<Record>>, List<List<Record>>) {
  var ours: List<List<Record>> = [copy start]
  loop {
    theirs = right.filter(other => ours.any(group => are_candidates(group, other, pass)))
    more = left.filter(group => theirs.any(other => are_candidates(group, other, pass)))
    if more.size <= ours.size { return (ours, theirs) }
    ours = more
  }
}

fn differences(left: [Record], right: [Record], tolerance: Tolerance) -> List<i128> {
  ours = left.map(record => number(record.fields[tolerance.field]))
  theirs = right.map(record => number(record.fields[tolerance.field]))
  match tolerance.measure {
    :amount => [theirs.sum() - ours.sum()]
    :days => ours.flat_map(a => theirs.map(b => b - a))
  }
}

fn number(value: Value) -> i128 {
  match value {
    :amount(units) => units
    :date(date) => time.days_between(time.date(Moment.epoch()), date)
    :text(_) | :blank => panic("only amounts and dates have tolerances")
  }
}

fn match_of(left: [Record], right: [Record], pass: Pass) -> Match {
  residuals = pass.tolerances.map(tolerance => {
    widest = differences(left, right, tolerance).max_by(by => (by.abs(), by))
    Residual { field: tolerance.field, difference: Int(widest else panic("no group is empty")) }
  })

  Match { pass: pass.name, left: ids(left), right: ids(right), residuals }
}
