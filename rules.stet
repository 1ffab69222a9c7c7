// The rules of pairing, in terms of the records' own fields. Nothing here calls the code that it's
// used to check. Only `Contest.links` knows about spans, and `Contest.reports` ties it to the
// fields. The rules for a pass that combines are in combined_rules.stet.

part of pairing

// The records that are still to be paired, in order of id.
pub spec data Remaining { left: [read Record], right: [read Record] }

pub spec fn Remaining.at_start(left: [Record], right: [Record]) -> Remaining {
  Remaining { left: by_id(left), right: by_id(right) }
}

// An insertion sort. It borrows the last record too, or `stet test --coverage` couldn't run it.
pub spec fn by_id(records: [Record]) -> [read Record] {
  claim ids_rise(result)
  claim every record in result {
    any own in records { identical(own, record) }
  }

  claim if has_unique_ids(records) {
    every record in records { is_among(record, result) }
  }

  last = records.last() else return []
  others = by_id(records[..records.size - 1])
  others.filter(other => other.id < last.id)
    + borrowed(records[records.size - 1..])
    + others.filter(other => other.id > last.id)
}

// Each pass gets the records that the passes before it left.
pub spec fn Remaining.rounds(self, passes: [Pass]) -> [Round] {
  claim result.size == passes.size
  claim every at, pass in passes { identical(result[at], @after_all(passes[..at]).round(pass)) }

  last = passes.last() else return []
  earlier = passes[..passes.size - 1]
  @rounds(earlier) + [@after_all(earlier).round(last)]
}

pub spec fn Remaining.after_all(self, passes: [Pass]) -> Remaining {
  last = passes.last() else return self
  @after_all(passes[..passes.size - 1]).after(last)
}

// A record outlasts a pass if it sits the pass out, or if its group has no candidate.
pub spec fn Remaining.after(self, pass: Pass) -> Remaining {
  opaque

  round = @round(pass)
  Remaining { left: outlasting(@left, round, :left), right: outlasting(@right, round, :right) }
}

pub spec fn outlasting(records: [read Record], round: Round, side: Side) -> [read Record] {
  records.filter(
    record => not takes_part(record, records, round.pass, side)
      or round.leaves_unpaired(side, record)
  )
}

pub spec fn Remaining.round(self, pass: Pass) -> Round {
  Round { pass, left: groups_in(@left, pass, :left), right: groups_in(@right, pass, :right) }
}

// The groups that a pass compares from one list's records, in the order of their first records.
pub spec fn groups_in(records: [read Record], pass: Pass, side: Side) -> [[read Record]] {
  groupable = records.filter(record => is_groupable(record, pass, side))
  eligible_groups(gathered(groupable, pass, side), pass)
}

// This is a `filter`, which can't be given lists that have no size limit.
pub spec fn eligible_groups(groups: [[read Record]], pass: Pass) -> [[read Record]] {
  claim every kept in result {
    is_eligible(kept, pass) and any group in groups { identical(group, kept) }
  }

  claim every group in groups {
    if is_eligible(group, pass) {
      any kept in result { identical(kept, group) }
    }
  }

  if groups.size == 0 { return [] }
  last = groups[groups.size - 1]
  before = eligible_groups(groups[..groups.size - 1], pass)
  if is_eligible(last, pass) { before + [last] } else { before }
}

// A record that's blank in a grouping field belongs to no group.
pub spec fn is_groupable(record: Record, pass: Pass, side: Side) -> Bool {
  opaque

  every field in shared_fields(pass, side) { is_known(record, field) }
}

// Whether none of the group is blank in a field that has a tolerance, and not all of it is under
// the floor.
pub spec fn is_eligible(group: [read Record], pass: Pass) -> Bool {
  opaque

  (every record in group { is_measurable(record, pass) })
    and any record in group { not is_under_floor(record, pass) }
}

pub spec fn is_measurable(record: Record, pass: Pass) -> Bool {
  opaque

  every tolerance in pass.tolerances { is_known(record, tolerance.field) }
}

// Whether the record's own amount is nearer to zero than the floor is. A blank is never under it.
pub spec fn is_under_floor(record: Record, pass: Pass) -> Bool {
  opaque

  pass.floor is some(floor)
    and record.fields.get(floor.field) is some(:amount(units))
    and units.abs() < floor.units
}

// Whether one of these remaining records is in a group that the pass compares. In a list that's
// totaled, that depends on all the records that agree with it: a blank in any of them keeps it out,
// and any that isn't under the floor brings it in.
pub spec fn takes_part(record: Record, records: [read Record], pass: Pass, side: Side) -> Bool {
  opaque

  if not is_groupable(record, pass, side) or not is_measurable(record, pass) { return false }
  if not is_totaled(pass, side) { return not is_under_floor(record, pass) }
  fields = shared_fields(pass, side)
  (every other in records {
    if agree(other, record, fields) { is_measurable(other, pass) }
  })
    and any other in records {
      agree(other, record, fields) and not is_under_floor(other, pass)
    }
}

pub spec fn agree(a: Record, b: Record, fields: [Text]) -> Bool {
  opaque

  every field in fields { a.fields.get(field) == b.fields.get(field) }
}

pub spec fn is_known(record: Record, field: Str) -> Bool {
  record.fields.get(field) is some(value) and value is not :blank | :text("")
}

// Each record alone, or else all of those that have the same values in the shared fields.
pub spec fn gathered(records: [read Record], pass: Pass, side: Side) -> [[read Record]] {
  opaque

  if not is_totaled(pass, side) { return records.map(record => [record]) }
  fields = shared_fields(pass, side)
  distinct_values(records, fields)
    .map(values => records.filter(record => values_in(record, fields) == values))
}

pub spec fn distinct_values(records: [read Record], fields: [Text]) -> [[Value]] {
  claim every record in records { result.has(values_in(record, fields)) }

  last = records.last() else return []
  before = distinct_values(records[..records.size - 1], fields)
  if before.has(values_in(last, fields)) { before } else { before + [values_in(last, fields)] }
}

pub spec fn values_in(record: Record, fields: [Text]) -> [Value] {
  fields.map(field => record.fields.get(field) else :blank)
}

pub spec fn named_fields(pass: Pass, side: Side) -> [Text] {
  shared_fields(pass, side) + pass.tolerances.map(tolerance => tolerance.field)
}

pub spec fn shared_fields(pass: Pass, side: Side) -> [Text] {
  if grouping_of(pass, side) is :totaled_by(fields) { pass.equal + fields } else { pass.equal }
}

pub spec fn grouping_of(pass: Pass, side: Side) -> Grouping {
  if side == :left { pass.left } else { pass.right }
}

pub spec fn is_totaled(pass: Pass, side: Side) -> Bool {
  grouping_of(pass, side) is :totaled | :totaled_by(_)
}

pub spec fn are_candidates(left: [read Record], right: [read Record], pass: Pass) -> Bool {
  opaque

  (every field in pass.equal {
    every ours in left {
      every theirs in right { ours.fields.get(field) == theirs.fields.get(field) }
    }
  }) and every tolerance in pass.tolerances { keeps_to(left, right, tolerance) }
}

pub spec fn keeps_to(left: [read Record], right: [read Record], tolerance: Tolerance) -> Bool {
  field = tolerance.field
  match tolerance.measure {
    :amount => tolerance.least <= total(right, field) - total(left, field) <= tolerance.most
    :days => every ours in left {
      every theirs in right {
        tolerance.least <= number_in(theirs, field) - number_in(ours, field) <= tolerance.most
      }
    }
  }
}

// The difference of the totals, or the widest gap between dates, which is positive in a tie.
pub spec fn is_residual(
  residual: Residual,
  left: [read Record],
  right: [read Record],
  tolerance: Tolerance,
) -> Bool {
  field = tolerance.field
  residual.field == field and match tolerance.measure {
    :amount => residual.difference == total(right, field) - total(left, field)
    :days => (any ours in left {
      any theirs in right {
        number_in(theirs, field) - number_in(ours, field) == residual.difference
      }
    })
      and every ours in left {
        every theirs in right {
          gap = number_in(theirs, field) - number_in(ours, field)
          gap.abs() <= residual.difference.abs() and (gap <= 0 or gap != -residual.difference)
        }
      }
  }
}

pub spec fn total(records: [read Record], field: Str) -> Int {
  records.sum(record => number_in(record, field))
}

pub spec fn number_in(record: Record, field: Str) -> Int {
  match record.fields.get(field) {
    some(:amount(units)) => units
    some(:date(date)) => date.day_number()
    else => 0
  }
}

pub spec fn Match.reports(self, left: [read Record], right: [read Record], pass: Pass) -> Bool {
  opaque

  @pass == pass.name
    and @left == left.map(record => record.id)
    and @right == right.map(record => record.id)
    and @residuals.size == pass.tolerances.size
    and every at, residual in @residuals { is_residual(residual, left, right, pass.tolerances[at]) }
}

// The groups that one pass compares. Below, i is a left group's position, and j a right one's.
// Each record of a combined list is a group of its own.
pub spec data Round { pass: Pass, left: [[read Record]], right: [[read Record]] }

// Some of a round's groups, by their positions.
pub spec data Part { left: [Int], right: [Int] }

pub spec fn Round.groups(self, side: Side) -> [[read Record]] {
  if side == :left { @left } else { @right }
}

pub spec fn Part.on(self, side: Side) -> [Int] {
  if side == :left { @left } else { @right }
}

pub spec fn Round.links(self, i: Int, j: Int) -> Bool {
  0 <= i < @left.size
    and 0 <= j < @right.size
    and if @combines() { @share_a_fit(i, j) } else { are_candidates(@left[i], @right[j], @pass) }
}

pub spec fn Round.are_sole_candidates(self, i: Int, j: Int) -> Bool {
  @links(i, j)
    and (every other in 0..@left.size { other == i or not @links(other, j) })
    and every other in 0..@right.size { other == j or not @links(i, other) }
}

pub spec fn Round.allows_match(self, found: Match) -> Bool {
  opaque

  if @combines() {
    return any fit: Part { @is_only_way(fit) and found.reports_fit(self, fit) }
  }

  any i, ours in @left {
    any j, theirs in @right {
      @are_sole_candidates(i, j) and found.reports(ours, theirs, @pass)
    }
  }
}

pub spec fn Round.has_all_matches(self, matches: [Match]) -> Bool {
  opaque

  if @combines() {
    return every fit: Part {
      if @is_only_way(fit) {
        any found in matches { found.reports_fit(self, fit) }
      }
    }
  }

  every i, ours in @left {
    every j, theirs in @right {
      if @are_sole_candidates(i, j) {
        any found in matches { found.reports(ours, theirs, @pass) }
      }
    }
  }
}

// Whether the record is in a group that has no candidate.
pub spec fn Round.leaves_unpaired(self, side: Side, record: Record) -> Bool {
  opaque

  match side {
    :left => any i, group in @left {
      is_among(record, group) and every j in 0..@right.size { not @links(i, j) }
    }
    :right => any j, group in @right {
      is_among(record, group) and every i in 0..@left.size { not @links(i, j) }
    }
  }
}

// Whether the part has every candidate of each of its groups.
pub spec fn Round.is_closed(self, part: Part) -> Bool {
  every i in 0..@left.size {
    every j in 0..@right.size {
      if @links(i, j) { part.left.has(i) == part.right.has(j) }
    }
  }
}

// Whether a chain of candidates joins two left groups, so that no closed part can separate them.
pub spec fn Round.joins(self, a: Int, b: Int) -> Bool {
  opaque

  every part: Part {
    if @is_closed(part) { part.left.has(a) == part.left.has(b) }
  }
}

// A contest has more than two groups. Each has a candidate, and all of its candidates are there
// too. They're all joined, so it couldn't be split into two contests. Nor are they one fit.
pub spec fn Round.is_contested(self, part: Part) -> Bool {
  opaque

  part.left.size + part.right.size > 2
    and not @is_only_way(part)
    and rises(part.left)
    and rises(part.right)
    and (every i in part.left {
      any j in part.right { @links(i, j) }
    })
    and (every j in part.right {
      any i in part.left { @links(i, j) }
    })
    and @is_closed(part)
    and every a in part.left {
      every b in part.left { @joins(a, b) }
    }
}

pub spec fn Contest.reports(self, round: Round, part: Part) -> Bool {
  opaque

  @pass == round.pass.name
    and names(@left, round.left, part.left)
    and names(@right, round.right, part.right)
    and (every a, i in part.left {
      every b, j in part.right { @links(:left, a, b) == round.links(i, j) }
    })
    and @combined_side() == combined_side(round.pass)
    and if round.combines() { @has_fits_of(round, part) } else { true }
}

// Whether the contenders are the ids of the groups at these positions.
pub spec fn names(contenders: [List<Text>], groups: [[read Record]], positions: [Int]) -> Bool {
  contenders.size == positions.size and every n, at in positions {
    0 <= at < groups.size and contenders[n] == ids_in(groups[at])
  }
}

pub spec fn Round.allows_contest(self, contest: Contest) -> Bool {
  opaque

  any part: Part { @is_contested(part) and contest.reports(self, part) }
}

// Whether candidates that aren't each other's only ones always share a contest of this pass.
pub spec fn Round.has_all_contests(self, contests: [Contest]) -> Bool {
  opaque

  if @combines() {
    return every fit: Part {
      if @is_fit(fit) and not @is_only_way(fit) {
        any contest in contests { contest.lists(self, fit) }
      }
    }
  }

  every i, ours in @left {
    every j, theirs in @right {
      if @links(i, j) and not @are_sole_candidates(i, j) {
        any contest in contests {
          contest.pass == @pass.name
            and contest.left.has(ids_in(ours))
            and contest.right.has(ids_in(theirs))
        }
      }
    }
  }
}

// Whether the contender at this position on this side is a candidate for one on the other side.
// `pair` claims that this agrees with the records' own fields.
pub spec fn Contest.links(self, side: Side, at: Int, other: Int) -> Bool {
  opaque

  if @combined_side() is some(combined) {
    return if side == combined { @share_a_fit(at, other) } else { @share_a_fit(other, at) }
  }

  (i, j) = if side == :left { (at, other) } else { (other, at) }
  (left, right) = (@left_lookup.index.spans, @right_lookup.index.spans)
  0 <= i < left.size and 0 <= j < right.size and are_near(left[i], right[j], @tolerances)
}

pub spec fn Contest.linked_to(self, side: Side, at: Int) -> [Int] {
  claim every other in 0..@listed(side.opposite()).size {
    result.has(other) == @links(side, at, other)
  }

  range_list(0, @listed(side.opposite()).size).filter(other => @links(side, at, other))
}

// Whether two contenders on one side have a candidate in common.
pub spec fn Contest.are_rivals(self, side: Side, a: Int, b: Int) -> Bool {
  opaque

  a != b and any other in 0..@listed(side.opposite()).size {
    @links(side, a, other) and @links(side, b, other)
  }
}

pub spec fn Contest.competing_with(self, side: Side, at: Int) -> [Int] {
  claim every other in 0..@listed(side).size { result.has(other) == @are_rivals(side, at, other) }

  range_list(0, @listed(side).size).filter(other => @are_rivals(side, at, other))
}

pub spec fn Contest.are_candidates_of(self, side: Side, at: Int, found: [List<Text>]) -> Bool {
  if @combined_side() == side.opposite() {
    return @are_combinations_fitting(side.opposite(), at, found)
  }

  found == @chosen(side.opposite(), @linked_to(side, at))
}

pub spec fn Contest.are_rivals_of(self, side: Side, at: Int, found: [List<Text>]) -> Bool {
  if @combined_side() == side { return @are_combinations_against(side, at, found) }
  found == @chosen(side, @competing_with(side, at))
}

pub spec fn Contest.are_standings_of(self, side: Side, standings: [Standing]) -> Bool {
  standings.size == @listed(side).size and every at, standing in standings {
    standing.ids == @listed(side)[at]
      and @are_candidates_of(side, at, standing.candidates)
      and @are_rivals_of(side, at, standing.rivals)
  }
}

pub spec fn Contest.chosen(self, side: Side, positions: [Int]) -> [[Text]] {
  listed = @listed(side)
  positions.map(at => if 0 <= at < listed.size { listed[at] } else { [] })
}

pub spec fn Contest.listed(self, side: Side) -> [List<Text>] {
  if side == :left { @left } else { @right }
}

pub spec fn Side.opposite(self) -> Side {
  if self == :left { :right } else { :left }
}

pub spec fn ids_in(records: [read Record]) -> [Text] { records.map(record => record.id) }

// `has` would also accept a record with the same fields in another order, which slows proofs down.
pub spec fn is_among(record: Record, records: [read Record]) -> Bool {
  any other in records { identical(other, record) }
}
