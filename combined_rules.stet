// The rules for a pass that combines. Like rules.stet, this calls none of the code that it's used
// to check. Only `Contest.fits` knows about spans, and `Contest.has_fits_of` ties it to the fields.

part of pairing

// A pass that combines both lists is refused, so it doesn't matter what these say of one.
pub spec fn combined_side(pass: Pass) -> Side? {
  if pass.left is :combined_up_to(_) { return :left }
  if pass.right is :combined_up_to(_) { :right } else { none }
}

pub spec fn most_combined(pass: Pass) -> Int {
  if pass.left is :combined_up_to(most) { return most }
  if pass.right is :combined_up_to(most) { most } else { 0 }
}

pub spec fn Round.combines(self) -> Bool { combined_side(@pass) is not none }

// The positions of the records that agree with this one on the equal fields.
pub spec fn Round.pool_of(self, side: Side, at: Int) -> [Int] {
  claim every other in 0..@groups(side).size { result.has(other) == @share_a_pool(side, at, other) }

  range_list(0, @groups(side).size).filter(other => @share_a_pool(side, at, other))
}

pub spec fn Round.share_a_pool(self, side: Side, a: Int, b: Int) -> Bool {
  opaque

  groups = @groups(side)
  0 <= a < groups.size and 0 <= b < groups.size and every ours in groups[a] {
    every theirs in groups[b] { agree(ours, theirs, @pass.equal) }
  }
}

// Whether this record's pool has more than 100,000 combinations.
pub spec fn Round.is_over_limit(self, side: Side, at: Int) -> Bool {
  opaque

  choice_count(@pool_of(side, at).size, most_combined(@pass)) > 100_000
}

// A fit has 1 to N combined records and one partner, which would be candidates as totaled groups.
// That makes the records agree on the equal fields, so they're of one pool.
pub spec fn Round.is_fit(self, fit: Part) -> Bool {
  opaque

  side = combined_side(@pass) else return false
  (members, partners) = (fit.on(side), fit.on(side.opposite()))
  are_in_range(fit.left, @left.size)
    and are_in_range(fit.right, @right.size)
    and 1 <= members.size <= most_combined(@pass)
    and rises(members)
    and (every at in members { not @is_over_limit(side, at) })
    and partners.size == 1
    and are_candidates(records_at(@left, fit.left), records_at(@right, fit.right), @pass)
}

pub spec fn Round.share_a_fit(self, i: Int, j: Int) -> Bool {
  opaque

  any fit: Part { @is_fit(fit) and fit.left.has(i) and fit.right.has(j) }
}

// Whether they share a partner or a record.
pub spec fn Part.touches(self, other: Part) -> Bool {
  (any i in @left { other.left.has(i) }) or any j in @right { other.right.has(j) }
}

// Nothing else fits its partner, and none of its records is in another fit.
pub spec fn Round.is_only_way(self, fit: Part) -> Bool {
  opaque

  @is_fit(fit) and every other: Part {
    if @is_fit(other) and other.touches(fit) { other == fit }
  }
}

pub spec fn Match.reports_fit(self, round: Round, fit: Part) -> Bool {
  @reports(records_at(round.left, fit.left), records_at(round.right, fit.right), round.pass)
}

// Whether the contest is of this pass, and has the fit's partner and all of its records.
pub spec fn Contest.lists(self, round: Round, fit: Part) -> Bool {
  opaque

  @pass == round.pass.name
    and (every i in fit.left {
      0 <= i < round.left.size and @left.has(ids_in(round.left[i]))
    })
    and every j in fit.right {
      0 <= j < round.right.size and @right.has(ids_in(round.right[j]))
    }
}

pub spec fn Unsearched.reports(self, round: Round, at: Int) -> Bool {
  opaque

  @pass == round.pass.name
    and combined_side(round.pass) == @side
    and @ids == ids_in(records_at(round.groups(@side), round.pool_of(@side, at)))
}

pub spec fn Round.allows_unsearched(self, pool: Unsearched) -> Bool {
  opaque

  any at in 0..@groups(pool.side).size { @is_over_limit(pool.side, at) and pool.reports(self, at) }
}

pub spec fn Round.has_all_unsearched(self, pools: [Unsearched]) -> Bool {
  opaque

  side = combined_side(@pass) else return true
  every at in 0..@groups(side).size {
    if @is_over_limit(side, at) {
      any pool in pools { pool.reports(self, at) }
    }
  }
}

pub spec fn Contest.combined_side(self) -> Side? { @combining?.side }

// Whether the combined records at these positions in the contest fit the partner at that one.
pub spec fn Contest.fits(self, members: [Int], partner: Int) -> Bool {
  @combining is some(combining) and @outline(combining).fits(members, partner)
}

pub spec fn Contest.share_a_fit(self, record: Int, partner: Int) -> Bool {
  opaque

  any choice: Choice {
    @fits(choice.members, partner) and choice.members.has(record)
  }
}

// Whether the contest's fits are just those that the round has among the part's groups.
pub spec fn Contest.has_fits_of(self, round: Round, part: Part) -> Bool {
  opaque

  every choice: Choice {
    every partner: Int {
      @fits(choice.members, partner) == round.has_fit_in(part, choice.members, partner)
    }
  }
}

// `members` and `partner` are positions in the part.
pub spec fn Round.has_fit_in(self, part: Part, members: [Int], partner: Int) -> Bool {
  side = combined_side(@pass) else return false
  are_in_range(members, part.on(side).size)
    and 0 <= partner < part.on(side.opposite()).size
    and @is_fit(fit_of(side, picked(part.on(side), members), part.on(side.opposite())[partner]))
}

pub spec fn fit_of(side: Side, members: [Int], partner: Int) -> Part {
  if side == :left {
    Part { left: members, right: [partner] }
  } else {
    Part { left: [partner], right: members }
  }
}

pub spec fn picked(positions: [Int], chosen: [Int]) -> [Int] {
  chosen.map(at => positions.get(at) else -1)
}

// The ids of the combined records at these positions in the contest.
pub spec fn Contest.ids_at(self, side: Side, members: [Int]) -> [Text] {
  last = members.last() else return []
  before = @ids_at(side, members[..members.size - 1])
  if 0 <= last < @listed(side).size { before + @listed(side)[last] } else { before }
}

// Whether these are the combinations that fit the partner.
pub spec fn Contest.are_combinations_fitting(
  self,
  side: Side,
  partner: Int,
  found: [List<Text>],
) -> Bool {
  opaque

  (every ids in found {
    any choice: Choice {
      @fits(choice.members, partner) and ids == @ids_at(side, choice.members)
    }
  })
    and every choice: Choice {
      if @fits(choice.members, partner) {
        any ids in found { ids == @ids_at(side, choice.members) }
      }
    }
}

// Whether these are the combinations without the record that fit one of its partners.
pub spec fn Contest.are_combinations_against(
  self,
  side: Side,
  record: Int,
  found: [List<Text>],
) -> Bool {
  opaque

  (every ids in found {
    any choice: Choice {
      @is_against(side, record, choice.members) and ids == @ids_at(side, choice.members)
    }
  })
    and every choice: Choice {
      if @is_against(side, record, choice.members) {
        any ids in found { ids == @ids_at(side, choice.members) }
      }
    }
}

pub spec fn Contest.is_against(self, side: Side, record: Int, members: [Int]) -> Bool {
  not members.has(record) and any partner in @linked_to(side, record) { @fits(members, partner) }
}

pub spec fn are_in_range(positions: [Int], size: Int) -> Bool {
  every at in positions { 0 <= at < size }
}

// All the records of the groups at these positions.
pub spec fn records_at(groups: [[read Record]], positions: [Int]) -> [read Record] {
  claim every record in result {
    any at in positions { 0 <= at < groups.size and is_among(record, groups[at]) }
  }

  claim every at in positions {
    if 0 <= at < groups.size {
      every record in groups[at] { is_among(record, result) }
    }
  }

  last = positions.last() else return []
  before = records_at(groups, positions[..positions.size - 1])
  if 0 <= last < groups.size { before + groups[last] } else { before }
}
