// What a floor must never do, worded apart from the rules on who takes part in a pass, in case one
// of those is wrong.

part of pairing

// A floor keeps out no group that has a record that reaches it. Such a group takes part whole, just
// as it would with no floor.
pub proof fn no_floor_hides_a_group(records: [read Record], pass: Pass, side: Side) {
  claim every group in groups_in(records, Pass { ..pass, floor: none }, side) {
    if any member in group { reaches_floor(member, pass) } {
      any kept in groups_in(records, pass, side) { identical(kept, group) }
    }
  }

  plain = Pass { ..pass, floor: none }
  prove every group in groups_in(records, plain, side) {
    if any member in group { reaches_floor(member, pass) } { is_eligible(group, pass) }
  }
}

// Whether the record's amount is at least as far from zero as the pass's floor.
pub spec fn reaches_floor(record: Record, pass: Pass) -> Bool {
  floor = pass.floor else return true
  if record.fields.get(floor.field) is some(:amount(units)) {
    units >= floor.units or units <= -floor.units
  }
}

// A record that's under a pass's floor is matched or contested there only in a totaled group that
// has one that isn't, and is never reported as unsearched.
pub proof fn no_group_under_floor_is_paired(left: [Record], right: [Record], passes: [Pass]) {
  claim if pair(left, right, passes) returns outcome {
    every found in outcome.matches {
      any pass in passes { found.respects_floor(left, right, pass) }
    }
  }

  claim if pair(left, right, passes) returns outcome {
    every contest in outcome.contests {
      any pass in passes { contest.respects_floor(left, right, pass) }
    }
  }

  claim if pair(left, right, passes) returns outcome {
    every pool in outcome.unsearched {
      any pass in passes { pool.respects_floor(left, right, pass) }
    }
  }

  start = Remaining.at_start(left, right)
  prove every at, round in start.rounds(passes) {
    round.respects_floor(left, right) and identical(round.pass, passes[at])
  } by {
    passes_add_no_record(start, passes[..at])
    groups_get_past_floor(start.after_all(passes[..at]).left, left, passes[at], :left)
    groups_get_past_floor(start.after_all(passes[..at]).right, right, passes[at], :right)
    results_respect_floor(round, left, right)
  }
}

pub spec fn Match.respects_floor(self, left: [Record], right: [Record], pass: Pass) -> Bool {
  opaque

  @pass == pass.name
    and are_let_past_floor(@left, left, pass, :left)
    and are_let_past_floor(@right, right, pass, :right)
}

pub spec fn Contest.respects_floor(self, left: [Record], right: [Record], pass: Pass) -> Bool {
  opaque

  @pass == pass.name
    and (every ids in @left { are_let_past_floor(ids, left, pass, :left) })
    and every ids in @right { are_let_past_floor(ids, right, pass, :right) }
}

pub spec fn Unsearched.respects_floor(self, left: [Record], right: [Record], pass: Pass) -> Bool {
  opaque

  @pass == pass.name
    and not is_totaled(pass, @side)
    and are_let_past_floor(@ids, if @side == :left { left } else { right }, pass, @side)
}

// Whether each id is of a record that reaches the floor or, if the list is totaled, is listed with
// one of its own group that does.
pub spec fn are_let_past_floor(ids: [Text], records: [Record], pass: Pass, side: Side) -> Bool {
  opaque

  every id in ids {
    any record in records {
      record.id == id
        and (reaches_floor(record, pass)
          or (is_totaled(pass, side) and any other in records {
            ids.has(other.id)
              and agree(other, record, shared_fields(pass, side))
              and reaches_floor(other, pass)
          }))
    }
  }
}

spec fn Round.respects_floor(self, left: [Record], right: [Record]) -> Bool {
  (every found: Match {
    if @allows_match(found) { found.respects_floor(left, right, @pass) }
  })
    and (every contest: Contest {
      if @allows_contest(contest) { contest.respects_floor(left, right, @pass) }
    })
    and every pool: Unsearched {
      if @allows_unsearched(pool) { pool.respects_floor(left, right, @pass) }
    }
}

proof fn groups_get_past_floor(
  remaining: [read Record],
  records: [Record],
  pass: Pass,
  side: Side,
) {
  require every record in remaining { is_among(record, by_id(records)) }

  claim every group in groups_in(remaining, pass, side) {
    are_let_past_floor(ids_in(group), records, pass, side)
  }

  members_take_part(remaining, pass, side)
  grouping_is_exact(remaining, pass, side)
  prove every group in groups_in(remaining, pass, side) {
    are_let_past_floor(ids_in(group), records, pass, side)
  } by {
    eligible_group_gets_past_floor(group, records, pass, side)
  }
}

proof fn eligible_group_gets_past_floor(
  group: [read Record],
  records: [Record],
  pass: Pass,
  side: Side,
) {
  require is_eligible(group, pass), is_totaled(pass, side) or group.size == 1
  require every member in group {
    any own in records { identical(own, member) }
  }

  require not is_totaled(pass, side) or every member in group {
    every other in group { agree(other, member, shared_fields(pass, side)) }
  }

  claim are_let_past_floor(ids_in(group), records, pass, side)
}

proof fn results_respect_floor(round: Round, left: [Record], right: [Record]) {
  require every group in round.left { are_let_past_floor(ids_in(group), left, round.pass, :left) }
  require every group in round.right {
    are_let_past_floor(ids_in(group), right, round.pass, :right)
  }

  claim round.respects_floor(left, right)

  prove every part: Part {
    are_let_past_floor(ids_in(records_at(round.left, part.left)), left, round.pass, :left)
      and are_let_past_floor(ids_in(records_at(round.right, part.right)), right, round.pass, :right)
  } by {
    joined_groups_get_past_floor(round.left, part.left, left, round.pass, :left)

    // The same goes for the right list.
    joined_groups_get_past_floor(round.right, part.right, right, round.pass, :right)
  }

  prove every side: Side {
    every at in 0..round.groups(side).size {
      pooled = records_at(round.groups(side), round.pool_of(side, at))
      are_let_past_floor(ids_in(pooled), if side == :left { left } else { right }, round.pass, side)
    }
  }
}

proof fn joined_groups_get_past_floor(
  groups: [[read Record]],
  positions: [Int],
  records: [Record],
  pass: Pass,
  side: Side,
) {
  require every group in groups { are_let_past_floor(ids_in(group), records, pass, side) }

  ids = ids_in(records_at(groups, positions))

  claim are_let_past_floor(ids, records, pass, side)

  prove every at in positions {
    if 0 <= at < groups.size {
      every id in ids_in(groups[at]) { ids.has(id) }
    }
  }

  prove every id in ids {
    any at in positions { 0 <= at < groups.size and ids_in(groups[at]).has(id) }
  }
}
