// Lemmas for the promise that no group is paired if all of it is under the floor.

part of pairing

spec fn Round.respects_floor(self, left: [Record], right: [Record]) -> Bool {
  (every found: Match {
    if @allows_match(found) { found.respects_floor(left, right, @pass) }
  })
    and (every contest: Contest {
      if @allows_contest(contest) { contest.respects_floor(left, right, @pass) }
    })
    and every pool: Unsearched {
      if @allows_unsearched(pool) { pool.respects_floor(left, right, @pass) }
    }
}

proof fn groups_get_past_floor(
  remaining: [read Record],
  records: [Record],
  pass: Pass,
  side: Side,
) {
  require every record in remaining { is_among(record, by_id(records)) }

  claim every group in groups_in(remaining, pass, side) {
    are_let_past_floor(ids_in(group), records, pass, side)
  }

  members_take_part(remaining, pass, side)
  if is_totaled(pass, side) { members_agree(remaining, pass, side) }
  prove every group in groups_in(remaining, pass, side) {
    are_let_past_floor(ids_in(group), records, pass, side)
  } by {
    eligible_group_gets_past_floor(group, records, pass, side)
  }
}

proof fn eligible_group_gets_past_floor(
  group: [read Record],
  records: [Record],
  pass: Pass,
  side: Side,
) {
  require is_eligible(group, pass), is_totaled(pass, side) or group.size == 1
  require every member in group {
    any own in records { identical(own, member) }
  }

  require not is_totaled(pass, side) or every member in group {
    every other in group { agree(other, member, shared_fields(pass, side)) }
  }

  claim are_let_past_floor(ids_in(group), records, pass, side)
}

proof fn results_respect_floor(round: Round, left: [Record], right: [Record]) {
  require every group in round.left { are_let_past_floor(ids_in(group), left, round.pass, :left) }
  require every group in round.right {
    are_let_past_floor(ids_in(group), right, round.pass, :right)
  }

  claim round.respects_floor(left, right)

  prove every part: Part {
    are_let_past_floor(ids_in(records_at(round.left, part.left)), left, round.pass, :left)
      and are_let_past_floor(ids_in(records_at(round.right, part.right)), right, round.pass, :right)
  } by {
    joined_groups_get_past_floor(round.left, part.left, left, round.pass, :left)

    // The same goes for the right list.
    joined_groups_get_past_floor(round.right, part.right, right, round.pass, :right)
  }

  prove every side: Side {
    every at in 0..round.groups(side).size {
      pooled = records_at(round.groups(side), round.pool_of(side, at))
      are_let_past_floor(ids_in(pooled), if side == :left { left } else { right }, round.pass, side)
    }
  }
}

proof fn joined_groups_get_past_floor(
  groups: [[read Record]],
  positions: [Int],
  records: [Record],
  pass: Pass,
  side: Side,
) {
  require every group in groups { are_let_past_floor(ids_in(group), records, pass, side) }

  ids = ids_in(records_at(groups, positions))

  claim are_let_past_floor(ids, records, pass, side)

  prove every at in positions {
    if 0 <= at < groups.size {
      every id in ids_in(groups[at]) { ids.has(id) }
    }
  }

  prove every id in ids {
    any at in positions { 0 <= at < groups.size and ids_in(groups[at]).has(id) }
  }
}
