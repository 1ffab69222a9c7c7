// What must never happen, worded apart from the rules in rules.stet, in case one of those is wrong.

part of pairing

// Two records are never matched if they differ in one of the pass's equal fields, or are blank in
// it.
pub proof fn no_strangers_are_matched(left: [Record], right: [Record], passes: [Pass]) {
  claim if pair(left, right, passes) returns outcome {
    every found in outcome.matches {
      any pass in passes { has_no_strangers(found, left, right, pass) }
    }
  }

  start = Remaining.at_start(left, right)
  if pair(left, right, passes) returns outcome {
    prove every found in outcome.matches {
      every at, round in start.rounds(passes) {
        if round.allows_match(found) { has_no_strangers(found, left, right, passes[at]) }
      }
    } by {
      passes_add_no_record(start, passes[..at])
      allowed_match_has_no_strangers(found, left, right, start.after_all(passes[..at]), passes[at])
    }
  }
}

pub spec fn has_no_strangers(found: Match, left: [Record], right: [Record], pass: Pass) -> Bool {
  opaque

  found.pass == pass.name and every left_id in found.left {
    every right_id in found.right {
      any ours in left {
        any theirs in right {
          ours.id == left_id and theirs.id == right_id and are_alike(ours, theirs, pass)
        }
      }
    }
  }
}

pub spec fn are_alike(ours: Record, theirs: Record, pass: Pass) -> Bool {
  opaque

  every field in pass.equal {
    is_known(ours, field) and ours.fields.get(field) == theirs.fields.get(field)
  }
}

proof fn passes_add_no_record(start: Remaining, passes: [Pass]) {
  claim every record in start.after_all(passes).left { is_among(record, start.left) }
  claim every record in start.after_all(passes).right { is_among(record, start.right) }

  if passes.size > 0 { passes_add_no_record(start, passes[..passes.size - 1]) }
}

proof fn allowed_match_has_no_strangers(
  found: Match,
  left: [Record],
  right: [Record],
  remaining: Remaining,
  pass: Pass,
) {
  round = remaining.round(pass)

  require every record in remaining.left { is_among(record, by_id(left)) }
  require every record in remaining.right { is_among(record, by_id(right)) }
  require round.allows_match(found)

  claim has_no_strangers(found, left, right, pass)

  members_take_part(remaining.left, pass, :left)
  members_take_part(remaining.right, pass, :right)

  prove every group in round.left {
    every record in group {
      any own in left { identical(own, record) }
    }
  }

  prove every group in round.right {
    every record in group {
      any own in right { identical(own, record) }
    }
  }

  if round.combines() {
    prove every fit: Part {
      if round.is_fit(fit) and found.reports_fit(round, fit) {
        has_no_strangers(found, left, right, pass)
      }
    } by {
      candidates_are_no_strangers(
        found,
        left,
        right,
        records_at(round.left, fit.left),
        records_at(round.right, fit.right),
        pass,
      )
    }
  } else {
    prove every ours in round.left {
      every theirs in round.right {
        if are_candidates(ours, theirs, pass) and found.reports(ours, theirs, pass) {
          has_no_strangers(found, left, right, pass)
        }
      }
    } by {
      candidates_are_no_strangers(found, left, right, ours, theirs, pass)
    }
  }
}

proof fn candidates_are_no_strangers(
  found: Match,
  left: [Record],
  right: [Record],
  ours: [read Record],
  theirs: [read Record],
  pass: Pass,
) {
  require are_candidates(ours, theirs, pass), found.reports(ours, theirs, pass)
  require every record in ours {
    is_groupable(record, pass, :left) and any own in left { identical(own, record) }
  }

  require every record in theirs {
    any own in right { identical(own, record) }
  }

  claim has_no_strangers(found, left, right, pass)
}

// No total in a match or a contest leaves out a remaining record that agrees with it, whatever is
// blank or under a floor.
pub proof fn no_total_is_partial(left: [Record], right: [Record], passes: [Pass]) {
  start = Remaining.at_start(left, right)

  claim if pair(left, right, passes) returns outcome {
    every found in outcome.matches {
      any at, pass in passes { found.has_whole_groups(start.after_all(passes[..at]), pass) }
    }
  }

  claim if pair(left, right, passes) returns outcome {
    every contest in outcome.contests {
      any at, pass in passes {
        contest.has_whole_groups(start.after_all(passes[..at]), pass)
      }
    }
  }

  prove every at, round in start.rounds(passes) {
    (every found: Match {
      if round.allows_match(found) {
        found.has_whole_groups(start.after_all(passes[..at]), passes[at])
      }
    })
      and every contest: Contest {
        if round.allows_contest(contest) {
          contest.has_whole_groups(start.after_all(passes[..at]), passes[at])
        }
      }
  } by {
    allowed_groups_are_whole(start.after_all(passes[..at]), passes[at])
  }
}

pub spec fn Match.has_whole_groups(self, remaining: Remaining, pass: Pass) -> Bool {
  opaque

  @pass == pass.name
    and is_whole(@left, remaining.left, pass, :left)
    and is_whole(@right, remaining.right, pass, :right)
}

pub spec fn Contest.has_whole_groups(self, remaining: Remaining, pass: Pass) -> Bool {
  opaque

  @pass == pass.name
    and (every ids in @left { is_whole(ids, remaining.left, pass, :left) })
    and every ids in @right { is_whole(ids, remaining.right, pass, :right) }
}

// Whether each id is of a record that has no blank for a tolerance to meet and, if the list is
// totaled, is listed with all of those that agree with it.
pub spec fn is_whole(ids: [Text], records: [read Record], pass: Pass, side: Side) -> Bool {
  opaque

  every id in ids {
    any member in records {
      member.id == id
        and (every tolerance in pass.tolerances { is_known(member, tolerance.field) })
        and (not is_totaled(pass, side) or every other in records {
          if agree(other, member, shared_fields(pass, side)) { ids.has(other.id) }
        })
    }
  }
}

proof fn allowed_groups_are_whole(remaining: Remaining, pass: Pass) {
  round = remaining.round(pass)

  claim every found: Match {
    if round.allows_match(found) { found.has_whole_groups(remaining, pass) }
  }

  claim every contest: Contest {
    if round.allows_contest(contest) { contest.has_whole_groups(remaining, pass) }
  }

  groups_are_whole(remaining.left, pass, :left)
  groups_are_whole(remaining.right, pass, :right)
  prove every fit: Part {
    if round.is_fit(fit) {
      is_whole(ids_in(records_at(round.left, fit.left)), remaining.left, pass, :left)
        and is_whole(ids_in(records_at(round.right, fit.right)), remaining.right, pass, :right)
    }
  } by {
    whole_groups_add_up(round.left, fit.left, remaining.left, pass, :left)

    // The same goes for the right list.
    whole_groups_add_up(round.right, fit.right, remaining.right, pass, :right)
  }
}

proof fn whole_groups_add_up(
  groups: [[read Record]],
  positions: [Int],
  records: [read Record],
  pass: Pass,
  side: Side,
) {
  require every group in groups { is_whole(ids_in(group), records, pass, side) }

  all = records_at(groups, positions)

  claim is_whole(ids_in(all), records, pass, side)

  prove every at in positions {
    if 0 <= at < groups.size {
      every id in ids_in(groups[at]) { ids_in(all).has(id) }
    }
  }

  prove every id in ids_in(all) {
    any at in positions { 0 <= at < groups.size and ids_in(groups[at]).has(id) }
  }
}

proof fn groups_are_whole(records: [read Record], pass: Pass, side: Side) {
  claim every group in groups_in(records, pass, side) {
    is_whole(ids_in(group), records, pass, side)
  }

  members_take_part(records, pass, side)
  prove every group in groups_in(records, pass, side) {
    is_whole(ids_in(group), records, pass, side)
  } by {
    group_is_whole(group, records, pass, side)
  }
}

proof fn group_is_whole(group: [read Record], records: [read Record], pass: Pass, side: Side) {
  require is_eligible(group, pass), every member in group { is_among(member, records) }
  require not is_totaled(pass, side) or every member in group {
    every other in records {
      if agree(other, member, shared_fields(pass, side)) { is_among(other, group) }
    }
  }

  claim is_whole(ids_in(group), records, pass, side)
}

// The groups have just the records that take part, and each has just those that belong together.
// This says nothing of a rival that sits out.
pub proof fn grouping_is_exact(records: [read Record], pass: Pass, side: Side) {
  groups = groups_in(records, pass, side)

  // A record sits out just if its group has a blank, or is all under the floor.
  claim every record in records {
    takes_part(record, records, pass, side) == any group in groups { is_among(record, group) }
  }

  // Records aren't lumped together in a pass that takes them singly.
  claim if not is_totaled(pass, side) {
    every group in groups { group.size == 1 }
  }

  // No group is split in two, or has a record that disagrees with the rest.
  claim if is_totaled(pass, side) {
    every group in groups {
      every member in group {
        every other in records {
          is_among(other, group) == agree(other, member, shared_fields(pass, side))
        }
      }
    }
  }

  members_take_part(records, pass, side)
  if is_totaled(pass, side) { members_agree(records, pass, side) }
}

proof fn members_take_part(records: [read Record], pass: Pass, side: Side) {
  groups = groups_in(records, pass, side)

  claim every group in groups {
    every member in group {
      is_among(member, records) and takes_part(member, records, pass, side)
    }
  }

  claim every record in records {
    if takes_part(record, records, pass, side) {
      any group in groups { is_among(record, group) }
    }
  }

  eligibility_decides(records, pass, side)
}

// Each record that can be grouped is gathered, and takes part just if its batch is eligible.
proof fn eligibility_decides(records: [read Record], pass: Pass, side: Side) {
  all = gathered(records.filter(record => is_groupable(record, pass, side)), pass, side)

  claim every batch in all {
    every member in batch {
      is_among(member, records)
        and takes_part(member, records, pass, side) == is_eligible(batch, pass)
    }
  }

  claim every record in records {
    if is_groupable(record, pass, side) {
      any batch in all { is_among(record, batch) }
    }
  }

  prove every batch in all {
    every member in batch {
      is_among(member, records) and is_groupable(member, pass, side)
    }
  }

  if is_totaled(pass, side) { members_agree(records, pass, side) }
}

proof fn members_agree(records: [read Record], pass: Pass, side: Side) {
  require is_totaled(pass, side)

  groupable = records.filter(record => is_groupable(record, pass, side))
  fields = shared_fields(pass, side)

  claim every batch in gathered(groupable, pass, side) {
    every member in batch {
      every other in records { is_among(other, batch) == agree(other, member, fields) }
    }
  }

  values_decide_agreement(groupable, fields)
  members_share_values(groupable, pass, side)

  prove every batch in gathered(groupable, pass, side) {
    every member in batch { is_among(member, groupable) }
  }
}

proof fn members_share_values(records: [read Record], pass: Pass, side: Side) {
  require is_totaled(pass, side)

  fields = shared_fields(pass, side)

  claim every group in gathered(records, pass, side) {
    every member in group {
      every other in records {
        is_among(other, group) == (values_in(other, fields) == values_in(member, fields))
      }
    }
  }
}

proof fn values_decide_agreement(records: [read Record], fields: [Text]) {
  require every record in records {
    every field in fields { is_known(record, field) }
  }

  claim every a in records {
    every b in records {
      (values_in(a, fields) == values_in(b, fields)) == agree(a, b, fields)
    }
  }
}
