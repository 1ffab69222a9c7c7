// What a user can rely on, besides the claims of `pair` itself. These are worded apart from the
// rules in rules.stet and combined_rules.stet, in case one of those is wrong. Each promise is
// followed by its own terms, and its lemmas are in proofs/.

part of pairing

// Shuffling either list never changes the outcome, or the problem that input is refused for.
pub proof fn order_is_ignored(
  left: [Record],
  right: [Record],
  shuffled_left: [Record],
  shuffled_right: [Record],
  passes: [Pass],
) {
  require is_permutation(left, shuffled_left), is_permutation(right, shuffled_right)

  claim if pair(left, right, passes) returns outcome {
    identical(pair(shuffled_left, shuffled_right, passes), outcome)
  }

  claim if pair(left, right, passes) fails problem {
    pair(shuffled_left, shuffled_right, passes) fails problem
  }

  // Both calls sort each list into the same order, and nothing else reads the lists.
  one_id_order(left, shuffled_left, :left)

  // The same goes for the right list.
  one_id_order(right, shuffled_right, :right)
}

// Two records are never matched if they differ in one of the pass's equal fields, or are blank in
// it.
pub proof fn no_strangers_are_matched(left: [Record], right: [Record], passes: [Pass]) {
  claim if pair(left, right, passes) returns outcome {
    every found in outcome.matches {
      any pass in passes { has_no_strangers(found, left, right, pass) }
    }
  }

  start = Remaining.at_start(left, right)
  if pair(left, right, passes) returns outcome {
    prove every found in outcome.matches {
      every at, round in start.rounds(passes) {
        if round.allows_match(found) { has_no_strangers(found, left, right, passes[at]) }
      }
    } by {
      passes_add_no_record(start, passes[..at])
      allowed_match_has_no_strangers(found, left, right, start.after_all(passes[..at]), passes[at])
    }
  }
}

pub spec fn has_no_strangers(found: Match, left: [Record], right: [Record], pass: Pass) -> Bool {
  opaque

  found.pass == pass.name and every left_id in found.left {
    every right_id in found.right {
      any ours in left {
        any theirs in right {
          ours.id == left_id and theirs.id == right_id and are_alike(ours, theirs, pass)
        }
      }
    }
  }
}

pub spec fn are_alike(ours: Record, theirs: Record, pass: Pass) -> Bool {
  opaque

  every field in pass.equal {
    is_known(ours, field) and ours.fields.get(field) == theirs.fields.get(field)
  }
}

// The groups have just the records that take part, and each has just those that belong together.
// This says nothing of a rival that sits out.
pub proof fn grouping_is_exact(records: [read Record], pass: Pass, side: Side) {
  groups = groups_in(records, pass, side)

  // A record sits out just if its group has a blank, or is all under the floor.
  claim every record in records {
    takes_part(record, records, pass, side) == any group in groups { is_among(record, group) }
  }

  // Records aren't lumped together in a pass that takes them singly.
  claim if not is_totaled(pass, side) {
    every group in groups { group.size == 1 }
  }

  // No group is split in two, or has a record that disagrees with the rest.
  claim if is_totaled(pass, side) {
    every group in groups {
      every member in group {
        every other in records {
          is_among(other, group) == agree(other, member, shared_fields(pass, side))
        }
      }
    }
  }

  members_take_part(records, pass, side)
  if is_totaled(pass, side) { members_agree(records, pass, side) }
}

// No total in a match or a contest leaves out a remaining record that agrees with it, whatever is
// blank or under a floor.
pub proof fn no_total_is_partial(left: [Record], right: [Record], passes: [Pass]) {
  start = Remaining.at_start(left, right)

  claim if pair(left, right, passes) returns outcome {
    every found in outcome.matches {
      any at, pass in passes { found.has_whole_groups(start.after_all(passes[..at]), pass) }
    }
  }

  claim if pair(left, right, passes) returns outcome {
    every contest in outcome.contests {
      any at, pass in passes {
        contest.has_whole_groups(start.after_all(passes[..at]), pass)
      }
    }
  }

  prove every at, round in start.rounds(passes) {
    (every found: Match {
      if round.allows_match(found) {
        found.has_whole_groups(start.after_all(passes[..at]), passes[at])
      }
    })
      and every contest: Contest {
        if round.allows_contest(contest) {
          contest.has_whole_groups(start.after_all(passes[..at]), passes[at])
        }
      }
  } by {
    allowed_groups_are_whole(start.after_all(passes[..at]), passes[at])
  }
}

pub spec fn Match.has_whole_groups(self, remaining: Remaining, pass: Pass) -> Bool {
  opaque

  @pass == pass.name
    and is_whole(@left, remaining.left, pass, :left)
    and is_whole(@right, remaining.right, pass, :right)
}

pub spec fn Contest.has_whole_groups(self, remaining: Remaining, pass: Pass) -> Bool {
  opaque

  @pass == pass.name
    and (every ids in @left { is_whole(ids, remaining.left, pass, :left) })
    and every ids in @right { is_whole(ids, remaining.right, pass, :right) }
}

// Whether each id is of a record that has no blank for a tolerance to meet and, if the list is
// totaled, is listed with all of those that agree with it.
pub spec fn is_whole(ids: [Text], records: [read Record], pass: Pass, side: Side) -> Bool {
  opaque

  every id in ids {
    any member in records {
      member.id == id
        and (every tolerance in pass.tolerances { is_known(member, tolerance.field) })
        and (not is_totaled(pass, side) or every other in records {
          if agree(other, member, shared_fields(pass, side)) { ids.has(other.id) }
        })
    }
  }
}

// A floor keeps out no group that has a record that reaches it. Such a group takes part whole, just
// as it would with no floor.
pub proof fn no_floor_hides_a_group(records: [read Record], pass: Pass, side: Side) {
  claim every group in groups_in(records, Pass { ..pass, floor: none }, side) {
    if any member in group { reaches_floor(member, pass) } {
      any kept in groups_in(records, pass, side) { identical(kept, group) }
    }
  }

  plain = Pass { ..pass, floor: none }
  prove every group in groups_in(records, plain, side) {
    if any member in group { reaches_floor(member, pass) } { is_eligible(group, pass) }
  }
}

// Whether the record's amount is at least as far from zero as the pass's floor.
pub spec fn reaches_floor(record: Record, pass: Pass) -> Bool {
  floor = pass.floor else return true
  if record.fields.get(floor.field) is some(:amount(units)) {
    units >= floor.units or units <= -floor.units
  }
}

// A record that's under a pass's floor is matched or contested there only in a totaled group that
// has one that isn't, and is never reported as unsearched.
pub proof fn no_group_under_floor_is_paired(left: [Record], right: [Record], passes: [Pass]) {
  claim if pair(left, right, passes) returns outcome {
    every found in outcome.matches {
      any pass in passes { found.respects_floor(left, right, pass) }
    }
  }

  claim if pair(left, right, passes) returns outcome {
    every contest in outcome.contests {
      any pass in passes { contest.respects_floor(left, right, pass) }
    }
  }

  claim if pair(left, right, passes) returns outcome {
    every pool in outcome.unsearched {
      any pass in passes { pool.respects_floor(left, right, pass) }
    }
  }

  start = Remaining.at_start(left, right)
  prove every at, round in start.rounds(passes) {
    round.respects_floor(left, right) and identical(round.pass, passes[at])
  } by {
    passes_add_no_record(start, passes[..at])
    groups_get_past_floor(start.after_all(passes[..at]).left, left, passes[at], :left)
    groups_get_past_floor(start.after_all(passes[..at]).right, right, passes[at], :right)
    results_respect_floor(round, left, right)
  }
}

pub spec fn Match.respects_floor(self, left: [Record], right: [Record], pass: Pass) -> Bool {
  opaque

  @pass == pass.name
    and are_let_past_floor(@left, left, pass, :left)
    and are_let_past_floor(@right, right, pass, :right)
}

pub spec fn Contest.respects_floor(self, left: [Record], right: [Record], pass: Pass) -> Bool {
  opaque

  @pass == pass.name
    and (every ids in @left { are_let_past_floor(ids, left, pass, :left) })
    and every ids in @right { are_let_past_floor(ids, right, pass, :right) }
}

pub spec fn Unsearched.respects_floor(self, left: [Record], right: [Record], pass: Pass) -> Bool {
  opaque

  @pass == pass.name
    and not is_totaled(pass, @side)
    and are_let_past_floor(@ids, if @side == :left { left } else { right }, pass, @side)
}

// Whether each id is of a record that reaches the floor or, if the list is totaled, is listed with
// one of its own group that does.
pub spec fn are_let_past_floor(ids: [Text], records: [Record], pass: Pass, side: Side) -> Bool {
  opaque

  every id in ids {
    any record in records {
      record.id == id
        and (reaches_floor(record, pass)
          or (is_totaled(pass, side) and any other in records {
            ids.has(other.id)
              and agree(other, record, shared_fields(pass, side))
              and reaches_floor(other, pass)
          }))
    }
  }
}

// A match's records can add up to a partner in no other way, and no others add up to its partner.
// This promise and the next leave out the limit on a pool, and what makes a fit the only way.
pub proof fn no_sum_is_guessed(left: [Record], right: [Record], passes: [Pass]) {
  rounds = Remaining.at_start(left, right).rounds(passes)

  claim if pair(left, right, passes) returns outcome {
    every found in outcome.matches {
      any round in rounds {
        found.pass == round.pass.name and round.leaves_no_doubt(found)
      }
    }
  }

  prove every at, round in rounds {
    every found: Match {
      if round.allows_match(found) {
        found.pass == round.pass.name and round.leaves_no_doubt(found)
      }
    }
  } by {
    no_group_is_empty(Remaining.at_start(left, right).after_all(passes[..at]), passes[at])
    allowed_match_leaves_no_doubt(round, found)
  }
}

// Whether these are 1 to N records of the combined list, and a partner that they add up to.
pub spec fn Round.adds_up(self, side: Side, sum: Part) -> Bool {
  combined_side(@pass) == side
    and are_in_range(sum.left, @left.size)
    and are_in_range(sum.right, @right.size)
    and 1 <= sum.on(side).size <= most_combined(@pass)
    and rises(sum.on(side))
    and sum.on(side.opposite()).size == 1
    and are_candidates(records_at(@left, sum.left), records_at(@right, sum.right), @pass)
}

pub spec fn Round.leaves_no_doubt(self, found: Match) -> Bool {
  opaque

  side = combined_side(@pass) else return true
  any own: Part {
    @adds_up(side, own) and found.reports_fit(self, own) and every other: Part {
      if @adds_up(side, other) and other.touches(own) { other == own }
    }
  }
}

// Records that add up to a partner are never passed over in silence. That pass matches them,
// contests them, or reports that it didn't search their pool.
pub proof fn no_sum_is_missed(left: [Record], right: [Record], passes: [Pass]) {
  rounds = Remaining.at_start(left, right).rounds(passes)

  claim if pair(left, right, passes) returns outcome {
    every round in rounds {
      every side: Side {
        every sum: Part {
          if round.adds_up(side, sum) { outcome.tells_of(round, side, sum) }
        }
      }
    }
  }

  if pair(left, right, passes) returns outcome {
    prove every at, round in rounds {
      every side: Side {
        every sum: Part {
          if round.adds_up(side, sum) { outcome.tells_of(round, side, sum) }
        }
      }
    } by {
      no_group_is_empty(Remaining.at_start(left, right).after_all(passes[..at]), passes[at])
      sum_is_told_of(outcome, round, side, sum)
    }
  }
}

pub spec fn Outcome.tells_of(self, round: Round, side: Side, sum: Part) -> Bool {
  opaque

  (any found in @matches { found.reports_fit(round, sum) })
    or (any contest in @contests { contest.lists(round, sum) })
    or any pool in @unsearched {
      pool.pass == round.pass.name
        and pool.side == side
        and every record in records_at(round.groups(side), sum.on(side)) { pool.ids.has(record.id) }
    }
}
