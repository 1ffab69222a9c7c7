// What must never happen to a lump sum. These leave out the limit on a pool, and what makes a fit
// the only way, in case either of those rules is wrong.

part of pairing

// Whether these are 1 to N records of the combined list, and a partner that they add up to.
pub spec fn Round.adds_up(self, side: Side, sum: Part) -> Bool {
  combined_side(@pass) == side
    and are_in_range(sum.left, @left.size)
    and are_in_range(sum.right, @right.size)
    and 1 <= sum.on(side).size <= most_combined(@pass)
    and rises(sum.on(side))
    and sum.on(side.opposite()).size == 1
    and are_candidates(records_at(@left, sum.left), records_at(@right, sum.right), @pass)
}

// A match's records can add up to a partner in no other way, and no others add up to its partner.
pub proof fn no_sum_is_guessed(left: [Record], right: [Record], passes: [Pass]) {
  rounds = Remaining.at_start(left, right).rounds(passes)

  claim if pair(left, right, passes) returns outcome {
    every found in outcome.matches {
      any round in rounds {
        found.pass == round.pass.name and round.leaves_no_doubt(found)
      }
    }
  }

  prove every at, round in rounds {
    every found: Match {
      if round.allows_match(found) {
        found.pass == round.pass.name and round.leaves_no_doubt(found)
      }
    }
  } by {
    no_group_is_empty(Remaining.at_start(left, right).after_all(passes[..at]), passes[at])
    allowed_match_leaves_no_doubt(round, found)
  }
}

pub spec fn Round.leaves_no_doubt(self, found: Match) -> Bool {
  opaque

  side = combined_side(@pass) else return true
  any own: Part {
    @adds_up(side, own) and found.reports_fit(self, own) and every other: Part {
      if @adds_up(side, other) and other.touches(own) { other == own }
    }
  }
}

// Records that add up to a partner are never passed over in silence. That pass matches them,
// contests them, or reports that it didn't search their pool.
pub proof fn no_sum_is_missed(left: [Record], right: [Record], passes: [Pass]) {
  rounds = Remaining.at_start(left, right).rounds(passes)

  claim if pair(left, right, passes) returns outcome {
    every round in rounds {
      every side: Side {
        every sum: Part {
          if round.adds_up(side, sum) { outcome.tells_of(round, side, sum) }
        }
      }
    }
  }

  if pair(left, right, passes) returns outcome {
    prove every at, round in rounds {
      every side: Side {
        every sum: Part {
          if round.adds_up(side, sum) { outcome.tells_of(round, side, sum) }
        }
      }
    } by {
      no_group_is_empty(Remaining.at_start(left, right).after_all(passes[..at]), passes[at])
      sum_is_told_of(outcome, round, side, sum)
    }
  }
}

pub spec fn Outcome.tells_of(self, round: Round, side: Side, sum: Part) -> Bool {
  opaque

  (any found in @matches { found.reports_fit(round, sum) })
    or (any contest in @contests { contest.lists(round, sum) })
    or any pool in @unsearched {
      pool.pass == round.pass.name
        and pool.side == side
        and every record in records_at(round.groups(side), sum.on(side)) { pool.ids.has(record.id) }
    }
}

spec fn Round.has_no_empty_group(self) -> Bool {
  (every group in @left { group.size > 0 }) and every group in @right { group.size > 0 }
}

proof fn no_group_is_empty(remaining: Remaining, pass: Pass) {
  claim remaining.round(pass).has_no_empty_group()

  no_batch_is_empty(remaining.left.filter(record => is_groupable(record, pass, :left)), pass, :left)

  // The same goes for the right list.
  no_batch_is_empty(
    remaining.right.filter(record => is_groupable(record, pass, :right)),
    pass,
    :right,
  )
}

proof fn no_batch_is_empty(records: [read Record], pass: Pass, side: Side) {
  claim every batch in gathered(records, pass, side) { batch.size > 0 }
}

// A sum's records are all in its partner's pool.
proof fn sum_is_of_one_pool(round: Round, side: Side, sum: Part) {
  require round.has_no_empty_group(), round.adds_up(side, sum)

  witness = round.groups(side.opposite())[sum.on(side.opposite())[0]][0]

  claim every at in sum.on(side) { round.is_like(side, at, witness) }

  prove every record in records_at(round.groups(side), sum.on(side)) {
    agree(record, witness, round.pass.equal)
  }
}

spec fn Round.is_like(self, side: Side, at: Int, witness: Record) -> Bool {
  0 <= at < @groups(side).size
    and every record in @groups(side)[at] { agree(record, witness, @pass.equal) }
}

proof fn alike_share_a_pool(round: Round, side: Side, a: Int, b: Int, witness: Record) {
  require round.has_no_empty_group(),
    round.is_like(side, a, witness),
    round.is_like(side, b, witness)

  claim round.pool_of(side, a).has(b)
  claim round.is_over_limit(side, a) == round.is_over_limit(side, b)

  prove agree(round.groups(side)[b][0], witness, round.pass.equal)
  prove every other in 0..round.groups(side).size {
    round.share_a_pool(side, a, other) == round.is_like(side, other, witness)
  }

  filter_same(
    range_list(0, round.groups(side).size),
    other => round.share_a_pool(side, a, other),
    other => round.share_a_pool(side, b, other),
  )
}

proof fn allowed_match_leaves_no_doubt(round: Round, found: Match) {
  require round.has_no_empty_group(), round.allows_match(found)

  claim found.pass == round.pass.name and round.leaves_no_doubt(found)

  if combined_side(round.pass) is some(side) {
    prove every own: Part {
      every other: Part {
        if round.is_only_way(own) and round.adds_up(side, other) and other.touches(own) {
          other == own
        }
      }
    } by {
      rival_sum_is_searched(round, side, own, other)
    }
  }
}

proof fn rival_sum_is_searched(round: Round, side: Side, own: Part, other: Part) {
  require round.has_no_empty_group(),
    round.is_fit(own),
    round.adds_up(side, other),
    other.touches(own)

  claim round.is_fit(other)

  sum_is_of_one_pool(round, side, own)
  witness = round.groups(side.opposite())[other.on(side.opposite())[0]][0]

  prove every a in own.on(side) {
    every b in other.on(side) {
      if round.is_like(side, a, witness) { not round.is_over_limit(side, b) }
    }
  } by {
    alike_share_a_pool(round, side, a, b, witness)
  }
}

proof fn sum_is_told_of(outcome: Outcome, round: Round, side: Side, sum: Part) {
  require round.has_no_empty_group(), round.adds_up(side, sum)
  require round.has_all_matches(outcome.matches), round.has_all_contests(outcome.contests)
  require round.has_all_unsearched(outcome.unsearched)

  claim outcome.tells_of(round, side, sum)

  if sum.on(side).first_where(at => round.is_over_limit(side, at)) is some(first) {
    sum_is_of_one_pool(round, side, sum)
    witness = round.groups(side.opposite())[sum.on(side.opposite())[0]][0]
    prove every at in sum.on(side) { round.pool_of(side, first).has(at) } by {
      alike_share_a_pool(round, side, first, at, witness)
    }

    pooled = records_at(round.groups(side), round.pool_of(side, first))
    prove every record in records_at(round.groups(side), sum.on(side)) {
      is_among(record, pooled) and ids_in(pooled).has(record.id)
    }
  }
}
