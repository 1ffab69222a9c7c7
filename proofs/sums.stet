// Lemmas for the promises that no sum is guessed or missed.

part of pairing

// A sum's records are all in its partner's pool.
proof fn sum_is_of_one_pool(round: Round, side: Side, sum: Part) {
  require round.has_no_empty_group(), round.adds_up(side, sum)

  witness = round.groups(side.opposite())[sum.on(side.opposite())[0]][0]

  claim every at in sum.on(side) { round.is_like(side, at, witness) }

  prove every record in records_at(round.groups(side), sum.on(side)) {
    agree(record, witness, round.pass.equal)
  }
}

spec fn Round.is_like(self, side: Side, at: Int, witness: Record) -> Bool {
  0 <= at < @groups(side).size
    and every record in @groups(side)[at] { agree(record, witness, @pass.equal) }
}

proof fn alike_share_a_pool(round: Round, side: Side, a: Int, b: Int, witness: Record) {
  require round.has_no_empty_group(),
    round.is_like(side, a, witness),
    round.is_like(side, b, witness)

  claim round.pool_of(side, a).has(b)
  claim round.is_over_limit(side, a) == round.is_over_limit(side, b)

  prove agree(round.groups(side)[b][0], witness, round.pass.equal)
  prove every other in 0..round.groups(side).size {
    round.share_a_pool(side, a, other) == round.is_like(side, other, witness)
  }

  filter_same(
    range_list(0, round.groups(side).size),
    other => round.share_a_pool(side, a, other),
    other => round.share_a_pool(side, b, other),
  )
}

proof fn allowed_match_leaves_no_doubt(round: Round, found: Match) {
  require round.has_no_empty_group(), round.allows_match(found)

  claim found.pass == round.pass.name and round.leaves_no_doubt(found)

  if combined_side(round.pass) is some(side) {
    prove every own: Part {
      every other: Part {
        if round.is_only_way(own) and round.adds_up(side, other) and other.touches(own) {
          other == own
        }
      }
    } by {
      rival_sum_is_searched(round, side, own, other)
    }
  }
}

proof fn rival_sum_is_searched(round: Round, side: Side, own: Part, other: Part) {
  require round.has_no_empty_group(),
    round.is_fit(own),
    round.adds_up(side, other),
    other.touches(own)

  claim round.is_fit(other)

  sum_is_of_one_pool(round, side, own)
  witness = round.groups(side.opposite())[other.on(side.opposite())[0]][0]

  prove every a in own.on(side) {
    every b in other.on(side) {
      if round.is_like(side, a, witness) { not round.is_over_limit(side, b) }
    }
  } by {
    alike_share_a_pool(round, side, a, b, witness)
  }
}

proof fn sum_is_told_of(outcome: Outcome, round: Round, side: Side, sum: Part) {
  require round.has_no_empty_group(), round.adds_up(side, sum)
  require round.has_all_matches(outcome.matches), round.has_all_contests(outcome.contests)
  require round.has_all_unsearched(outcome.unsearched)

  claim outcome.tells_of(round, side, sum)

  if sum.on(side).first_where(at => round.is_over_limit(side, at)) is some(first) {
    sum_is_of_one_pool(round, side, sum)
    witness = round.groups(side.opposite())[sum.on(side.opposite())[0]][0]
    prove every at in sum.on(side) { round.pool_of(side, first).has(at) } by {
      alike_share_a_pool(round, side, first, at, witness)
    }

    pooled = records_at(round.groups(side), round.pool_of(side, first))
    prove every record in records_at(round.groups(side), sum.on(side)) {
      is_among(record, pooled) and ids_in(pooled).has(record.id)
    }
  }
}
