// Pairs two lists of records through an ordered table of matching rules, from strict to loose, and
// refuses to guess between rivals.

pub module
must not panic
must terminate

// The code.
part record, pass, tolerance, outcome, checks, groups, search/candidates, clusters, decide
part pools, combinations, contest, combined_contest, answers

// What it's proved to do.
part rules, combined_rules, mistakes, promises

// How that's proved: for any pass, for one that combines, and for the promises.
part proofs/checks, proofs/fields, proofs/order, proofs/places, proofs/grouping, proofs/summaries
part proofs/candidates, proofs/clusters, proofs/contests, proofs/settling, proofs/remaining
part proofs/extents, proofs/pools, proofs/outlines, proofs/fits, proofs/combined_contests
part proofs/answers
part proofs/strangers, proofs/totals, proofs/floors, proofs/sums

import time { Date }
import ./search/choices { Choice, choice_count, choices, has_more_choices, is_choice, rises }
import ./search/index { Index, is_in_order }
import ./search/spans { Span, is_inside, lies_inside }
import ./search/tree { Entry, Tree, most_in_leaf, most_levels }

// One of the two lists.
pub type Side = left | right

// Runs the passes in order, each over the records that no earlier one has matched or contested.
// The order of the records makes no difference to the outcome.
pub fn pair(left: [Record], right: [Record], passes: [Pass]) -> Outcome fails Problem {
  spec input = Input { left: borrowed(left), right: borrowed(right), passes }
  spec start = Remaining.at_start(left, right)
  spec rounds = start.rounds(passes)
  spec end = start.after_all(passes)

  // Input is refused if it has a mistake, and only for a mistake that it has.
  claim if fails problem { input.has(problem) }
  claim if succeeds {
    every problem: Problem { not input.has(problem) }
  }

  // Each record is in exactly one place, and the outcome has no other ids.
  claim if succeeds {
    every id: Text {
      result.places(:left, id) == Int(left.any(record => record.id == id))
        and result.places(:right, id) == Int(right.any(record => record.id == id))
    }
  }

  // Each match is between sole candidates among the records that earlier passes left, and has its
  // pass's name and the true residuals. In a pass that combines, it's a fit that's the only way.
  claim if succeeds {
    every found in result.matches {
      any round in rounds { round.allows_match(found) }
    }
  }

  // Each contest has just the groups that chains of candidates join in its pass.
  claim if succeeds {
    every contest in result.contests {
      any round in rounds { round.allows_contest(contest) }
    }
  }

  // Nothing is passed over. Candidates are matched or contested in the first pass that finds them.
  claim if succeeds {
    every round in rounds {
      round.has_all_matches(result.matches) and round.has_all_contests(result.contests)
    }
  }

  // A pool is reported as unsearched if, and only if, it has too many combinations.
  claim if succeeds {
    every pool in result.unsearched {
      any round in rounds { round.allows_unsearched(pool) }
    }
  }

  claim if succeeds {
    every round in rounds { round.has_all_unsearched(result.unsearched) }
  }

  // The leftovers are the records that had no candidate in any pass, in order of id.
  claim if succeeds {
    result.leftovers.left == ids_in(end.left) and result.leftovers.right == ids_in(end.right)
  }

  check_passes(passes)
  check_combining(passes)
  check_floors(passes)
  lefts = in_id_order(left, :left)
  rights = in_id_order(right, :right)
  proof sorting_keeps_mistakes(input, Input { left: lefts, right: rights, passes })
  pair_in_order(lefts, rights, passes)
}

fn pair_in_order(
  take left: List<read Record>,
  take right: List<read Record>,
  passes: [Pass],
) -> Outcome fails Problem {
  proved require ids_rise(left), ids_rise(right)

  spec input = Input { left: old left, right: old right, passes }
  spec start = Remaining { left: old left, right: old right }
  spec end = start.after_all(passes)

  claim if fails problem { problem.is_of_fields() and input.has(problem) }
  claim if succeeds { input.has_sound_fields() }
  claim if succeeds {
    are_results_of(result.matches, result.contests, start.rounds(passes))
  }

  claim if succeeds { are_notices_of(result.unsearched, start.rounds(passes)) }

  claim if succeeds {
    result.leftovers.left == ids_in(end.left) and result.leftovers.right == ids_in(end.right)
  }

  claim if succeeds {
    every id: Text {
      result.places(:left, id) == count_id(old left, id)
        and result.places(:right, id) == count_id(old right, id)
    }
  }

  var progress = Progress { left, right }
  check_fields(progress.left, progress.right, passes)
  proof sound_fields_suit(input)
  for at, pass in passes {
    // What remains is just what the rules say of the passes so far.
    invariant identical(progress.remaining(), start.after_all(passes[..at]))

    // So is what's decided.
    invariant are_results_of(progress.matches, progress.contests, start.rounds(passes[..at]))

    // So are the pools that weren't searched.
    invariant are_notices_of(progress.unsearched, start.rounds(passes[..at]))

    // What the checks found of all the records is still true of the remaining ones.
    invariant progress.remaining().suit(passes)

    spec before = progress
    proof the_rest_suit(before.remaining(), passes, at)
    progress.apply(pass)
    proof one_more_round(
      before,
      progress,
      start.rounds(passes[..at]),
      before.remaining().round(pass),
    )
  }

  Outcome {
    matches: progress.matches,
    contests: progress.contests,
    unsearched: progress.unsearched,
    leftovers: Leftovers { left: ids_of(progress.left), right: ids_of(progress.right) },
  }
}

// Runs one more pass. The records that remain stay in order of id.
fn Progress.apply(edit self, pass: Pass) {
  proved require ids_rise(@left), ids_rise(@right)
  proved require all_suit(@left, pass, :left), all_suit(@right, pass, :right)

  spec before = (old self).remaining()
  spec round = before.round(pass)

  claim identical(@remaining(), before.after(pass)) and ids_rise(@left) and ids_rise(@right)
  claim @adds_round(old self, round) and @adds_notices(old self, round)
  claim every side: Side {
    every id: Text { @places(side, id) == (old self).places(side, id) }
  }

  left = take_groups(edit @left, pass, :left)
  right = take_groups(edit @right, pass, :right)
  decided = decide(left, right, pass)
  proof remaining_is_one_place(decided)
  @matches.append(decided.matches)
  @contests.append(decided.contests)
  @unsearched.append(decided.unsearched)
  @left.append(decided.left)
  @right.append(decided.right)
  @left.sort_by(record => record.id[..])
  @right.sort_by(record => record.id[..])
  proof sorting_restores_order(before.left, @left, round, :left)
  proof sorting_restores_order(before.right, @right, round, :right)
}
