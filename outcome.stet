// What pairing returns. Records are named by their ids, and each list of ids is sorted.

part of pairing

// Every record is in exactly one match, one contest or the leftovers. Matches and contests are in
// the order of their passes, and then of their first left ids.
pub data Outcome {
  matches: List<Match>,
  contests: List<Contest>,
  leftovers: Leftovers,
  // These are only notices, in the order of their passes and then of their first ids.
  unsearched: List<Unsearched> = [],
}

// Records that were each other's sole candidates in the pass of this name.
pub data Match { pass: Text, left: List<Text>, right: List<Text>, residuals: List<Residual> }

// The right total minus the left one, or the number of days from the left date to the right one.
// If groups have several dates, it's the widest gap, or the positive one if two are as wide.
pub data Residual { field: Text, difference: Int }

// Returns none if the match's pass has no tolerance for the field.
pub fn Match.residual(self, field: Str) -> Int? {
  claim match result {
    some(difference) => @residuals.has(Residual { field, difference })
    none => every residual in @residuals { residual.field != field }
  }

  @residuals.first_where(residual => residual.field == field)?.difference
}

// The records that had no candidate in any pass.
pub data Leftovers { left: List<Text>, right: List<Text> }

// A pool that sat out the pass of this name, because it has too many combinations to search.
pub data Unsearched { pass: Text, side: Side, ids: List<Text> }

fn Match.between(left: Group, right: Group, pass: Pass) -> Match {
  proved require left.is_summary(pass), right.is_summary(pass)
  proved require fits(left, right, pass.tolerances)

  claim result.reports(left.records, right.records, pass)
  claim every id: Text {
    result.places(:left, id) == count_id(left.records, id)
      and result.places(:right, id) == count_id(right.records, id)
  }

  residuals = List.filled_by(pass.tolerances.size, at => Residual {
    field: pass.tolerances[at].field,
    difference: Int(widest_difference(left.spans[at], right.spans[at])),
  })

  Match { pass: pass.name, left: ids_of(left.records), right: ids_of(right.records), residuals }
}

// How many times the outcome names this id of this side.
pub spec fn Outcome.places(self, side: Side, id: Str) -> Int {
  leftovers = if side == :left { @leftovers.left } else { @leftovers.right }
  @matches.sum(found => found.places(side, id))
    + @contests.sum(contest => contest.places(side, id))
    + leftovers.count_of(id)
}

pub spec fn Match.places(self, side: Side, id: Str) -> Int {
  if side == :left { @left.count_of(id) } else { @right.count_of(id) }
}

pub spec fn Contest.places(self, side: Side, id: Str) -> Int {
  if side == :left {
    @left.sum(ids => ids.count_of(id))
  } else {
    @right.sum(ids => ids.count_of(id))
  }
}
