// Who is whose candidate or rival in a contest. An answer is worked out as positions, and named
// last. A position is that of a contender or, on a side that's combined, of a combination in
// `fits`.

part of pairing

// The contenders on the other side that this record, or its group, could be matched with. For a
// partner in a pass that combines, they're the combinations that fit it. Returns none if the record
// isn't in this contest.
pub fn Contest.candidates(self, side: Side, id: Str) -> List<List<Text>>? {
  claim match @listed(side).find_where(ids => ids.has(id)) {
    some(at) => result is some(found) and @are_candidates_of(side, at, found)
    none => result is none
  }

  at = try @position_of(side, id)
  fits = @make_fits()
  @named(side.other(), @candidate_positions(side, at, fits), fits)
}

// The other contenders on this record's own side that could be matched with one of its candidates.
// For a combined record, they're the combinations without it that fit one of its partners. For a
// partner, they're those whose fits share a record with one of its own. Returns none if the record
// isn't in this contest.
pub fn Contest.rivals(self, side: Side, id: Str) -> List<List<Text>>? {
  claim match @listed(side).find_where(ids => ids.has(id)) {
    some(at) => result is some(found) and @are_rivals_of(side, at, found)
    none => result is none
  }

  at = try @position_of(side, id)
  fits = @make_fits()
  @named(side, @rival_positions(side, at, @candidate_positions(side, at, fits), fits), fits)
}

// One contender, with the answers that `candidates` and `rivals` give for it.
pub data Standing { ids: List<Text>, candidates: List<List<Text>>, rivals: List<List<Text>> }

// Every contender on this side, in order. In a contest of a pass that combines, this is far quicker
// than asking about each of them.
pub fn Contest.standings(self, side: Side) -> List<Standing> {
  claim @are_standings_of(side, result)

  fits = @make_fits_for_all(side)
  List.filled_by(@contenders(side).size, at => {
    candidates = @candidate_positions(side, at, fits)
    Standing {
      ids: @contenders(side)[at],
      candidates: @named(side.other(), candidates, fits),
      rivals: @named(side, @rival_positions(side, at, candidates, fits), fits),
    }
  })
}

// All of a contest's contenders agree on the equal fields, so only the tolerances are left to test.
fn Contest.candidate_positions(self, side: Side, at: Size, fits: Fits?) -> List<Size> {
  proved require at < @contenders(side).size, @answers_from(fits)

  claim @are_candidates_at(side, at, result, fits)

  positions = match fits {
    none => @lookup(side.other()).index.inside(@window(side, at))
    some(made) if made.side == side => @partners_of(made, [at])
    some(made) => return @fitting(made, at)
  }

  proof are_all_candidates(self, side, at, positions)
  positions
}

// The candidates of this contender's candidates, apart from itself.
fn Contest.rival_positions(
  self,
  side: Side,
  at: Size,
  candidates: [Size],
  fits: Fits?,
) -> List<Size> {
  proved require at < @contenders(side).size, @answers_from(fits)
  proved require @are_candidates_at(side, at, candidates, fits)

  claim @are_rivals_at(side, at, result, fits)

  var rivals = match fits {
    none => @lookup(side).index.inside_any(candidates.map(other => @window(side.other(), other)))
    some(made) if made.side == side => return @fitting_without(made, at, candidates)
    some(made) => @partners_of(made, @records_fitting(made, at, candidates))
  }

  prove every other in 0..@contenders(side).size {
    rivals.has(other) == any shared in @linked_to(side, at) { @links(side, other, shared) }
  }

  rivals.retain(other => other != at)
  proof are_all_rivals(self, side, at, rivals)
  rivals
}

fn Contest.named(self, side: Side, positions: [Size], fits: Fits?) -> List<List<Text>> {
  proved require @answers_from(fits), @are_positions(side, positions, fits)

  claim @are_names_of(side, positions, result, fits)

  if fits is some(made) and made.side == side {
    return positions.map(at => @member_ids(side, made.combinations[at].members)).sorted()
  }

  contenders = @contenders(side)
  positions.map(at => contenders[at])
}

fn Contest.member_ids(self, side: Side, members: [Int]) -> List<Text> {
  proved require are_in_range(members, @contenders(side).size)

  claim result == @ids_at(side, members)

  var ids = List<Text>()
  for at in members { ids.extend(@contenders(side)[at]) }

  ids
}

fn Contest.window(self, side: Side, at: Int) -> List<Span> {
  proved require 0 <= at < @contenders(side).size, @combining is none

  claim result.size == @tolerances.size
  claim every other, spans in @spans(side.other()) {
    lies_inside(spans, result) == @links(side, at, other)
  }

  window_of(@tolerances, side, @spans(side)[at])
}
