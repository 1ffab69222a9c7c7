// Records that a pass couldn't pair without guessing, and who is whose rival among them.

part of pairing

// A contest holds every candidate of each of its contenders, and no later pass sees any of them.
// A contender is a list of ids, which has more than one only if the pass totaled its records.
// Each combined record is a contender of its own.
pub type Contest {
  // The name of the pass.
  pub readonly pass: Text,
  pub readonly left: List<List<Text>>,
  pub readonly right: List<List<Text>>,
  // Candidates are worked out from these on request, since n records can make n * n pairs.
  tolerances: List<Tolerance>,
  combining: Combining?,
  left_lookup: Lookup,
  right_lookup: Lookup,
}
  claim @left_lookup.is_for(@left, @tolerances) and @right_lookup.is_for(@right, @tolerances)
  claim if @combining is some(combining) {
    are_single_spans(
      if combining.side == :left { @left_lookup.index.spans } else { @right_lookup.index.spans },
      @tolerances,
    )
  }

Contest is Equal

// Finds one side's contenders by a record's id, or by their spans.
data Lookup { positions: Map<Text, Size>, index: Index }

// The groups are on `side`, and will be looked up by the other list's, which are `others`.
fn Lookup.new(
  side: Side,
  contenders: [List<Text>],
  groups: [Group],
  others: [Group],
  tolerances: [Tolerance],
) -> Lookup {
  proved require contenders.size == groups.size, have_spans(groups, tolerances)
  proved require have_spans(others, tolerances)

  claim result.is_for(contenders, tolerances)
  claim every at, group in groups { identical(result.index.spans[at], group.spans) }

  windows = others.map(other => window_of(tolerances, side.other(), other.spans))
  Lookup {
    positions: positions_by_id(contenders),
    index: Index(
      groups.map(group => group.spans),
      tolerances.size,
      windows.map(window => window[..]),
    ),
  }
}

fn positions_by_id(contenders: [List<Text>]) -> Map<Text, Size> {
  claim locates(result, contenders)

  var positions = Map<Text, Size>()
  for at, ids in contenders {
    spec before = positions
    for done, id in ids {
      invariant every each: Text {
        positions.get(each)
          == if not before.has(each) and ids[..done].has(each) { at } else { before.get(each) }
      }

      _ = positions.get_or_insert(id, at)
    }
  }

  positions
}

fn Contest.among(cluster: Cluster, pass: Pass) -> Contest {
  proved require are_summaries(cluster.left, pass), are_summaries(cluster.right, pass)
  proved require cluster.suits(pass)

  claim result.is_among(cluster, pass)
  claim every side: Side {
    every id: Text {
      result.places(side, id) == count_in_groups(cluster.groups(side), id)
    }
  }

  left = cluster.left.map(group => ids_of(group.records))
  right = cluster.right.map(group => ids_of(group.records))
  left_lookup = Lookup(:left, left, cluster.left, cluster.right, pass.tolerances)
  right_lookup = Lookup(:right, right, cluster.right, cluster.left, pass.tolerances)
  prove identical(left_lookup.index.spans, spans_of(cluster.left))
  prove identical(right_lookup.index.spans, spans_of(cluster.right))
  prove every side: Side {
    if combined_side(pass) == side {
      are_single_spans(spans_of(cluster.groups(side)), pass.tolerances)
    }
  } by {
    singles_have_single_spans(cluster.groups(side), pass)
  }

  Contest {
    pass: pass.name,
    left,
    right,
    tolerances: pass.tolerances,
    combining: pass.combining(),
    left_lookup,
    right_lookup,
  }
}

// The contenders on the other side that this record, or its group, could be matched with. For a
// partner in a pass that combines, they're the combinations that fit it. Returns none if the record
// isn't in this contest.
pub fn Contest.candidates(self, side: Side, id: Str) -> List<List<Text>>? {
  claim match @listed(side).find_where(ids => ids.has(id)) {
    some(at) => result is some(found) and @are_candidates_of(side, at, found)
    none => result is none
  }

  at = try @position_of(side, id)
  if @combining is some(combining) { return @combined_candidates(combining, side, at) }
  @candidate_positions(side, at).map(other => @contenders(side.other())[other])
}

// The other contenders on this record's own side that could be matched with one of its candidates.
// For a combined record, they're the combinations without it that fit one of its partners. For a
// partner, they're those whose fits share a record with one of its own. Returns none if the record
// isn't in this contest.
pub fn Contest.rivals(self, side: Side, id: Str) -> List<List<Text>>? {
  claim match @listed(side).find_where(ids => ids.has(id)) {
    some(at) => result is some(found) and @are_rivals_of(side, at, found)
    none => result is none
  }

  at = try @position_of(side, id)
  if @combining is some(combining) { return @combined_rivals(combining, side, at) }
  @rival_positions(side, at).map(other => @contenders(side)[other])
}

fn Contest.position_of(self, side: Side, id: Str) -> Int? {
  claim result == @listed(side).find_where(ids => ids.has(id))

  @lookup(side).positions.get(id)
}

// All of a contest's contenders agree on the equal fields, so only the tolerances are left to test.
fn Contest.candidate_positions(self, side: Side, at: Int) -> List<Size> {
  proved require 0 <= at < @contenders(side).size, @combining is none

  claim result == @linked_to(side, at)

  positions = @lookup(side.other()).index.inside(@window(side, at))
  prove every other in positions { @links(side, at, other) and @linked_to(side, at).has(other) }
  prove every other in @linked_to(side, at) { positions.has(other) }
  proof same_members_sorted(positions, @linked_to(side, at), (a, b) => a < b)
  positions
}

// The candidates of this contender's candidates, apart from itself.
fn Contest.rival_positions(self, side: Side, at: Int) -> List<Size> {
  proved require 0 <= at < @contenders(side).size, @combining is none

  claim result == @competing_with(side, at)

  windows = @candidate_positions(side, at).map(candidate => @window(side.other(), candidate))
  reached = @lookup(side).index.inside_any(windows)
  positions = reached.filter(other => other != at)
  prove every other in 0..@contenders(side).size {
    reached.has(other) == any candidate in @linked_to(side, at) { @links(side, other, candidate) }
  }

  prove every other in 0..@contenders(side).size {
    positions.has(other) == @are_rivals(side, at, other)
  }

  prove every other in positions { @competing_with(side, at).has(other) }
  prove every other in @competing_with(side, at) { positions.has(other) }
  proof same_members_sorted(positions, @competing_with(side, at), (a, b) => a < b)
  positions
}

fn Contest.window(self, side: Side, at: Int) -> List<Span> {
  proved require 0 <= at < @contenders(side).size, @combining is none

  claim result.size == @tolerances.size
  claim every other, spans in @spans(side.other()) {
    lies_inside(spans, result) == @links(side, at, other)
  }

  window_of(@tolerances, side, @spans(side)[at])
}

fn Contest.contenders(self, side: Side) -> [List<Text>] {
  if side == :left { @left } else { @right }
}

fn Contest.lookup(self, side: Side) -> read Lookup {
  if side == :left { @left_lookup } else { @right_lookup }
}

fn Contest.spans(self, side: Side) -> [List<Span>] { @lookup(side).index.spans }

fn Side.other(self) -> Side {
  if self == :left { :right } else { :left }
}
