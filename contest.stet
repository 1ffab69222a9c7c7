// Records that a pass couldn't pair without guessing, and who is whose rival among them.

part of pairing

// A contest holds every candidate of each of its contenders, and no later pass sees any of them.
// A contender is a list of ids, which has more than one only if the pass grouped its records.
pub type Contest {
  // The name of the pass.
  pub readonly pass: Text,
  pub readonly left: List<List<Text>>,
  pub readonly right: List<List<Text>>,
  // Candidates are worked out from these on request, since n records can make n * n pairs.
  tolerances: List<Tolerance>,
  left_spans: List<List<Span>>,
  right_spans: List<List<Span>>,
}
  claim @left_spans.size == @left.size and @right_spans.size == @right.size
  claim every spans in @left_spans { are_spans_for(spans, @tolerances) }
  claim every spans in @right_spans { are_spans_for(spans, @tolerances) }

Contest is Equal

fn Contest.among(cluster: Cluster, pass: Pass) -> Contest {
  proved require are_summaries(cluster.left, pass), are_summaries(cluster.right, pass)

  claim result.is_among(cluster, pass)
  claim every side: Side {
    every id: Text {
      result.places(side, id) == count_in_groups(cluster.groups(side), id)
    }
  }

  Contest {
    pass: pass.name,
    left: cluster.left.map(group => ids_of(group.records)),
    right: cluster.right.map(group => ids_of(group.records)),
    tolerances: pass.tolerances,
    left_spans: cluster.left.map(group => group.spans),
    right_spans: cluster.right.map(group => group.spans),
  }
}

// The contenders on the other side that this record, or its group, could be matched with. Returns
// none if the record isn't in this contest.
pub fn Contest.candidates(self, side: Side, id: Str) -> List<List<Text>>? {
  claim match @listed(side).find_where(ids => ids.has(id)) {
    some(at) => result is some(found) and found == @chosen(side.opposite(), @linked_to(side, at))
    none => result is none
  }

  at = try @position_of(side, id)
  @candidate_positions(side, at).map(other => @contenders(side.other())[other])
}

// The other contenders on this record's own side that could be matched with one of its candidates.
// Returns none if the record isn't in this contest.
pub fn Contest.rivals(self, side: Side, id: Str) -> List<List<Text>>? {
  claim match @listed(side).find_where(ids => ids.has(id)) {
    some(at) => result is some(found) and found == @chosen(side, @competing_with(side, at))
    none => result is none
  }

  at = try @position_of(side, id)
  wanted = @candidate_positions(side, at)
  var rivals = List<List<Text>>()
  for other, ids in @contenders(side) {
    invariant rivals
      == @chosen(side, range_list(0, other).filter(each => @are_rivals(side, at, each)))

    window = @window(side, other)
    prove @are_rivals(side, at, other)
      == (other != at and any candidate in wanted { @links(side, other, candidate) })
    if other != at and wanted.any(candidate => is_inside(@spans(side.other())[candidate], window)) {
      rivals.push(ids)
    }
  }

  rivals
}

fn Contest.position_of(self, side: Side, id: Str) -> Int? {
  claim result == @listed(side).find_where(ids => ids.has(id))

  @contenders(side).find_where(ids => ids.any(each => each == id))
}

// All of a contest's contenders agree on the equal fields, so only the tolerances are left to test.
fn Contest.candidate_positions(self, side: Side, at: Int) -> List<Int> {
  proved require 0 <= at < @contenders(side).size

  claim result == @linked_to(side, at)

  window = @window(side, at)
  var positions = List<Int>()
  for other, spans in @spans(side.other()) {
    invariant positions == range_list(0, other).filter(each => @links(side, at, each))

    if is_inside(spans, window) { positions.push(other) }
  }

  positions
}

fn Contest.window(self, side: Side, at: Int) -> List<Span> {
  proved require 0 <= at < @contenders(side).size

  claim result.size == @tolerances.size
  claim every other, spans in @spans(side.other()) {
    lies_inside(spans, result) == @links(side, at, other)
  }

  window_of(@tolerances, side, @spans(side)[at])
}

fn Contest.contenders(self, side: Side) -> [List<Text>] {
  if side == :left { @left } else { @right }
}

fn Contest.spans(self, side: Side) -> [List<Span>] {
  if side == :left { @left_spans } else { @right_spans }
}

fn Side.other(self) -> Side {
  if self == :left { :right } else { :left }
}
