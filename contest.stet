// Records that a pass couldn't pair without guessing. answers.stet says who is whose rival.

part of pairing

// A contest holds every candidate of each of its contenders, and no later pass sees any of them.
// A contender is a list of ids, which has more than one only if the pass totaled its records.
// Each combined record is a contender of its own.
pub type Contest {
  // The name of the pass.
  pub readonly pass: Text,
  pub readonly left: List<List<Text>>,
  pub readonly right: List<List<Text>>,
  // Candidates are worked out from these on request, since n records can make n * n pairs.
  tolerances: List<Tolerance>,
  combining: Combining?,
  left_lookup: Lookup,
  right_lookup: Lookup,
}
  claim @left_lookup.is_for(@left, @tolerances) and @right_lookup.is_for(@right, @tolerances)
  claim if @combining is some(combining) {
    are_single_spans(
      if combining.side == :left { @left_lookup.index.spans } else { @right_lookup.index.spans },
      @tolerances,
    )
  }

Contest is Equal

// Finds one side's contenders by a record's id, or by their spans.
data Lookup { positions: Map<Text, Size>, index: Index }

// The groups are on `side`, and will be looked up by the other list's, which are `others`.
fn Lookup.new(
  side: Side,
  contenders: [List<Text>],
  groups: [Group],
  others: [Group],
  tolerances: [Tolerance],
) -> Lookup {
  proved require contenders.size == groups.size, have_spans(groups, tolerances)
  proved require have_spans(others, tolerances)

  claim result.is_for(contenders, tolerances)
  claim every at, group in groups { identical(result.index.spans[at], group.spans) }

  windows = others.map(other => window_of(tolerances, side.other(), other.spans))
  Lookup {
    positions: positions_by_id(contenders),
    index: Index(
      groups.map(group => group.spans),
      tolerances.size,
      windows.map(window => window[..]),
    ),
  }
}

fn positions_by_id(contenders: [List<Text>]) -> Map<Text, Size> {
  claim locates(result, contenders)

  var positions = Map<Text, Size>()
  for at, ids in contenders {
    spec before = positions
    for done, id in ids {
      invariant every each: Text {
        positions.get(each)
          == if not before.has(each) and ids[..done].has(each) { at } else { before.get(each) }
      }

      _ = positions.get_or_insert(id, at)
    }
  }

  positions
}

fn Contest.among(cluster: Cluster, pass: Pass) -> Contest {
  proved require are_summaries(cluster.left, pass), are_summaries(cluster.right, pass)
  proved require cluster.suits(pass)

  claim result.is_among(cluster, pass)
  claim every side: Side {
    every id: Text {
      result.places(side, id) == count_in_groups(cluster.groups(side), id)
    }
  }

  left = cluster.left.map(group => ids_of(group.records))
  right = cluster.right.map(group => ids_of(group.records))
  left_lookup = Lookup(:left, left, cluster.left, cluster.right, pass.tolerances)
  right_lookup = Lookup(:right, right, cluster.right, cluster.left, pass.tolerances)
  prove identical(left_lookup.index.spans, spans_of(cluster.left))
  prove identical(right_lookup.index.spans, spans_of(cluster.right))
  prove every side: Side {
    if combined_side(pass) == side {
      are_single_spans(spans_of(cluster.groups(side)), pass.tolerances)
    }
  } by {
    singles_have_single_spans(cluster.groups(side), pass)
  }

  Contest {
    pass: pass.name,
    left,
    right,
    tolerances: pass.tolerances,
    combining: pass.combining(),
    left_lookup,
    right_lookup,
  }
}

fn Contest.position_of(self, side: Side, id: Str) -> Size? {
  claim result == @listed(side).find_where(ids => ids.has(id))

  @lookup(side).positions.get(id)
}

fn Contest.contenders(self, side: Side) -> [List<Text>] {
  if side == :left { @left } else { @right }
}

fn Contest.lookup(self, side: Side) -> read Lookup {
  if side == :left { @left_lookup } else { @right_lookup }
}

fn Contest.spans(self, side: Side) -> [List<Span>] { @lookup(side).index.spans }

fn Side.other(self) -> Side {
  if self == :left { :right } else { :left }
}
