// The combinations that a pass can make from a few records of one pool.

part of pairing

// Which list a pass combines, and how many records a combination can have.
data Combining { side: Side, most: Int }

fn Pass.combining(self) -> Combining? {
  if @left is :combined_up_to(most) { return Combining { side: :left, most } }
  if @right is :combined_up_to(most) { return Combining { side: :right, most } }
  none
}

// The positions of its records, and where a partner's spans have to lie for it to fit.
data Combination { members: List<Int>, window: List<Span> }

// Every combination of the records at the pool's positions. `spans` has each record's own.
fn Combining.combinations(
  self,
  pool: [Int],
  spans: [List<Span>],
  tolerances: [Tolerance],
) -> List<Combination> {
  var combinations = List<Combination>()
  for members in take choices(pool, @most) {
    window = window_of(tolerances, @side, spans_together(members, spans, tolerances))
    combinations.push(Combination { members, window })
  }

  combinations
}

// The spans that these records would have as a totaled group.
fn spans_together(members: [Int], spans: [List<Span>], tolerances: [Tolerance]) -> List<Span> {
  List.filled_by(tolerances.size, axis => tolerances[axis].span_together(members, spans, axis))
}

fn Tolerance.span_together(self, members: [Int], spans: [List<Span>], axis: Size) -> Span {
  var span = spans[members[0]][axis]
  for at in 1..members.size {
    next = spans[members[at]][axis]
    span = match @measure {
      :amount => Span.point(span.low + next.low)
      :days => Span { low: min(span.low, next.low), high: max(span.high, next.high) }
    }
  }

  span
}

fn positions_below(size: Size) -> List<Int> { List.filled_by(size, at => at) }

// Returns none unless the pass combines, and the cluster has just one fit.
fn Cluster.sole_fit(self, pass: Pass) -> Match? {
  combining = try pass.combining()
  singles = if combining.side == :left { @left } else { @right }
  partners = if combining.side == :left { @right } else { @left }
  if not combining.is_sole_way(singles, partners, pass.tolerances) { return none }
  group = joined(singles, pass.tolerances)
  match combining.side {
    :left => Match.between(group, partners[0], pass)
    :right => Match.between(partners[0], group, pass)
  }
}

// Each record of a cluster is in a fit, so if no fit leaves one out, there's only one fit.
fn Combining.is_sole_way(
  self,
  singles: [Group],
  partners: [Group],
  tolerances: [Tolerance],
) -> Bool {
  if partners.size != 1 { return false }
  @combinations(positions_below(singles.size), singles.map(single => single.spans), tolerances)
    .all(each => each.members.size == singles.size or not is_inside(partners[0].spans, each.window))
}

fn joined(singles: [Group], tolerances: [Tolerance]) -> Group {
  from singles

  spans = singles.map(single => single.spans)
  Group {
    records: singles.flat_map(single => single.records),
    key: singles[0].key,
    spans: spans_together(positions_below(singles.size), spans, tolerances),
  }
}
