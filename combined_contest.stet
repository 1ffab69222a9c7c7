// Who is whose candidate or rival in a contest of a pass that combines. The combinations are made
// again for each question, since keeping them could take thousands of times the records' memory.

part of pairing

fn Contest.combined_candidates(
  self,
  combining: Combining,
  side: Side,
  at: Int,
) -> List<List<Text>> {
  all = @combinations(combining)
  if side == combining.side {
    @partners_with(combining, all, Set.of([at])).map(other => @contenders(side.other())[other])
  } else {
    @ids_of_each(combining, @fitting_any(combining, all, [at]))
  }
}

fn Contest.combined_rivals(self, combining: Combining, side: Side, at: Int) -> List<List<Text>> {
  all = @combinations(combining)
  if side == combining.side {
    fitting = @fitting_any(combining, all, @partners_with(combining, all, Set.of([at])))
    @ids_of_each(combining, fitting.filter(members => not members.has(at)))
  } else {
    records = Set.of(@fitting_any(combining, all, [at]).flat_map(members => members))
    @partners_with(combining, all, records)
      .filter(other => other != at)
      .map(other => @contenders(side)[other])
  }
}

// A contest's combined records are all of one pool.
fn Contest.combinations(self, combining: Combining) -> List<Combination> {
  spans = @spans(combining.side)
  combining.combinations(positions_below(spans.size), spans, @tolerances)
}

// The partners that are in a fit with any of these records, in order.
fn Contest.partners_with(
  self,
  combining: Combining,
  all: [Combination],
  records: Set<Int>,
) -> List<Size> {
  windows = all.filter(each => each.members.any(at => records.has(at))).map(each => each.window)
  @lookup(combining.side.other()).index.inside_any(windows, widths_of(@tolerances))
}

// The members of each combination that fits any of these partners.
fn Contest.fitting_any(
  self,
  combining: Combining,
  all: [Combination],
  partners: [Size],
) -> List<List<Int>> {
  spans = @spans(combining.side.other())
  entries = partners.map(position => Entry { position, spans: spans[position] })
  tree = Tree(entries, widths_of(@tolerances))
  all.filter(each => tree.has_inside(each.window)).map(each => each.members)
}

fn Contest.ids_of_each(self, combining: Combining, combinations: [List<Int>]) -> List<List<Text>> {
  combinations.map(members => members.flat_map(at => @contenders(combining.side)[at])).sorted()
}
