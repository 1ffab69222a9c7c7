// The combinations that a pass can make from a few records of one pool.

part of pairing

// Which list a pass combines, and how many records a combination can have.
data Combining { side: Side, most: Int }

fn Pass.combining(self) -> Combining? {
  claim match result {
    some(combining) => combining.is_of(self)
    none => combined_side(self) is none
  }

  if @left is :combined_up_to(most) { return Combining { side: :left, most } }
  if @right is :combined_up_to(most) { return Combining { side: :right, most } }
  none
}

// The combined list's groups, each of which is a single record, and then the other list's.
fn Combining.singles_and_partners(self, left: [Group], right: [Group]) -> ([Group], [Group]) {
  from left, right

  if @side == :left { (left, right) } else { (right, left) }
}

// The positions of its records, and where a partner's spans have to lie for it to fit.
data Combination { members: List<Int>, window: List<Span> }

// Every combination of the records at the pool's positions. `spans` has each record's own.
fn Combining.combinations(
  self,
  pool: [Int],
  spans: [List<Span>],
  tolerances: [Tolerance],
) -> List<Combination> {
  proved require rises(pool), are_in_range(pool, spans.size), are_single_spans(spans, tolerances)

  claim every each in result {
    is_choice(each.members, pool, @most) and each.has_window(@side, spans, tolerances)
  }

  claim every choice: Choice {
    if is_choice(choice.members, pool, @most) {
      any each in result { each.members == choice.members }
    }
  }

  var combinations = List<Combination>()
  for members in take choices(pool, @most) {
    combinations.push(Combination(members, @side, spans, tolerances))
  }

  combinations
}

fn Combination.new(
  take members: List<Int>,
  side: Side,
  spans: [List<Span>],
  tolerances: [Tolerance],
) -> Combination {
  proved require members.size > 0, are_in_range(members, spans.size)
  proved require are_single_spans(spans, tolerances)

  claim result.members == old members and result.has_window(side, spans, tolerances)

  // The spans become the window in place, since a second list would slow every combination.
  var window = spans_together(members, spans, tolerances)
  for axis, tolerance in tolerances { window[axis] = tolerance.window(side, window[axis]) }

  Combination { members, window }
}

// The spans that these records would have as a totaled group.
fn spans_together(members: [Int], spans: [List<Span>], tolerances: [Tolerance]) -> List<Span> {
  proved require members.size > 0, are_in_range(members, spans.size)
  proved require are_single_spans(spans, tolerances)

  claim are_spans_for(result, tolerances)
  claim every axis, span in result {
    extent_of(members, spans, axis, tolerances[axis].measure).equals(span)
  }

  List.filled_by(tolerances.size, axis => {
    measure = tolerances[axis].measure
    var span = spans[members[0]][axis]
    for at in 1..members.size {
      invariant at * Int.min_value() <= span.low <= span.high <= at * Int.max_value()

      span = measure.extended(span, spans[members[at]][axis])
    }

    span
  })
}

fn positions_below(size: Size) -> List<Int> {
  claim result == range_list(0, size)

  List.filled_by(size, at => at)
}

// Returns none unless the pass combines, and the cluster has just one fit.
fn Cluster.sole_fit(self, pass: Pass) -> Match? {
  proved require @is_contested(), @suits(pass)
  proved require are_summaries(@left, pass), are_summaries(@right, pass)

  claim (result is not none) == @has_one_fit(pass)
  claim if result is some(found) {
    found.reports(all_records(@left), all_records(@right), pass) and every id: Text {
      found.places(:left, id) == count_in_groups(@left, id)
        and found.places(:right, id) == count_in_groups(@right, id)
    }
  }

  combining = try pass.combining()
  (singles, partners) = combining.singles_and_partners(@left, @right)
  proof singles_have_single_spans(singles, pass)
  if not combining.fits_only_whole(singles, partners, pass.tolerances) { return none }
  group = joined(singles, pass)
  proof one_group_is_all(partners)
  match combining.side {
    :left => Match.between(group, partners[0], pass)
    :right => Match.between(partners[0], group, pass)
  }
}

// Whether there's one partner, which these records fit all together, and in no other way.
fn Combining.fits_only_whole(
  self,
  singles: [Group],
  partners: [Group],
  tolerances: [Tolerance],
) -> Bool {
  proved require singles.size > 0, are_single_spans(spans_of(singles), tolerances)

  spec outline = @outline(singles, partners, tolerances)

  claim result == outline.has_one_fit()
  claim if result { outline.fits(range_list(0, singles.size), 0) }

  if partners.size != 1 or singles.size > @most { return false }
  whole = positions_below(singles.size)
  all = @combinations(whole, singles.map(single => single.spans), tolerances)
  all.all(each => is_inside(partners[0].spans, each.window) == (each.members == whole))
}

fn joined(singles: [Group], pass: Pass) -> Group {
  from singles

  proved require singles.size > 0, are_summaries(singles, pass)
  proved require are_single_spans(spans_of(singles), pass.tolerances)
  proved require every single in singles { single.key == singles[0].key }

  claim identical(result.records, all_records(singles)) and result.is_summary(pass)
  claim result.key == singles[0].key
  claim every id: Text { count_id(result.records, id) == count_in_groups(singles, id) }
  claim every axis, span in result.spans {
    extent_of(range_list(0, singles.size), spans_of(singles), axis, pass.tolerances[axis].measure)
      .equals(span)
  }

  whole = positions_below(singles.size)
  proof extents_are_true(singles, whole, pass)
  proof all_records_count(singles, singles.size)
  Group {
    records: records_in(singles, whole),
    key: singles[0].key,
    spans: spans_together(whole, singles.map(single => single.spans), pass.tolerances),
  }
}

fn records_in(groups: [Group], positions: [Int]) -> List<read Record> {
  from groups

  proved require are_in_range(positions, groups.size)

  claim identical(result, records_at(records_of(groups), positions))

  var records = List<read Record>()
  for at in positions { records.extend(groups[at].records) }

  records
}
