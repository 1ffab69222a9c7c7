// The spans of a combination's records say all that a pass needs to know about it.

part of pairing

spec fn Combining.is_of(self, pass: Pass) -> Bool {
  combined_side(pass) == @side and most_combined(pass) == @most
}

spec fn spans_of(groups: [Group]) -> [List<Span>] { groups.map(group => group.spans) }

spec fn all_records(groups: [Group]) -> [read Record] {
  records_at(records_of(groups), range_list(0, groups.size))
}

spec fn are_singles(groups: [Group]) -> Bool {
  every group in groups { group.records.size == 1 }
}

// One record's span is within an Int's range, so totals of such spans can't overflow.
spec fn is_single(span: Span) -> Bool {
  Int.min_value() <= span.low <= span.high <= Int.max_value()
}

spec fn are_single_spans(spans: [List<Span>], tolerances: [Tolerance]) -> Bool {
  every own in spans {
    own.size == tolerances.size and every span in own { is_single(span) }
  }
}

// A span whose ends have no limit.
spec data Extent { low: Int, high: Int }

spec fn Extent.equals(self, span: Span) -> Bool { @low == span.low and @high == span.high }

spec fn extent_of(members: [Int], spans: [List<Span>], axis: Int, measure: Measure) -> Extent {
  last = members.last() else return Extent { low: 0, high: 0 }
  if not (0 <= last < spans.size and 0 <= axis < spans[last].size) {
    return Extent { low: 0, high: 0 }
  }

  own = spans[last][axis]
  if members.size == 1 { return Extent { low: own.low, high: own.high } }
  before = extent_of(members[..members.size - 1], spans, axis, measure)
  match measure {
    :amount => Extent { low: before.low + own.low, high: before.low + own.low }
    :days => Extent { low: min(before.low, own.low), high: max(before.high, own.high) }
  }
}

spec fn Extent.is_near(self, side: Side, partner: Span, tolerance: Tolerance) -> Bool {
  if side == :left {
    tolerance.least <= partner.low - @high and partner.high - @low <= tolerance.most
  } else {
    tolerance.least <= @low - partner.high and @high - partner.low <= tolerance.most
  }
}

// Whether these records on this side are together within each tolerance of the partner.
spec fn are_near_together(
  members: [Int],
  side: Side,
  spans: [List<Span>],
  partner: [Span],
  tolerances: [Tolerance],
) -> Bool {
  opaque

  partner.size == tolerances.size and every axis, tolerance in tolerances {
    extent_of(members, spans, axis, tolerance.measure).is_near(side, partner[axis], tolerance)
  }
}

spec fn Combination.has_window(
  self,
  side: Side,
  spans: [List<Span>],
  tolerances: [Tolerance],
) -> Bool {
  @window.size == tolerances.size and every partner: List<Span> {
    lies_inside(partner, @window) == are_near_together(@members, side, spans, partner, tolerances)
  }
}

// Some records of one searched pool, and some partners that agree with them, as just their spans.
spec data Outline {
  combining: Combining,
  singles: [List<Span>],
  partners: [List<Span>],
  tolerances: [Tolerance],
}

spec fn Combining.outline(
  self,
  singles: [Group],
  partners: [Group],
  tolerances: [Tolerance],
) -> Outline {
  Outline { combining: self, singles: spans_of(singles), partners: spans_of(partners), tolerances }
}

spec fn Outline.fits(self, members: [Int], partner: Int) -> Bool {
  opaque

  is_choice(members, range_list(0, @singles.size), @combining.most)
    and 0 <= partner < @partners.size
    and are_near_together(members, @combining.side, @singles, @partners[partner], @tolerances)
}

spec fn Outline.has_one_fit(self) -> Bool {
  opaque

  whole = range_list(0, @singles.size)
  @partners.size == 1 and @fits(whole, 0) and every choice: Choice {
    if @fits(choice.members, 0) { choice.members == whole }
  }
}

spec fn Extent.is_of(self, records: [read Record], tolerance: Tolerance) -> Bool {
  field = tolerance.field
  match tolerance.measure {
    :amount => @low == total(records, field) and @high == @low
    :days => (every record in records { @low <= number_in(record, field) <= @high })
      and (any record in records { number_in(record, field) == @low })
      and any record in records { number_in(record, field) == @high }
  }
}

proof fn singles_have_single_spans(singles: [Group], pass: Pass) {
  require are_summaries(singles, pass), are_singles(singles)

  claim are_single_spans(spans_of(singles), pass.tolerances)
}

proof fn extent_is_true(groups: [Group], members: [Int], axis: Int, tolerance: Tolerance) {
  require members.size > 0, are_in_range(members, groups.size), axis >= 0
  require every group in groups {
    axis < group.spans.size and is_span_of(group.spans[axis], group.records, tolerance)
  }

  claim extent_of(members, spans_of(groups), axis, tolerance.measure)
    .is_of(records_at(records_of(groups), members), tolerance)

  if members.size > 1 {
    extent_is_true(groups, members[..members.size - 1], axis, tolerance)
  }
}

proof fn extents_are_true(groups: [Group], members: [Int], pass: Pass) {
  require members.size > 0, are_in_range(members, groups.size), are_summaries(groups, pass)

  records = records_at(records_of(groups), members)

  claim records.size > 0
  claim every axis, tolerance in pass.tolerances {
    extent_of(members, spans_of(groups), axis, tolerance.measure).is_of(records, tolerance)
  } by {
    extent_is_true(groups, members, axis, tolerance)
  }
}

// Whether the combination on this side, and the partner on the other, are candidates.
spec fn suits_partner(
  records: [read Record],
  side: Side,
  partner: [read Record],
  pass: Pass,
) -> Bool {
  if side == :left {
    are_candidates(records, partner, pass)
  } else {
    are_candidates(partner, records, pass)
  }
}

proof fn spans_decide_fit(
  singles: [Group],
  members: [Int],
  side: Side,
  partner: Group,
  pass: Pass,
) {
  require members.size > 0, are_in_range(members, singles.size)
  require are_summaries(singles, pass), partner.is_summary(pass)

  records = records_at(records_of(singles), members)
  spans = spans_of(singles)

  claim suits_partner(records, side, partner.records, pass)
    == ((every at in members { singles[at].key == partner.key })
      and are_near_together(members, side, spans, partner.spans, pass.tolerances))

  extents_are_true(singles, members, pass)
  keys_decide_agreement(singles, members, partner, pass)
}

proof fn keys_decide_agreement(singles: [Group], members: [Int], partner: Group, pass: Pass) {
  require are_in_range(members, singles.size),
    are_summaries(singles, pass),
    partner.is_summary(pass)

  records = records_at(records_of(singles), members)

  claim (every at in members { singles[at].key == partner.key }) == every field in pass.equal {
    every ours in records {
      every theirs in partner.records { ours.fields.get(field) == theirs.fields.get(field) }
    }
  }
}

proof fn one_group_is_all(groups: [Group]) {
  require groups.size == 1

  claim identical(all_records(groups), groups[0].records)
  claim every id: Text {
    count_in_groups(groups, id) == count_id(groups[0].records, id)
  }
}

proof fn all_records_count(groups: [Group], end: Int) {
  require 0 <= end <= groups.size

  claim every id: Text {
    count_id(records_at(records_of(groups), range_list(0, end)), id)
      == count_in_groups(groups[..end], id)
  }

  if end > 0 { all_records_count(groups, end - 1) }
}
