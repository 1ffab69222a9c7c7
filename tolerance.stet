// How far apart amounts and dates may be. A difference is always the right value minus the left.

part of pairing

// Allows differences from least to most, both included. Amounts are compared by their groups'
// totals. Dates aren't totaled, so every left date has to be near enough to every right one.
pub data Tolerance { field: Text, measure: Measure, least: Int, most: Int } where least <= most

pub type Measure = amount | days

// The amounts may differ by up to this many units, in either direction.
pub fn amount_within(field: Str, units: Int) -> Tolerance {
  require units >= 0

  claim result == Tolerance { field, measure: :amount, least: -units, most: units }

  amount_over(field, -units, units)
}

// The right amount is over the left by least to most units. Below 0, it's under.
pub fn amount_over(field: Str, least: Int, most: Int) -> Tolerance {
  require least <= most

  claim result == Tolerance { field, measure: :amount, least, most }

  Tolerance { field, measure: :amount, least, most }
}

// The dates may differ by up to this many days, in either direction.
pub fn days_within(field: Str, days: Int) -> Tolerance {
  require days >= 0

  claim result == Tolerance { field, measure: :days, least: -days, most: days }

  days_later(field, -days, days)
}

// The right date is later than the left by least to most days. Below 0, it's earlier.
pub fn days_later(field: Str, least: Int, most: Int) -> Tolerance {
  require least <= most

  claim result == Tolerance { field, measure: :days, least, most }

  Tolerance { field, measure: :days, least, most }
}

table kind_of(measure: Measure) -> Kind {
  :amount => :amount
  :days   => :date
}

// A group's total as a single point, or the day numbers from its first date to its last.
fn Tolerance.span_of(self, records: [read Record]) -> Span {
  proved require records.size > 0
  proved require every record in records { has_number(record, @field) }

  claim is_span_of(result, records, self) and result.is_small()

  var span = Span.point(records[0].number(@field))
  for at in 1..records.size {
    invariant is_span_of(span, records[..at], self)
    invariant at * Int.min_value() <= span.low <= span.high <= at * Int.max_value()

    span = @measure.extended(span, Span.point(records[at].number(@field)))
  }

  span
}

// Adds one more record to a group's or a combination's span. Amounts are totaled, and dates widen
// it.
fn Measure.extended(self, span: Span, next: Span) -> Span {
  proved require span.is_small(), is_single(next)

  match self {
    :amount => Span.point(span.low + next.low)
    :days => Span { low: min(span.low, next.low), high: max(span.high, next.high) }
  }
}

// Where a candidate's span has to lie, for a group on this side that has this span.
fn Tolerance.window(self, side: Side, span: Span) -> Span {
  proved require span.is_small()

  match side {
    :left => Span { low: span.high + @least, high: span.low + @most }
    :right => Span { low: span.high - @most, high: span.low - @least }
  }
}

fn window_of(tolerances: [Tolerance], side: Side, spans: [Span]) -> List<Span> {
  proved require are_spans_for(spans, tolerances)

  claim result.size == spans.size
  claim every at, tolerance in tolerances {
    if side == :left {
      result[at].low == spans[at].high + tolerance.least
        and result[at].high == spans[at].low + tolerance.most
    } else {
      result[at].low == spans[at].high - tolerance.most
        and result[at].high == spans[at].low - tolerance.least
    }
  }

  List.filled_by(spans.size, at => tolerances[at].window(side, spans[at]))
}

// The difference that's furthest from 0, or the positive one if two are.
fn widest_difference(left: Span, right: Span) -> i128 {
  proved require left.is_small(), right.is_small()

  least = right.low - left.high
  most = right.high - left.low
  if -least > most { least } else { most }
}
