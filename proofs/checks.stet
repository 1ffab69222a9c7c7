// The checks find a mistake in the input if, and only if, there is one.

part of pairing

spec fn expected_of(kinds: Map<Text, Kind?>, field: Str) -> Kind? { kinds.get(field) else none }

// Whether each record has the field, and `after` is the one kind that they and `before` give it.
spec fn is_checked(records: [read Record], field: Str, before: Kind?, after: Kind?) -> Bool {
  (every record in records { record.fields.has(field) }) and every kind: Kind {
    (after == kind) == (before == kind or holds(records, field, kind))
  }
}

spec fn Problem.is_in_field(
  self,
  records: [read Record],
  side: Side,
  field: Str,
  expected: Kind?,
) -> Bool {
  match self {
    :missing_field(cell) => cell.side == side and cell.field == field and is_missing(records, cell)
    :wrong_kind(cell, kind) => cell.side == side
      and cell.field == field
      and is_other_than(records, cell, kind)
      and (expected == kind or holds(records, field, kind))
    else => false
  }
}

spec fn Problem.is_of_fields(self) -> Bool {
  self is :missing_field(_)
    | :wrong_kind(_, _)
    | :mixed_tolerances(_)
    | :equal_amount_in_group(_, _)
}

spec fn Input.has_sound_fields(self) -> Bool {
  every problem: Problem { not (problem.is_of_fields() and @has(problem)) }
}

spec fn have_same_records(a: [read Record], b: [read Record]) -> Bool {
  (every record in a { is_among(record, b) }) and every record in b { is_among(record, a) }
}

// The fields are checked after the records are sorted.
proof fn sorting_keeps_mistakes(given: Input, sorted: Input) {
  require have_same_records(given.left, sorted.left), have_same_records(given.right, sorted.right)
  require identical(given.passes, sorted.passes)

  claim every problem: Problem {
    if problem.is_of_fields() { given.has(problem) == sorted.has(problem) }
  }

  same_records_same_cells(given.left, sorted.left)
  same_records_same_cells(given.right, sorted.right)
}

proof fn same_records_same_cells(a: [read Record], b: [read Record]) {
  require have_same_records(a, b)

  claim every field: Text {
    every kind: Kind { holds(a, field, kind) == holds(b, field, kind) }
  }

  claim every cell: Cell { is_missing(a, cell) == is_missing(b, cell) }
  claim every cell: Cell {
    every kind: Kind { is_other_than(a, cell, kind) == is_other_than(b, cell, kind) }
  }
}
