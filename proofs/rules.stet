// The rules of a pass, in terms of the records' own fields. Nothing here calls the code that it's
// used to check, or knows about keys, spans or trees.

part of pairing

// The groups that a pass makes of one list's records, in the order of their first records.
spec fn groups_in(records: [read Record], pass: Pass, side: Side) -> [[read Record]] {
  gathered(records.filter(record => takes_part(record, pass, side)), pass, side)
}

spec fn takes_part(record: Record, pass: Pass, side: Side) -> Bool {
  opaque

  every field in named_fields(pass, side) { is_known(record, field) }
}

spec fn is_known(record: Record, field: Str) -> Bool {
  record.fields.get(field) is some(value) and value is not :blank | :text("")
}

// Each record alone, or else all of those that have the same values in the shared fields.
spec fn gathered(records: [read Record], pass: Pass, side: Side) -> [[read Record]] {
  opaque

  if grouping_of(pass, side) is :singly { return records.map(record => [record]) }
  fields = shared_fields(pass, side)
  distinct_values(records, fields)
    .map(values => records.filter(record => values_in(record, fields) == values))
}

spec fn distinct_values(records: [read Record], fields: [Text]) -> [[Value]] {
  claim every record in records { result.has(values_in(record, fields)) }

  last = records.last() else return []
  before = distinct_values(records[..records.size - 1], fields)
  if before.has(values_in(last, fields)) { before } else { before + [values_in(last, fields)] }
}

spec fn values_in(record: Record, fields: [Text]) -> [Value] {
  fields.map(field => record.fields.get(field) else :blank)
}

spec fn named_fields(pass: Pass, side: Side) -> [Text] {
  shared_fields(pass, side) + pass.tolerances.map(tolerance => tolerance.field)
}

spec fn shared_fields(pass: Pass, side: Side) -> [Text] {
  if grouping_of(pass, side) is :totaled_by(fields) { pass.equal + fields } else { pass.equal }
}

spec fn grouping_of(pass: Pass, side: Side) -> Grouping {
  if side == :left { pass.left } else { pass.right }
}

spec fn are_candidates(left: [read Record], right: [read Record], pass: Pass) -> Bool {
  opaque

  (every field in pass.equal {
    every ours in left {
      every theirs in right { ours.fields.get(field) == theirs.fields.get(field) }
    }
  }) and every tolerance in pass.tolerances { keeps_to(left, right, tolerance) }
}

spec fn keeps_to(left: [read Record], right: [read Record], tolerance: Tolerance) -> Bool {
  field = tolerance.field
  match tolerance.measure {
    :amount => tolerance.least <= total(right, field) - total(left, field) <= tolerance.most
    :days => every ours in left {
      every theirs in right {
        tolerance.least <= number_in(theirs, field) - number_in(ours, field) <= tolerance.most
      }
    }
  }
}

spec fn is_residual(
  residual: Residual,
  left: [read Record],
  right: [read Record],
  tolerance: Tolerance,
) -> Bool {
  field = tolerance.field
  residual.field == field and match tolerance.measure {
    :amount => residual.difference == total(right, field) - total(left, field)
    :days => (any ours in left {
      any theirs in right {
        number_in(theirs, field) - number_in(ours, field) == residual.difference
      }
    })
      and every ours in left {
        every theirs in right {
          (number_in(theirs, field) - number_in(ours, field)).abs() <= residual.difference.abs()
        }
      }
  }
}

spec fn total(records: [read Record], field: Str) -> Int {
  records.sum(record => number_in(record, field))
}

spec fn number_in(record: Record, field: Str) -> Int {
  match record.fields.get(field) {
    some(:amount(units)) => units
    some(:date(date)) => date.day_number()
    else => 0
  }
}

spec fn Match.reports(self, left: [read Record], right: [read Record], pass: Pass) -> Bool {
  opaque

  @pass == pass.name
    and @left == left.map(record => record.id)
    and @right == right.map(record => record.id)
    and @residuals.size == pass.tolerances.size
    and every at, residual in @residuals { is_residual(residual, left, right, pass.tolerances[at]) }
}

// Whether the groups at i and j are each other's only candidates.
spec fn are_sole_candidates(left: [Group], i: Int, right: [Group], j: Int, pass: Pass) -> Bool {
  0 <= i < left.size
    and 0 <= j < right.size
    and (every at, group in left {
      are_candidates(group.records, right[j].records, pass) == (at == i)
    })
    and every at, group in right {
      are_candidates(left[i].records, group.records, pass) == (at == j)
    }
}

// `has` would also accept a record with the same fields in another order, which slows proofs down.
spec fn is_among(record: Record, records: [read Record]) -> Bool {
  any other in records { identical(other, record) }
}
