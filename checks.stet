// Refuses input that would otherwise give a wrong or an ambiguous outcome without any sign of it.

part of pairing

pub type Problem =
  // Two passes have this name, so a match couldn't say which one made it.
  | repeated_pass(Text)
  // Two records in one list have this id, so only their order could tell them apart.
  | repeated_id(Side, Text)
  // A pass names a field that a record doesn't have, which is often a misspelling.
  | missing_field(Cell)
  // A field holds another kind of value than this one, so it could never match.
  | wrong_kind(Cell, Kind)
  // This field has a tolerance as an amount, and another as a date.
  | mixed_tolerances(Text)
  // A pass that totals or combines has an amount among its equal fields. That would compare each
  // record's amount and not the total, and so match two deliveries of 100 with one order of 100.
  | equal_amount_in_group(pass: Text, field: Text)
  // The pass of this name combines both lists, so neither has partners for the other.
  | both_combined(Text)
  // The pass of this name combines up to fewer than 2 records.
  | too_few_combined(Text)
  // The pass of this name combines records, but has no amount for them to add up to.
  | combined_without_amount(Text)
  // The pass of this name has a floor below 1, which nothing could be under.
  | floor_too_low(Text)
  // A pass has a floor on a field that has no amount tolerance in that pass.
  | floor_without_tolerance(pass: Text, field: Text)

// One field of one record.
pub data Cell { side: Side, id: Text, field: Text }

Problem is Shown {
  fn text(self) -> Text {
    match self {
      :repeated_pass(name) => "two passes are named \"{name}\""
      :repeated_id(side, id) => "two {side} records have the id \"{id}\""
      :missing_field(cell) => "{cell.describe()} is missing (set it to blank if it isn't known)"
      :wrong_kind(cell, kind) => "{cell.describe()} should be of the kind {kind}"
      :mixed_tolerances(field) => "the field \"{field}\" has tolerances as an amount and as a date"
      :equal_amount_in_group(pass, field) => "the pass \"{pass}\" totals or combines records, so "
        + "it can't have an amount among its equal fields: take \"{field}\" out of the equal fields, "
        + "and compare it by a tolerance instead, which may be 0"
      :both_combined(pass) => "the pass \"{pass}\" combines both lists, but can combine only one"
      :too_few_combined(pass) => "the pass \"{pass}\" has to combine up to 2 records or more"
      :combined_without_amount(pass) =>
        "the pass \"{pass}\" combines records, so give an amount a tolerance, which may be 0"
      :floor_too_low(pass) => "the pass \"{pass}\" has to have a floor of 1 or more, or none"
      :floor_without_tolerance(pass, field) =>
        "the pass \"{pass}\" has a floor on \"{field}\", so give that field an amount tolerance"
    }
  }
}

fn Cell.describe(self) -> Text { "the field \"{@field}\" of the {@side} record \"{@id}\"" }

fn check_passes(passes: [Pass]) fails Problem {
  claim if fails problem {
    problem is :repeated_pass(name) and passes.count(pass => pass.name == name) > 1
  }

  claim if succeeds {
    every name: Text { passes.count(pass => pass.name == name) <= 1 }
  }

  var names = Set<Text>()
  for at, pass in passes {
    invariant every name: Text {
      passes[..at].count(each => each.name == name) == Int(names.has(name))
    }

    if names.has(pass.name) { fail :repeated_pass(pass.name) }
    names.add(pass.name)
  }
}

fn check_combining(passes: [Pass]) fails Problem {
  claim if fails problem {
    any pass in passes { pass.combines_badly(problem) }
  }

  claim if succeeds {
    every pass in passes {
      every problem: Problem { not pass.combines_badly(problem) }
    }
  }

  for pass in passes {
    combining = pass.combining() else continue
    if pass.grouping(combining.side.other()) is :combined_up_to(_) {
      fail :both_combined(pass.name)
    }

    if combining.most < 2 { fail :too_few_combined(pass.name) }
    if not pass.tolerances.any(tolerance => tolerance.measure == :amount) {
      fail :combined_without_amount(pass.name)
    }
  }
}

fn check_floors(passes: [Pass]) fails Problem {
  claim if fails problem {
    any pass in passes { pass.has_bad_floor(problem) }
  }

  claim if succeeds {
    every pass in passes {
      every problem: Problem { not pass.has_bad_floor(problem) }
    }
  }

  for pass in passes {
    floor = pass.floor else continue
    if floor.units < 1 { fail :floor_too_low(pass.name) }
    if not pass.tolerances.any(near => near.field == floor.field and near.measure == :amount) {
      fail :floor_without_tolerance(pass.name, floor.field)
    }
  }
}

// All later steps see the records in this order alone, which is why the caller's can't matter.
fn in_id_order(records: [Record], side: Side) -> List<read Record> fails Problem {
  claim succeeds == has_unique_ids(records)
  claim if succeeds {
    is_permutation(result, borrowed(records)) and ids_rise(result)
  }

  claim if succeeds { identical(result, by_id(records)) }
  claim if succeeds { have_same_records(borrowed(records), result) }
  claim if succeeds {
    every id: Text {
      count_id(result, id) == Int(records.any(record => record.id == id))
    }
  }

  claim if fails problem {
    problem is :repeated_id(list, id) and list == side and is_first_repeat(id, borrowed(records))
  }

  var sorted = List<read Record>()
  for record in records { sorted.push(record) }

  sorted.sort_by(record => record.id[..])
  for at in 1..sorted.size {
    if sorted[at - 1].id == sorted[at].id {
      proof first_tie_is_first_repeat(sorted, at)
      fail :repeated_id(side, sorted[at].id)
    }
  }

  proof sorted_is_by_id(sorted, records)
  proof each_id_counts_once(sorted, records)
  sorted
}

// Checks every record against every pass, so that a mistake in a late pass doesn't stay hidden
// until the day that some record reaches it.
fn check_fields(left: [read Record], right: [read Record], passes: [Pass]) fails Problem {
  spec input = Input { left, right, passes }

  claim if fails problem { problem.is_of_fields() and input.has(problem) }
  claim if succeeds { input.has_sound_fields() }

  var kinds = measured_kinds(passes)
  check_side(left, :left, passes, edit kinds)
  check_side(right, :right, passes, edit kinds)
  prove every field: Text {
    every kind: Kind {
      (expected_of(kinds, field) == kind) == input.uses_as(field, kind)
    }
  }

  for pass in passes {
    if pass.left is :singly and pass.right is :singly { continue }
    if pass.equal.first_where(field => kinds.get(field) is some(some(:amount))) is some(field) {
      fail :equal_amount_in_group(pass.name, field)
    }
  }
}

// The kind of each field that has a tolerance.
fn measured_kinds(passes: [Pass]) -> Map<Text, Kind?> fails Problem {
  claim if fails problem {
    problem is :mixed_tolerances(field)
      and is_measured_as(passes, field, :amount)
      and is_measured_as(passes, field, :date)
  }

  claim if succeeds {
    every field: Text {
      every kind: Kind {
        (expected_of(result, field) == kind) == is_measured_as(passes, field, kind)
      }
    }
  }

  var kinds = Map<Text, Kind?>()
  tolerances = passes.flat_map(pass => pass.tolerances)
  for at, tolerance in tolerances {
    invariant every _, kind in kinds { kind is not none }
    invariant every field: Text {
      every kind: Kind {
        (expected_of(kinds, field) == kind)
          == any done in tolerances[..at] { done.field == field and done.needs() == kind }
      }
    }

    kind = kind_of(tolerance.measure)
    if kinds.get_or_insert(tolerance.field, kind) != kind {
      fail :mixed_tolerances(tolerance.field)
    }
  }

  kinds
}

fn check_side(records: [read Record], side: Side, passes: [Pass], edit kinds: Map<Text, Kind?>)
    fails Problem {
  claim if fails problem {
    any field: Text {
      is_named(passes, side, field)
        and problem.is_in_field(records, side, field, expected_of(old kinds, field))
    }
  }

  claim if succeeds {
    every field: Text {
      if is_named(passes, side, field) {
        is_checked(records, field, expected_of(old kinds, field), expected_of(kinds, field))
      } else {
        expected_of(kinds, field) == expected_of(old kinds, field)
      }
    }
  }

  named = fields_named(passes, side)
  for field in named {
    invariant every each: Text {
      if named.has(each) and not _rest.has(each) {
        is_checked(records, each, expected_of(old kinds, each), expected_of(kinds, each))
      } else {
        expected_of(kinds, each) == expected_of(old kinds, each)
      }
    }

    check_field(records, side, field, edit kinds.get_or_insert(field, none))
  }
}

fn fields_named(passes: [Pass], side: Side) -> Set<Text> {
  claim every field: Text { result.has(field) == is_named(passes, side, field) }

  Set.of(passes.flat_map(pass => pass.fields(side)))
}

// If no kind is expected yet, the first value that isn't blank sets it.
fn check_field(records: [read Record], side: Side, field: Str, edit expected: Kind?) fails Problem {
  claim if fails problem { problem.is_in_field(records, side, field, old expected) }
  claim if succeeds { is_checked(records, field, old expected, expected) }

  for at, record in records {
    invariant is_checked(records[..at], field, old expected, expected)

    value = record.fields.get(field) else fail :missing_field(Cell { side, id: record.id, field })
    kind = value.kind() else continue
    wanted = expected else kind
    if kind != wanted {
      fail :wrong_kind(Cell { side, id: record.id, field }, wanted)
    }

    expected = wanted
  }
}
