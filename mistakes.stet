// What counts as a mistake in the input. Like rules.stet, this calls none of the code that it's
// used to check.

part of pairing

// What `pair` was given.
pub spec data Input { left: [read Record], right: [read Record], passes: [Pass] }

// Whether it would be true to report this problem.
pub spec fn Input.has(self, problem: Problem) -> Bool {
  opaque

  match problem {
    :repeated_pass(name) => @passes.count(pass => pass.name == name) > 1
    :repeated_id(side, id) => count_id(@records(side), id) > 1
    :missing_field(cell) =>
      is_named(@passes, cell.side, cell.field) and is_missing(@records(cell.side), cell)
    :wrong_kind(cell, kind) => is_named(@passes, cell.side, cell.field)
      and @uses_as(cell.field, kind)
      and is_other_than(@records(cell.side), cell, kind)
    :mixed_tolerances(field) =>
      is_measured_as(@passes, field, :amount) and is_measured_as(@passes, field, :date)
    :equal_amount_in_group(name, field) => @uses_as(field, :amount) and any pass in @passes {
      pass.name == name
        and (pass.left is not :singly or pass.right is not :singly)
        and pass.equal.has(field)
    }
    :both_combined(_) | :too_few_combined(_) | :combined_without_amount(_) => any pass in @passes {
      pass.combines_badly(problem)
    }
    :floor_too_low(_) | :floor_without_tolerance(_, _) => any pass in @passes {
      pass.has_bad_floor(problem)
    }
  }
}

pub spec fn Pass.combines_badly(self, problem: Problem) -> Bool {
  match problem {
    :both_combined(name) =>
      name == @name and @left is :combined_up_to(_) and @right is :combined_up_to(_)
    :too_few_combined(name) => name == @name
      and ((@left is :combined_up_to(most) and most < 2)
        or (@right is :combined_up_to(most) and most < 2))
    :combined_without_amount(name) => name == @name
      and (@left is :combined_up_to(_) or @right is :combined_up_to(_))
      and every tolerance in @tolerances { tolerance.measure != :amount }
    else => false
  }
}

pub spec fn Pass.has_bad_floor(self, problem: Problem) -> Bool {
  floor = @floor else return false
  match problem {
    :floor_too_low(name) => name == @name and floor.units < 1
    :floor_without_tolerance(name, field) => name == @name
      and field == floor.field
      and every tolerance in @tolerances {
        tolerance.field != field or tolerance.measure != :amount
      }
    else => false
  }
}

pub spec fn Input.records(self, side: Side) -> [read Record] {
  if side == :left { @left } else { @right }
}

// Whether a tolerance, or a value that some pass would read, says that the field is of this kind.
pub spec fn Input.uses_as(self, field: Str, kind: Kind) -> Bool {
  is_measured_as(@passes, field, kind)
    or (is_named(@passes, :left, field) and holds(@left, field, kind))
    or (is_named(@passes, :right, field) and holds(@right, field, kind))
}

pub spec fn is_named(passes: [Pass], side: Side, field: Str) -> Bool {
  opaque

  any pass in passes { named_fields(pass, side).has(field) }
}

pub spec fn is_measured_as(passes: [Pass], field: Str, kind: Kind) -> Bool {
  opaque

  any pass in passes {
    any tolerance in pass.tolerances { tolerance.field == field and tolerance.needs() == kind }
  }
}

pub spec fn Tolerance.needs(self) -> Kind {
  if @measure == :days { :date } else { :amount }
}

pub spec fn holds(records: [read Record], field: Str, kind: Kind) -> Bool {
  opaque

  any record in records { kind_in(record, field) == kind }
}

pub spec fn is_missing(records: [read Record], cell: Cell) -> Bool {
  opaque

  any record in records { record.id == cell.id and not record.fields.has(cell.field) }
}

pub spec fn is_other_than(records: [read Record], cell: Cell, kind: Kind) -> Bool {
  opaque

  any record in records {
    record.id == cell.id and kind_in(record, cell.field) is some(own) and own != kind
  }
}

pub spec fn kind_in(record: Record, field: Str) -> Kind? {
  match record.fields.get(field) {
    none | some(:blank | :text("")) => none
    some(:text(_)) => :text
    some(:amount(_)) => :amount
    some(:date(_)) => :date
  }
}
