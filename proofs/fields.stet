// Once the checks have passed, each field that a pass reads is there, and is of the right kind.

part of pairing

spec fn has_fields(record: Record, fields: [Text]) -> Bool {
  every field in fields { record.fields.has(field) }
}

spec fn has_number(record: Record, field: Str) -> Bool {
  record.fields.get(field) is some(:amount(_) | :date(_))
}

spec fn suits(record: Record, pass: Pass, side: Side) -> Bool {
  opaque

  has_fields(record, named_fields(pass, side)) and every tolerance in pass.tolerances {
    has_number(record, tolerance.field) or not is_known(record, tolerance.field)
  }
}

spec fn all_suit(records: [read Record], pass: Pass, side: Side) -> Bool {
  every record in records { suits(record, pass, side) }
}

// Whether the record has all that a group's key and spans are made of, unless it's blank there.
spec fn is_comparable(record: Record, pass: Pass) -> Bool {
  opaque

  has_fields(record, pass.equal) and every tolerance in pass.tolerances {
    has_number(record, tolerance.field) or not is_known(record, tolerance.field)
  }
}

spec fn Remaining.suit(self, passes: [Pass]) -> Bool {
  opaque

  every pass in passes {
    all_suit(@left, pass, :left) and all_suit(@right, pass, :right)
  }
}

proof fn the_rest_suit(before: Remaining, passes: [Pass], at: Size) {
  require before.suit(passes), at < passes.size

  claim all_suit(before.left, passes[at], :left) and all_suit(before.right, passes[at], :right)
  claim before.after(passes[at]).suit(passes)
}

proof fn sound_fields_suit(input: Input) {
  require input.has_sound_fields()

  claim Remaining { left: input.left, right: input.right }.suit(input.passes)

  prove every side: Side {
    every pass in input.passes {
      every record in input.records(side) { suits(record, pass, side) }
    }
  } by {
    sound_record_suits(input, record, pass, side)
  }
}

proof fn sound_record_suits(input: Input, record: Record, pass: Pass, side: Side) {
  require input.has_sound_fields(), is_among(record, input.records(side))
  require any each in input.passes { identical(each, pass) }

  claim suits(record, pass, side)

  prove every field in named_fields(pass, side) { record.fields.has(field) } by {
    prove not input.has(:missing_field(Cell { side, id: record.id, field }))
  }

  prove every tolerance in pass.tolerances {
    has_number(record, tolerance.field) or not is_known(record, tolerance.field)
  } by {
    cell = Cell { side, id: record.id, field: tolerance.field }
    prove not input.has(:wrong_kind(cell, tolerance.needs()))
  }
}
