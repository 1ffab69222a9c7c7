// Turns one list's remaining records into the groups that a pass compares.

part of pairing

// Records that a pass treats as one. The key has a value for each field that must be equal, and
// there's a span for each tolerance.
type Group { records: List<read Record>, key: List<Value>, spans: List<Span> }

fn is_blank_in_any(record: Record, fields: [Text]) -> Bool {
  fields.any(field => record.value(field).kind() is none)
}

// Moves the records that take part in the pass into groups, and leaves those that sit it out.
fn take_groups(edit records: List<read Record>, pass: Pass, side: Side) -> List<Group> {
  from records

  fields = pass.fields(side)
  taking_part = records.filter(record => not is_blank_in_any(record, fields))
  records.retain(record => is_blank_in_any(record, fields))
  if pass.grouping(side) is :singly { return taking_part.map(record => Group([record], pass)) }

  group_fields = pass.group_fields(side)
  var groups = List<Group>()
  for _, members in take taking_part.group_by(record => values_of(record, group_fields)) {
    groups.push(Group(members, pass))
  }

  groups
}

fn Group.new(take records: List<read Record>, pass: Pass) -> Group {
  from records

  require records.size > 0

  key = values_of(records[0], pass.equal)
  spans = pass.tolerances.map(tolerance => tolerance.span_of(records))
  Group { records, key, spans }
}

fn values_of(record: Record, fields: [Text]) -> List<Value> {
  fields.map(field => record.value(field))
}
