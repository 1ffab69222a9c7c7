// Turns one list's remaining records into the groups that a pass compares.

part of pairing

// Records that a pass treats as one. The key has their values for the fields that must be equal.
type Group { records: List<read Record>, key: List<Value> }

fn sits_out(record: Record, pass: Pass) -> Bool {
  pass.equal.any(field => record.value(field).kind() is none)
}

fn groups_of(records: [read Record], pass: Pass) -> List<Group> {
  from records

  taking_part = records.filter(record => not sits_out(record, pass))
  taking_part.map(record => Group { records: [record], key: values_of(record, pass.equal) })
}

fn values_of(record: Record, fields: [Text]) -> List<Value> {
  fields.map(field => record.value(field))
}
