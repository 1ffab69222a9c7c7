// Turns one list's remaining records into the groups that a pass compares.

part of pairing

// Records that a pass treats as one. The key has a value for each field that must be equal, and
// there's a span for each tolerance.
type Group { records: List<read Record>, key: List<Value>, spans: List<Span> }

fn is_blank_in_any(record: Record, fields: [Text]) -> Bool {
  claim result == not every field in fields { is_known(record, field) }

  fields.any(field => record.fields.get(field)?.kind() is none)
}

// Moves the records that take part in the pass into groups, and leaves those that sit it out.
fn take_groups(edit records: List<read Record>, pass: Pass, side: Side) -> List<Group> {
  from records

  proved require all_suit(records, pass, side)

  claim identical(records_of(result), groups_in(old records, pass, side))
  claim every record: Record {
    is_among(record, records)
      == (is_among(record, old records) and not takes_part(record, old records, pass, side))
  }

  claim are_summaries(result, pass)
  claim is_totaled(pass, side) or are_singles(result)
  claim every id: Text {
    count_in_groups(result, id) + count_id(records, id) == count_id(old records, id)
  }

  fields = pass.group_fields(side)
  groupable = records.filter(record => not is_blank_in_any(record, fields))
  records.retain(record => is_blank_in_any(record, fields))
  prove identical(groupable, (old records).filter(record => is_groupable(record, pass, side)))
  prove every record in groupable {
    is_comparable(record, pass) and has_fields(record, shared_fields(pass, side))
  }

  proof eligibility_decides(old records, pass, side)
  groups_of(batches(groupable, pass, side), pass, edit records)
}

// A batch takes part whole or not at all, since totaling some of it would hide a real difference.
// It sits out if any of it is blank in a field that has a tolerance, or all of it is under the
// floor.
fn groups_of(
  take batches: List<List<read Record>>,
  pass: Pass,
  edit sitting_out: List<read Record>,
) -> List<Group> {
  from batches

  proved require every batch in batches { is_batch(batch, pass) }

  claim identical(records_of(result), eligible_groups(old batches, pass))
  claim are_summaries(result, pass)
  claim every record: Record {
    is_among(record, sitting_out)
      == (is_among(record, old sitting_out) or is_held_back(record, old batches, pass))
  }

  claim every id: Text {
    count_in_groups(result, id) + count_id(sitting_out, id)
      == (old batches).sum(batch => count_id(batch, id)) + count_id(old sitting_out, id)
  }

  fields = pass.tolerance_fields()
  var groups = List<Group>()
  for batch in take batches {
    prove every record in batch {
      is_measurable(record, pass) == every field in fields { is_known(record, field) }
    }

    if batch.any(record => is_blank_in_any(record, fields))
        or batch.all(record => record.is_under_floor_of(pass)) {
      sitting_out.append(batch)
    } else {
      groups.push(Group(batch, pass))
    }
  }

  groups
}

// Gathers the records that the pass treats as one.
fn batches(records: [read Record], pass: Pass, side: Side) -> List<List<read Record>> {
  from records

  proved require every record in records {
    is_comparable(record, pass) and has_fields(record, shared_fields(pass, side))
  }

  claim identical(result, gathered(records, pass, side))
  claim every batch in result { is_batch(batch, pass) }
  claim every id: Text {
    result.sum(batch => count_id(batch, id)) == count_id(records, id)
  }

  if pass.grouping(side) is :singly | :combined_up_to(_) { return records.map(record => [record]) }

  fields = pass.group_fields(side)
  by_values = group_by_values(records, fields)
  prove every values, batch in by_values {
    every record in batch { has_values(record, fields, values) }
  }

  prove every at, field in pass.equal { fields[at] == field }
  prove every values, batch in by_values {
    every record in batch { has_values(record, pass.equal, values[..pass.equal.size]) }
  }

  by_values.values()
}

// This is `group_by`, whose claims don't say what order its groups are in.
fn group_by_values(records: [read Record], fields: [Text]) -> Map<List<Value>, List<read Record>> {
  from records

  proved require every record in records { has_fields(record, fields) }

  claim is_grouping(result, records, fields)
  claim every id: Text {
    result.entry_list().sum(entry => count_id(entry.value, id)) == count_id(records, id)
  }

  var by_values = Map<List<Value>, List<read Record>>()
  for at, record in records {
    invariant is_grouping(by_values, records[..at], fields)
    invariant every id: Text {
      by_values.entry_list().sum(entry => count_id(entry.value, id)) == count_id(records[..at], id)
    }

    by_values.get_or_insert(values_of(record, fields), []).push(record)
  }

  by_values
}

fn put_back(take groups: List<Group>, edit records: List<read Record>) {
  claim every record: Record {
    is_among(record, records) == (is_among(record, old records) or is_in_groups(record, old groups))
  }

  claim every id: Text {
    count_id(records, id) == count_id(old records, id) + count_in_groups(old groups, id)
  }

  for group in take groups { records.append(group.records) }
}

fn Group.new(take records: List<read Record>, pass: Pass) -> Group {
  from records

  proved require is_batch(records, pass), is_eligible(records, pass)

  claim identical(result.records, old records) and result.is_summary(pass)

  key = values_of(records[0], pass.equal)
  spans = pass.tolerances.map(tolerance => tolerance.span_of(records))
  Group { records, key, spans }
}

fn values_of(record: Record, fields: [Text]) -> List<Value> {
  proved require has_fields(record, fields)

  claim has_values(record, fields, result) and result == values_in(record, fields)

  fields.map(field => record.value(field))
}

// The groups that have each key, ready to go in a search tree.
fn entries_by_key(groups: [Group]) -> Map<List<Value>, List<Entry>> {
  claim every key, entries in result {
    every entry in entries { is_entry_of(groups, key, entry) }
  }

  claim every at, group in groups {
    result.has(group.key) and result[group.key].has(entry_for(groups, at))
  }

  var by_key = Map<List<Value>, List<Entry>>()
  for position, group in groups {
    invariant every key, entries in by_key {
      every entry in entries { is_entry_of(groups, key, entry) }
    }

    invariant every at in 0..position {
      by_key.has(groups[at].key) and by_key[groups[at].key].has(entry_for(groups, at))
    }

    by_key.get_or_insert(group.key, []).push(Entry { position, spans: group.spans })
  }

  by_key
}
