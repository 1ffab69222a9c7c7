// Lemmas on which records are grouped together, and which of them take part in a pass.

part of pairing

proof fn members_take_part(records: [read Record], pass: Pass, side: Side) {
  groups = groups_in(records, pass, side)

  claim every group in groups {
    every member in group {
      is_among(member, records) and takes_part(member, records, pass, side)
    }
  }

  claim every record in records {
    if takes_part(record, records, pass, side) {
      any group in groups { is_among(record, group) }
    }
  }

  eligibility_decides(records, pass, side)
}

// Each record that can be grouped is gathered, and takes part just if its batch is eligible.
proof fn eligibility_decides(records: [read Record], pass: Pass, side: Side) {
  all = gathered(records.filter(record => is_groupable(record, pass, side)), pass, side)

  claim every batch in all {
    every member in batch {
      is_among(member, records)
        and takes_part(member, records, pass, side) == is_eligible(batch, pass)
    }
  }

  claim every record in records {
    if is_groupable(record, pass, side) {
      any batch in all { is_among(record, batch) }
    }
  }

  prove every batch in all {
    every member in batch {
      is_among(member, records) and is_groupable(member, pass, side)
    }
  }

  if is_totaled(pass, side) { members_agree(records, pass, side) }
}

proof fn members_agree(records: [read Record], pass: Pass, side: Side) {
  require is_totaled(pass, side)

  groupable = records.filter(record => is_groupable(record, pass, side))
  fields = shared_fields(pass, side)

  claim every batch in gathered(groupable, pass, side) {
    every member in batch {
      every other in records { is_among(other, batch) == agree(other, member, fields) }
    }
  }

  values_decide_agreement(groupable, fields)
  members_share_values(groupable, pass, side)

  prove every batch in gathered(groupable, pass, side) {
    every member in batch { is_among(member, groupable) }
  }
}

proof fn members_share_values(records: [read Record], pass: Pass, side: Side) {
  require is_totaled(pass, side)

  fields = shared_fields(pass, side)

  claim every group in gathered(records, pass, side) {
    every member in group {
      every other in records {
        is_among(other, group) == (values_in(other, fields) == values_in(member, fields))
      }
    }
  }
}

proof fn values_decide_agreement(records: [read Record], fields: [Text]) {
  require every record in records {
    every field in fields { is_known(record, field) }
  }

  claim every a in records {
    every b in records {
      (values_in(a, fields) == values_in(b, fields)) == agree(a, b, fields)
    }
  }
}

spec fn Round.has_no_empty_group(self) -> Bool {
  (every group in @left { group.size > 0 }) and every group in @right { group.size > 0 }
}

proof fn no_group_is_empty(remaining: Remaining, pass: Pass) {
  claim remaining.round(pass).has_no_empty_group()

  // The left groups are some of the left list's batches.
  no_batch_is_empty(remaining.left.filter(record => is_groupable(record, pass, :left)), pass, :left)

  // The same goes for the right list.
  no_batch_is_empty(
    remaining.right.filter(record => is_groupable(record, pass, :right)),
    pass,
    :right,
  )
}

proof fn no_batch_is_empty(records: [read Record], pass: Pass, side: Side) {
  claim every batch in gathered(records, pass, side) { batch.size > 0 }
}
