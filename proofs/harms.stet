// What must never happen, worded apart from the rules in rules.stet, in case one of those is wrong.

part of pairing

// No way of grouping can hide a rival.
pub proof fn no_rival_is_hidden(records: [read Record], pass: Pass, side: Side) {
  groups = groups_in(records, pass, side)

  // No record sits out without a blank, or takes part with one.
  claim every record in records {
    takes_part(record, pass, side) == any group in groups { is_among(record, group) }
  }

  // Records aren't lumped together in a pass that takes them singly.
  claim if grouping_of(pass, side) is :singly {
    every group in groups { group.size == 1 }
  }

  // No group is split in two, or has a record that disagrees with the rest.
  claim if grouping_of(pass, side) is not :singly {
    every group in groups {
      every member in group {
        every other in records {
          is_among(other, group)
            == (takes_part(other, pass, side) and agree(other, member, shared_fields(pass, side)))
        }
      }
    }
  }

  members_take_part(records, pass, side)
  fields = shared_fields(pass, side)
  present = records.filter(record => takes_part(record, pass, side))
  values_decide_agreement(present, fields)
  prove every group in groups {
    every member in group { is_among(member, present) }
  }

  prove every record in records { takes_part(record, pass, side) == is_among(record, present) }
  if grouping_of(pass, side) is not :singly { members_share_values(present, pass, side) }
}

proof fn members_take_part(records: [read Record], pass: Pass, side: Side) {
  groups = groups_in(records, pass, side)

  claim every group in groups {
    every member in group { is_among(member, records) and takes_part(member, pass, side) }
  }

  claim every record in records {
    if takes_part(record, pass, side) {
      any group in groups { is_among(record, group) }
    }
  }
}

proof fn members_share_values(records: [read Record], pass: Pass, side: Side) {
  require grouping_of(pass, side) is not :singly

  fields = shared_fields(pass, side)

  claim every group in gathered(records, pass, side) {
    every member in group {
      every other in records {
        is_among(other, group) == (values_in(other, fields) == values_in(member, fields))
      }
    }
  }
}

proof fn values_decide_agreement(records: [read Record], fields: [Text]) {
  require every record in records {
    every field in fields { is_known(record, field) }
  }

  claim every a in records {
    every b in records {
      (values_in(a, fields) == values_in(b, fields)) == agree(a, b, fields)
    }
  }
}

spec fn agree(a: Record, b: Record, fields: [Text]) -> Bool {
  opaque

  every field in fields { a.fields.get(field) == b.fields.get(field) }
}
