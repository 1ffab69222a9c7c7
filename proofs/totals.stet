// Lemmas for the promise that no total is partial.

part of pairing

proof fn allowed_groups_are_whole(remaining: Remaining, pass: Pass) {
  round = remaining.round(pass)

  claim every found: Match {
    if round.allows_match(found) { found.has_whole_groups(remaining, pass) }
  }

  claim every contest: Contest {
    if round.allows_contest(contest) { contest.has_whole_groups(remaining, pass) }
  }

  groups_are_whole(remaining.left, pass, :left)
  groups_are_whole(remaining.right, pass, :right)
  prove every fit: Part {
    if round.is_fit(fit) {
      is_whole(ids_in(records_at(round.left, fit.left)), remaining.left, pass, :left)
        and is_whole(ids_in(records_at(round.right, fit.right)), remaining.right, pass, :right)
    }
  } by {
    whole_groups_add_up(round.left, fit.left, remaining.left, pass, :left)

    // The same goes for the right list.
    whole_groups_add_up(round.right, fit.right, remaining.right, pass, :right)
  }
}

proof fn whole_groups_add_up(
  groups: [[read Record]],
  positions: [Int],
  records: [read Record],
  pass: Pass,
  side: Side,
) {
  require every group in groups { is_whole(ids_in(group), records, pass, side) }

  all = records_at(groups, positions)

  claim is_whole(ids_in(all), records, pass, side)

  prove every at in positions {
    if 0 <= at < groups.size {
      every id in ids_in(groups[at]) { ids_in(all).has(id) }
    }
  }

  prove every id in ids_in(all) {
    any at in positions { 0 <= at < groups.size and ids_in(groups[at]).has(id) }
  }
}

proof fn groups_are_whole(records: [read Record], pass: Pass, side: Side) {
  claim every group in groups_in(records, pass, side) {
    is_whole(ids_in(group), records, pass, side)
  }

  members_take_part(records, pass, side)
  prove every group in groups_in(records, pass, side) {
    is_whole(ids_in(group), records, pass, side)
  } by {
    group_is_whole(group, records, pass, side)
  }
}

proof fn group_is_whole(group: [read Record], records: [read Record], pass: Pass, side: Side) {
  require is_eligible(group, pass), every member in group { is_among(member, records) }
  require not is_totaled(pass, side) or every member in group {
    every other in records {
      if agree(other, member, shared_fields(pass, side)) { is_among(other, group) }
    }
  }

  claim is_whole(ids_in(group), records, pass, side)
}
