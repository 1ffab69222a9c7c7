// Lemmas for the promise that records are only matched if they agree on the equal fields.

part of pairing

proof fn allowed_match_has_no_strangers(
  found: Match,
  left: [Record],
  right: [Record],
  remaining: Remaining,
  pass: Pass,
) {
  round = remaining.round(pass)

  require every record in remaining.left { is_among(record, by_id(left)) }
  require every record in remaining.right { is_among(record, by_id(right)) }
  require round.allows_match(found)

  claim has_no_strangers(found, left, right, pass)

  members_take_part(remaining.left, pass, :left)
  members_take_part(remaining.right, pass, :right)

  prove every group in round.left {
    every record in group {
      any own in left { identical(own, record) }
    }
  }

  prove every group in round.right {
    every record in group {
      any own in right { identical(own, record) }
    }
  }

  if round.combines() {
    prove every fit: Part {
      if round.is_fit(fit) and found.reports_fit(round, fit) {
        has_no_strangers(found, left, right, pass)
      }
    } by {
      candidates_are_no_strangers(
        found,
        left,
        right,
        records_at(round.left, fit.left),
        records_at(round.right, fit.right),
        pass,
      )
    }
  } else {
    prove every ours in round.left {
      every theirs in round.right {
        if are_candidates(ours, theirs, pass) and found.reports(ours, theirs, pass) {
          has_no_strangers(found, left, right, pass)
        }
      }
    } by {
      candidates_are_no_strangers(found, left, right, ours, theirs, pass)
    }
  }
}

proof fn candidates_are_no_strangers(
  found: Match,
  left: [Record],
  right: [Record],
  ours: [read Record],
  theirs: [read Record],
  pass: Pass,
) {
  require are_candidates(ours, theirs, pass), found.reports(ours, theirs, pass)
  require every record in ours {
    is_groupable(record, pass, :left) and any own in left { identical(own, record) }
  }

  require every record in theirs {
    any own in right { identical(own, record) }
  }

  claim has_no_strangers(found, left, right, pass)
}
