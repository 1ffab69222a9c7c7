// Lists a whole side of a contest, doing just once the work that its contenders share.

part of pairing

// One contender, with the answers that `candidates` and `rivals` give for it.
pub data Standing { ids: List<Text>, candidates: List<List<Text>>, rivals: List<List<Text>> }

// Every contender on this side, in order. In a contest of a pass that combines, this is far quicker
// than asking about each of them.
pub fn Contest.standings(self, side: Side) -> List<Standing> {
  claim @are_standings_of(side, result)

  if @combining is some(combining) { return @combined_standings(combining, side) }
  List.filled_by(@contenders(side).size, at => Standing {
    ids: @contenders(side)[at],
    candidates: @candidate_positions(side, at).map(other => @contenders(side.other())[other]),
    rivals: @rival_positions(side, at).map(other => @contenders(side)[other]),
  })
}

fn Contest.combined_standings(self, combining: Combining, side: Side) -> List<Standing> {
  proved require @combining == combining

  claim @are_standings_of(side, result)

  var all = @combinations(combining)
  windows = all.map(each => each.window[..])
  partners = Index(copy @spans(combining.side.other()), @tolerances.size, windows)
  spec every_one = all
  all.retain(each => partners.has_inside(each.window))
  prove every each in every_one {
    every partner in 0..partners.spans.size {
      if @fits(each.members, partner) {
        any kept in all { kept.members == each.members }
      }
    }
  }

  if side == combining.side {
    @record_standings(combining, all)
  } else {
    @partner_standings(combining, all, partners)
  }
}

// A pool has at most a few hundred records, so each can look through the combinations that fit.
fn Contest.record_standings(self, combining: Combining, all: [Combination]) -> List<Standing> {
  proved require @has_combinations(combining, all)

  claim @are_standings_of(combining.side, result)

  side = combining.side
  List.filled_by(@contenders(side).size, at => {
    partners = @partners_of(combining, all, at)
    Standing {
      ids: @contenders(side)[at],
      candidates: partners.map(other => @contenders(side.other())[other]),
      rivals: @ids_of_each(side, @combinations_against(combining, all, at, partners)),
    }
  })
}

// There can be any number of partners, so this lists the fits once, and reads each answer from
// them. Each fit is a candidate in the result, so they take less memory than it does.
fn Contest.partner_standings(
  self,
  combining: Combining,
  all: [Combination],
  partners: Index,
) -> List<Standing> {
  spec side = combining.side.opposite()

  proved require @has_combinations(combining, all)
  proved require identical(partners.spans, @spans(side)), partners.axes == @tolerances.size

  claim @are_standings_of(side, result)

  contenders = @contenders(combining.side.other())
  fitting = @fitting_each(combining, all, partners)
  records = List.filled_by(fitting.size, at => @records_fitting(combining, at, fitting[at]))
  by_record = transposed(records, @contenders(combining.side).size)
  List.filled_by(contenders.size, at => Standing {
    ids: contenders[at],
    candidates: @ids_of_each(combining.side, fitting[at]),
    rivals: @sharing_with(combining, at, records[at], by_record).map(other => contenders[other]),
  })
}

// For each partner, the members of each combination that fits it.
fn Contest.fitting_each(
  self,
  combining: Combining,
  all: [Combination],
  partners: Index,
) -> List<List<List<Int>>> {
  spec side = combining.side.opposite()

  proved require @has_combinations(combining, all)
  proved require identical(partners.spans, @spans(side)), partners.axes == @tolerances.size

  claim result.size == @listed(side).size
  claim every partner, found in result { @are_fitting(combining.side, partner, found) }

  by_partner = transposed(all.map(each => partners.inside(each.window)), partners.spans.size)
  prove every partner, positions in by_partner {
    every at in positions { at < all.size and @fits(all[at].members, partner) }
  }

  prove every partner, positions in by_partner {
    every at, each in all {
      if @fits(each.members, partner) { positions.has(at) }
    }
  }

  by_partner.map(positions => positions.map(at => all[at].members))
}

// The records that are in a fit with the partner, given the combinations that fit it.
fn Contest.records_fitting(
  self,
  combining: Combining,
  partner: Size,
  fitting: [List<Int>],
) -> List<Size> {
  proved require @are_fitting(combining.side, partner, fitting)

  claim every record in result { record < @listed(combining.side).size }
  claim every record: Size { result.has(record) == @share_a_fit(record, partner) }

  records = Set.of(fitting.flat_map(members => members))
  prove every members in fitting {
    @fits(Choice { members }.members, partner)
      and every record in members { @share_a_fit(record, partner) }
  }

  prove every record: Int { records.has(record) == @share_a_fit(record, partner) }
  prove every record in records { 0 <= record < @contenders(combining.side).size }
  records.keys().map(record => Size(record))
}

// The other partners that are in a fit with one of this partner's records, in order.
fn Contest.sharing_with(
  self,
  combining: Combining,
  partner: Size,
  records: [Size],
  by_record: [List<Size>],
) -> List<Int> {
  spec side = combining.side.opposite()

  proved require @combining == combining, by_record.size == @listed(combining.side).size
  proved require every record in records { record < by_record.size }
  proved require every record: Size { records.has(record) == @share_a_fit(record, partner) }
  proved require every record, partners in by_record {
    (every other in partners { other < @listed(side).size })
      and every other in 0..@listed(side).size {
        partners.has(other) == @share_a_fit(record, other)
      }
  }

  claim result == @competing_with(side, partner)

  is_reached = marks_of(records, by_record, @contenders(combining.side.other()).size)
  rivals = positions_below(is_reached.size).filter(other => is_reached[other] and other != partner)
  prove every other in 0..is_reached.size {
    (is_reached[other] and other != partner) == @are_rivals(side, partner, other)
  }

  prove every other in rivals { @competing_with(side, partner).has(other) }
  prove every other in @competing_with(side, partner) { rivals.has(other) }
  proof same_members_sorted(rivals, @competing_with(side, partner), (a, b) => a < b)
  rivals
}

// Whether each position below `size` is in any of the chosen lists. A position may be in hundreds
// of them, which would make a Set slow.
fn marks_of(chosen: [Size], lists: [List<Size>], size: Size) -> List<Bool> {
  proved require every at in chosen { at < lists.size }
  proved require every list in lists {
    every position in list { position < size }
  }

  claim result.size == size
  claim every position, mark in result {
    mark == any at in chosen { lists[at].has(position) }
  }

  var marks = List.filled(size, false)
  for at in chosen {
    for position in lists[at] { marks[position] = true }
  }

  marks
}
