// Who is whose candidate or rival in a contest of a pass that combines. The combinations are made
// again for each question, since keeping them could take thousands of times the records' memory.
// standings.stet makes them once for a whole side.

part of pairing

fn Contest.combined_candidates(
  self,
  combining: Combining,
  side: Side,
  at: Int,
) -> List<List<Text>> {
  proved require @combining == combining, 0 <= at < @contenders(side).size

  claim @are_candidates_of(side, at, result)

  all = @combinations(combining)
  if side == combining.side {
    @partners_of(combining, all, at).map(other => @contenders(side.other())[other])
  } else {
    @ids_of_each(combining.side, @fitting_any(combining, all, [at]))
  }
}

fn Contest.combined_rivals(self, combining: Combining, side: Side, at: Int) -> List<List<Text>> {
  proved require @combining == combining, 0 <= at < @contenders(side).size

  claim @are_rivals_of(side, at, result)

  all = @combinations(combining)
  if side == combining.side {
    @ids_of_each(side, @combinations_against(combining, all, at, @partners_of(combining, all, at)))
  } else {
    @partners_against(combining, all, at).map(other => @contenders(side)[other])
  }
}

// A contest's combined records are all of one pool.
fn Contest.combinations(self, combining: Combining) -> List<Combination> {
  proved require @combining == combining

  claim @has_combinations(combining, result)

  spans = @spans(combining.side)
  combining.combinations(positions_below(spans.size), spans, @tolerances)
}

fn Contest.partners_of(self, combining: Combining, all: [Combination], record: Int) -> List<Size> {
  proved require @has_combinations(combining, all)

  claim result == @linked_to(combining.side, record)

  partners = @partners_of_any(combining, all, Set.of([record]))
  spec linked = @linked_to(combining.side, record)
  prove every other in partners { @links(combining.side, record, other) and linked.has(other) }
  prove every other in linked { partners.has(other) }
  proof same_members_sorted(partners, linked, (a, b) => a < b)
  partners
}

fn Contest.combinations_against(
  self,
  combining: Combining,
  all: [Combination],
  record: Int,
  partners: [Size],
) -> List<List<Int>> {
  proved require @has_combinations(combining, all), partners == @linked_to(combining.side, record)

  claim every members in result {
    are_in_range(members, @contenders(combining.side).size)
      and @is_against(combining.side, record, Choice { members }.members)
  }

  claim every choice: Choice {
    if @is_against(combining.side, record, choice.members) {
      any members in result { members == choice.members }
    }
  }

  @fitting_any(combining, all, partners).filter(members => not members.has(record))
}

fn Contest.partners_against(
  self,
  combining: Combining,
  all: [Combination],
  partner: Size,
) -> List<Size> {
  spec side = combining.side.opposite()

  proved require @has_combinations(combining, all), partner < @contenders(side).size

  claim result == @competing_with(side, partner)

  fitting = @fitting_any(combining, all, [partner])
  records = Set.of(fitting.flat_map(members => members))
  prove every members in fitting {
    @fits(Choice { members }.members, partner)
      and every record in members { @share_a_fit(record, partner) }
  }

  prove every record: Int { records.has(record) == @share_a_fit(record, partner) }
  prove every record in records { 0 <= record < @contenders(combining.side).size }
  reached = @partners_of_any(combining, all, records)
  rivals = reached.filter(other => other != partner)
  prove every other in 0..@contenders(side).size {
    rivals.has(other) == @are_rivals(side, partner, other)
  }

  prove every other in rivals { @competing_with(side, partner).has(other) }
  prove every other in @competing_with(side, partner) { rivals.has(other) }
  proof same_members_sorted(rivals, @competing_with(side, partner), (a, b) => a < b)
  rivals
}

// The partners that are in a fit with any of these records, in order.
fn Contest.partners_of_any(
  self,
  combining: Combining,
  all: [Combination],
  records: Set<Int>,
) -> List<Size> {
  proved require @has_combinations(combining, all)

  spec count = @contenders(combining.side.other()).size

  claim result.strictly_sorted((a, b) => a < b) and every partner in result { partner < count }
  claim every partner in 0..count {
    result.has(partner) == any record: Int { records.has(record) and @share_a_fit(record, partner) }
  }

  having = all.filter(each => each.members.any(at => records.has(at)))
  windows = having.map(each => each.window)
  partners = @lookup(combining.side.other()).index.inside_any(windows)
  prove every partner in 0..count {
    partners.has(partner)
      == any each in having { @fits(Choice { members: each.members }.members, partner) }
  }

  prove every choice: Choice {
    every partner in 0..count {
      if @fits(choice.members, partner) and any at in choice.members { records.has(at) } {
        partners.has(partner)
      }
    }
  }

  partners
}

// The members of each combination that fits any of these partners.
fn Contest.fitting_any(
  self,
  combining: Combining,
  all: [Combination],
  partners: [Size],
) -> List<List<Int>> {
  proved require @has_combinations(combining, all)
  proved require every partner in partners { partner < @contenders(combining.side.other()).size }

  claim every members in result {
    are_in_range(members, @contenders(combining.side).size)
      and any partner in partners { @fits(members, partner) }
  }

  claim every choice: Choice {
    every partner in partners {
      if @fits(choice.members, partner) {
        any members in result { members == choice.members }
      }
    }
  }

  spans = @spans(combining.side.other())
  entries = partners.map(position => Entry { position, spans: spans[position] })
  tree = Tree(entries, @tolerances.size, all.map(each => each.window[..]))

  // The tree has an entry inside a combination's window just if one of the partners fits it.
  prove every each in all {
    (any entry in tree.entries() { lies_inside(entry.spans, each.window) })
      == any partner in partners { @fits(each.members, partner) }
  }

  var fitting = List<List<Int>>()
  for done, each in all {
    invariant every seen in all[..done] {
      every partner in partners {
        if @fits(seen.members, partner) {
          any members in fitting { members == seen.members }
        }
      }
    }

    if tree.has_inside(each.window) { fitting.push(each.members) }
  }

  fitting
}

fn Contest.ids_of_each(self, side: Side, combinations: [List<Int>]) -> List<List<Text>> {
  proved require every members in combinations { are_in_range(members, @contenders(side).size) }

  claim every ids in result {
    any members in combinations { ids == @ids_at(side, members) }
  }

  claim every members in combinations {
    any ids in result { ids == @ids_at(side, members) }
  }

  combinations.map(members => @member_ids(side, members)).sorted()
}

fn Contest.member_ids(self, side: Side, members: [Int]) -> List<Text> {
  proved require are_in_range(members, @contenders(side).size)

  claim result == @ids_at(side, members)

  var ids = List<Text>()
  for at in members { ids.extend(@contenders(side)[at]) }

  ids
}
