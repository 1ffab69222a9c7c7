// The proof that the search of the pools finds every fit, and nothing else.

part of pairing

spec fn round_of(left: [Group], right: [Group], pass: Pass) -> Round {
  Round { pass, left: records_of(left), right: records_of(right) }
}

// Whether each record of a combined list is a group of its own.
spec fn stand_alone(left: [Group], right: [Group], pass: Pass) -> Bool {
  side = combined_side(pass) else return true
  are_singles(if side == :left { left } else { right })
}

spec fn Links.is_for(self, left: [Group], right: [Group]) -> Bool {
  @left.size == left.size
    and @right.size == right.size
    and (every list in @left {
      every j in list { j < right.size }
    })
    and (every list in @right {
      every i in list { i < left.size }
    })
    and every i, ours in left {
      every j, theirs in right {
        @left[i].has(j) == @right[j].has(i) and (ours.key == theirs.key or not @left[i].has(j))
      }
    }
}

// The positions below `end` of the groups that have this key.
spec fn keyed(groups: [Group], key: [Value], end: Int) -> [Int] {
  require 0 <= end <= groups.size

  claim every at in result { 0 <= at < end and groups[at].key == key }
  claim every at in 0..end { result.has(at) == (groups[at].key == key) }
  claim rises(result)

  if end == 0 { return [] }
  before = keyed(groups, key, end - 1)
  if groups[end - 1].key == key { before + [end - 1] } else { before }
}

// A pass's combined records and their partners, going by their keys and spans.
spec data Pools {
  combining: Combining,
  singles: [Group],
  partners: [Group],
  tolerances: [Tolerance],
}

spec fn Pools.pool(self, key: [Value]) -> [Int] { keyed(@singles, key, @singles.size) }

spec fn Pools.searches(self, key: [Value]) -> Bool {
  choice_count(@pool(key).size, @combining.most) <= 100_000
}

spec fn Pools.are_too_large(self, pools: [List<Int>]) -> Bool {
  every pool in pools {
    any single in @singles { pool == @pool(single.key) and not @searches(single.key) }
  }
}

// Whether the pool that has this key is either searched or listed.
spec fn Pools.is_searched_or_in(self, key: [Value], too_large: [List<Int>]) -> Bool {
  @searches(key) or any pool in too_large { pool == @pool(key) }
}

spec fn Pools.fits(self, members: [Int], partner: Int) -> Bool {
  opaque

  if not (0 <= partner < @partners.size) { return false }
  group = @partners[partner]
  @searches(group.key)
    and is_choice(members, @pool(group.key), @combining.most)
    and are_near_together(members, @combining.side, spans_of(@singles), group.spans, @tolerances)
}

spec fn Pools.links(self, record: Int, partner: Int) -> Bool {
  opaque

  any choice: Choice {
    @fits(choice.members, partner) and choice.members.has(record)
  }
}

spec fn Pools.are_partners_of(self, record: Int, found: [Size]) -> Bool {
  (every partner in found { partner < @partners.size })
    and every partner in 0..@partners.size { found.has(partner) == @links(record, partner) }
}

// Whether the tree has just the groups that have this key.
spec fn is_tree_for(tree: Tree, groups: [Group], key: [Value], axes: Int) -> Bool {
  groups.size <= 1 << 56
    and tree.is_sound(axes, most_levels)
    and (every entry in tree.entries() { is_entry_of(groups, key, entry) })
    and every at, group in groups {
      group.key != key or tree.entries().has(entry_for(groups, at))
    }
}

// Whether a combination that has the record fits the entry at this position.
spec fn is_reached(
  position: Int,
  record: Int,
  combinations: [Combination],
  entries: [Entry],
) -> Bool {
  any each in combinations {
    each.members.has(record) and any entry in entries {
      entry.position == position and lies_inside(entry.spans, each.window)
    }
  }
}

proof fn idle_pool_has_no_fit(all: Pools, key: [Value]) {
  claim if not all.searches(key) or every group in all.partners { group.key != key } {
    every record in all.pool(key) {
      every partner in 0..all.partners.size { not all.links(record, partner) }
    }
  }
}

proof fn fitting_are_enough(
  all: Pools,
  key: [Value],
  tree: Tree,
  every_one: [Combination],
  fitting: [Combination],
) {
  (side, most) = (all.combining.side, all.combining.most)

  require all.searches(key), is_tree_for(tree, all.partners, key, all.tolerances.size)
  require every each in fitting {
    is_choice(each.members, all.pool(key), most)
      and each.has_window(side, spans_of(all.singles), all.tolerances)
  }

  require every choice: Choice {
    if is_choice(choice.members, all.pool(key), most) {
      any each in every_one { each.members == choice.members }
    }
  }

  require every each in every_one {
    each.has_window(side, spans_of(all.singles), all.tolerances)
      and (fitting.has(each)
        or every entry in tree.entries() { not lies_inside(entry.spans, each.window) })
  }

  claim every record in all.pool(key) {
    every partner in 0..all.partners.size {
      is_reached(partner, record, fitting, tree.entries()) == all.links(record, partner)
    }
  }

  prove every choice: Choice {
    every partner, group in all.partners {
      if all.fits(choice.members, partner) and group.key == key {
        any each in fitting {
          each.members == choice.members and lies_inside(group.spans, each.window)
        }
      }
    }
  }
}

proof fn keys_decide_pools(round: Round, side: Side, singles: [Group]) {
  require identical(round.groups(side), records_of(singles)), are_summaries(singles, round.pass)

  claim every at, single in singles {
    round.pool_of(side, at) == keyed(singles, single.key, singles.size)
  } by {
    key_decides_pool(round, side, singles, at)
  }
}

proof fn key_decides_pool(round: Round, side: Side, singles: [Group], at: Int) {
  require identical(round.groups(side), records_of(singles)), are_summaries(singles, round.pass)
  require 0 <= at < singles.size

  pool = keyed(singles, singles[at].key, singles.size)

  claim round.pool_of(side, at) == pool

  prove every other, single in singles {
    round.share_a_pool(side, at, other) == (single.key == singles[at].key)
  }

  prove every other in pool { round.pool_of(side, at).has(other) }
  prove every other in round.pool_of(side, at) { pool.has(other) }
  same_members_sorted(round.pool_of(side, at), pool, (a, b) => a < b)
}

spec fn Pools.are_of(self, round: Round) -> Bool {
  @combining.is_of(round.pass)
    and identical(@tolerances, round.pass.tolerances)
    and identical(round.groups(@combining.side), records_of(@singles))
    and identical(round.groups(@combining.side.opposite()), records_of(@partners))
    and are_summaries(@singles, round.pass)
    and are_summaries(@partners, round.pass)
}

spec fn Round.has_just_unsearched(self, pools: [Unsearched]) -> Bool {
  (every pool in pools { @allows_unsearched(pool) }) and @has_all_unsearched(pools)
}

proof fn notices_follow_rules(
  round: Round,
  all: Pools,
  too_large: [List<Int>],
  notices: [Unsearched],
) {
  side = all.combining.side

  require all.are_of(round), all.are_too_large(too_large), notices.size == too_large.size
  require every single in all.singles { all.is_searched_or_in(single.key, too_large) }
  require every n, notice in notices {
    notice.pass == round.pass.name
      and notice.side == side
      and notice.ids == ids_in(records_at(records_of(all.singles), too_large[n]))
  }

  claim round.has_just_unsearched(notices)

  keys_decide_pools(round, side, all.singles)
  prove every at, single in all.singles {
    round.is_over_limit(side, at) != all.searches(single.key) and every n, pool in too_large {
      if pool == all.pool(single.key) { notices[n].reports(round, at) }
    }
  }
}

// What the rules ask of a fit, for either side.
proof fn fit_by_side(round: Round, side: Side, members: [Int], partner: Int) {
  require combined_side(round.pass) == side

  singles = round.groups(side)
  partners = round.groups(side.opposite())

  claim round.is_fit(fit_of(side, members, partner))
    == (are_in_range(members, singles.size)
      and 0 <= partner < partners.size
      and 1 <= members.size <= most_combined(round.pass)
      and rises(members)
      and (every at in members { not round.is_over_limit(side, at) })
      and suits_partner(records_at(singles, members), side, partners[partner], round.pass))
}

proof fn pools_decide_fit(round: Round, all: Pools, members: [Int], partner: Int) {
  require all.are_of(round)

  side = all.combining.side

  claim all.fits(members, partner) == round.is_fit(fit_of(side, members, partner))

  fit_by_side(round, side, members, partner)
  keys_decide_pools(round, side, all.singles)
  if members.size > 0
      and are_in_range(members, all.singles.size)
      and 0 <= partner < all.partners.size {
    spans_decide_fit(all.singles, members, side, all.partners[partner], round.pass)
    prove every at in members {
      round.is_over_limit(side, at) != all.searches(all.singles[at].key)
    }
  }
}

proof fn pools_decide_links(round: Round, all: Pools) {
  require all.are_of(round)

  side = all.combining.side

  claim every record, single in all.singles {
    every partner, group in all.partners {
      all.links(record, partner) == round.links_from(side, record, partner)
        and (single.key == group.key or not all.links(record, partner))
    }
  }

  prove every choice: Choice {
    every partner in 0..all.partners.size {
      if all.fits(choice.members, partner) {
        every record in choice.members { round.links_from(side, record, partner) }
      }
    }
  } by {
    pools_decide_fit(round, all, choice.members, partner)
  }

  prove every fit: Part {
    if round.is_fit(fit) {
      every record in fit.on(side) {
        every partner in fit.on(side.opposite()) { all.links(record, partner) }
      }
    }
  } by {
    fit_has_one_partner(round, side, fit)
  }
}

spec fn Round.links_from(self, side: Side, at: Int, other: Int) -> Bool {
  if side == :left { @share_a_fit(at, other) } else { @share_a_fit(other, at) }
}

proof fn fit_has_one_partner(round: Round, side: Side, fit: Part) {
  require combined_side(round.pass) == side, round.is_fit(fit)

  claim fit.on(side.opposite()).size == 1
  claim identical(fit, fit_of(side, fit.on(side), fit.on(side.opposite())[0]))
}
