// The proof that just the right records go on to the next pass, and that the passes add up.

part of pairing

spec fn Progress.remaining(self) -> Remaining { Remaining { left: @left, right: @right } }

spec fn is_in_groups(record: Record, groups: [Group]) -> Bool {
  any group in groups { is_among(record, group.records) }
}

spec fn is_held_back(record: Record, batches: [[read Record]], pass: Pass) -> Bool {
  any batch in batches { is_among(record, batch) and not is_eligible(batch, pass) }
}

// Whether the record is in a cluster that has no group on the other side.
spec fn is_one_sided(record: Record, clusters: [Cluster], side: Side) -> Bool {
  any cluster in clusters {
    cluster.groups(side.other()).is_empty() and is_in_groups(record, cluster.groups(side))
  }
}

spec fn Progress.has_put_back(self, clusters: [Cluster]) -> Bool {
  (every record: Record {
    is_among(record, @left) == is_one_sided(record, clusters, :left)
  })
    and every record: Record {
      is_among(record, @right) == is_one_sided(record, clusters, :right)
    }
}

// Whether each group that has no candidate is in a one-sided cluster.
spec fn Graph.keeps_lone_groups_apart(self, clusters: [Cluster]) -> Bool {
  opaque

  (every i, ours in @left {
    (any j in 0..@right.size { @links(i, j) })
      or any cluster in clusters { cluster.has_lone(ours, :left) }
  })
    and every j, theirs in @right {
      (any i in 0..@left.size { @links(i, j) })
        or any cluster in clusters { cluster.has_lone(theirs, :right) }
    }
}

spec fn Cluster.has_lone(self, group: Group, side: Side) -> Bool {
  @groups(side.other()).is_empty() and any own in @groups(side) { identical(own, group) }
}

proof fn lone_groups_are_apart(graph: Graph, labels: Labels, clusters: [Cluster]) {
  require graph.is_labeled_by(labels), labels.sort_into(clusters, graph.left, graph.right)

  claim graph.keeps_lone_groups_apart(clusters)

  prove every a, ours in labels.left {
    every b, theirs in labels.left {
      if ours == theirs {
        a == b or any j in 0..graph.right.size { graph.links(a, j) }
      }
    }
  } by {
    joined_group_has_candidate(graph, a, b)
  }

  prove every i, ours in graph.left {
    (any j in 0..graph.right.size { graph.links(i, j) })
      or clusters[labels.left[i]].has_lone(ours, :left)
  }
}

proof fn lone_groups_are_unpaired(graph: Graph, pass: Pass, clusters: [Cluster]) {
  round = graph.round(pass)

  require every i in 0..graph.left.size {
    every j in 0..graph.right.size { graph.links(i, j) == round.links(i, j) }
  }

  require graph.keeps_lone_groups_apart(clusters),
    every cluster in clusters { graph.allows(cluster) }

  claim every record: Record {
    is_one_sided(record, clusters, :left) == round.leaves_unpaired(:left, record)
  }

  claim every record: Record {
    is_one_sided(record, clusters, :right) == round.leaves_unpaired(:right, record)
  }
}

// Sorting the records that sat out with those that were put back restores their old order.
proof fn sorting_restores_order(
  before: [read Record],
  after: [read Record],
  round: Round,
  side: Side,
) {
  require ids_rise(before)
  require identical(
    if side == :left { round.left } else { round.right },
    groups_in(before, round.pass, side),
  )
  require every b in 0..after.size {
    every a in 0..b { after[a].id <= after[b].id }
  }

  require every id: Text { count_id(after, id) <= count_id(before, id) }
  require every record: Record {
    is_among(record, after)
      == ((is_among(record, before) and not takes_part(record, before, round.pass, side))
        or round.leaves_unpaired(side, record))
  }

  claim identical(after, outlasting(before, round, side)) and ids_rise(after)

  rising_ids_are_unique(before)
  unique_ids_differ(after)
  members_take_part(before, round.pass, side)
  kept = outlasting(before, round, side)
  prove every record in after { is_among(record, kept) }
  same_members_sorted(after, kept, (a, b) => a.id < b.id)
}

spec fn are_results_of(matches: [Match], contests: [Contest], rounds: [Round]) -> Bool {
  (every found in matches {
    any round in rounds { round.allows_match(found) }
  })
    and (every contest in contests {
      any round in rounds { round.allows_contest(contest) }
    })
    and every round in rounds {
      round.has_all_matches(matches) and round.has_all_contests(contests)
    }
}

// Whether this keeps all that was decided before, and adds just the round's results.
spec fn Progress.adds_round(self, before: Progress, round: Round) -> Bool {
  opaque

  if @matches.size < before.matches.size or @contests.size < before.contests.size { return false }
  matches = @matches[before.matches.size..]
  contests = @contests[before.contests.size..]
  identical(@matches, before.matches + matches)
    and identical(@contests, before.contests + contests)
    and (every found in matches { round.allows_match(found) })
    and (every contest in contests { round.allows_contest(contest) })
    and round.has_all_matches(matches)
    and round.has_all_contests(contests)
}

spec fn are_notices_of(pools: [Unsearched], rounds: [Round]) -> Bool {
  (every pool in pools {
    any round in rounds { round.allows_unsearched(pool) }
  }) and every round in rounds { round.has_all_unsearched(pools) }
}

spec fn Progress.adds_notices(self, before: Progress, round: Round) -> Bool {
  opaque

  if @unsearched.size < before.unsearched.size { return false }
  pools = @unsearched[before.unsearched.size..]
  identical(@unsearched, before.unsearched + pools)
    and (every pool in pools { round.allows_unsearched(pool) })
    and round.has_all_unsearched(pools)
}

proof fn one_more_round(before: Progress, after: Progress, rounds: [Round], last: Round) {
  require are_results_of(before.matches, before.contests, rounds), after.adds_round(before, last)
  require are_notices_of(before.unsearched, rounds), after.adds_notices(before, last)

  claim are_results_of(after.matches, after.contests, rounds + [last])
  claim are_notices_of(after.unsearched, rounds + [last])
}

proof fn passes_add_no_record(start: Remaining, passes: [Pass]) {
  claim every record in start.after_all(passes).left { is_among(record, start.left) }
  claim every record in start.after_all(passes).right { is_among(record, start.right) }

  if passes.size > 0 { passes_add_no_record(start, passes[..passes.size - 1]) }
}
