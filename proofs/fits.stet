// The proof that a cluster is matched if it has one fit, and is contested if it has more.

part of pairing

spec fn Cluster.outline(self, side: Side, pass: Pass) -> Outline {
  combining = Combining { side, most: most_combined(pass) }
  combining.outline(@groups(side), @groups(side.opposite()), pass.tolerances)
}

spec fn Cluster.has_one_fit(self, pass: Pass) -> Bool {
  combined_side(pass) is some(side) and @outline(side, pass).has_one_fit()
}

// In a pass that combines, the combined records stand alone, and all the groups have one key.
spec fn Cluster.suits(self, pass: Pass) -> Bool {
  opaque

  side = combined_side(pass) else return true
  are_singles(@groups(side)) and every ours in @left {
    every theirs in @right { ours.key == theirs.key }
  }
}

spec fn Contest.outline(self, combining: Combining) -> Outline {
  Outline {
    combining,
    singles: @spans(combining.side),
    partners: @spans(combining.side.opposite()),
    tolerances: @tolerances,
  }
}

// Whether the part has a group on each side, and just those that chains of candidates join.
spec fn Graph.is_cluster(self, part: Part) -> Bool {
  part.left.size > 0
    and part.right.size > 0
    and rises(part.left)
    and rises(part.right)
    and (every i in part.left {
      any j in part.right { @links(i, j) }
    })
    and (every j in part.right {
      any i in part.left { @links(i, j) }
    })
    and @is_closed(part)
    and every a in part.left {
      every b in part.left { @joins(a, b) }
    }
}

spec fn Graph.has_cluster_at(self, cluster: Cluster, part: Part) -> Bool {
  opaque

  @is_cluster(part)
    and are_at(cluster.left, @left, part.left)
    and are_at(cluster.right, @right, part.right)
}

spec fn Cluster.is_two_sided(self) -> Bool { @left.size > 0 and @right.size > 0 }

spec fn Graph.is_covered_by(self, clusters: [Cluster]) -> Bool {
  opaque

  (every cluster in clusters {
    if cluster.is_two_sided() {
      any part: Part { @has_cluster_at(cluster, part) }
    }
  })
    and every i in 0..@left.size {
      every j in 0..@right.size {
        if @links(i, j) {
          any cluster in clusters {
            any part: Part { @has_cluster_at(cluster, part) and part.left.has(i) }
          }
        }
      }
    }
}

spec fn Labels.part(self, label: Int) -> Part {
  Part {
    left: positions_of(@left, label, @left.size),
    right: positions_of(@right, label, @right.size),
  }
}

proof fn labels_cover_graph(graph: Graph, labels: Labels, clusters: [Cluster]) {
  require graph.is_labeled_by(labels), clusters.size == labels.count + 1
  require every label, cluster in clusters {
    identical(cluster.left, labeled(graph.left, labels.left, label, graph.left.size))
      and identical(cluster.right, labeled(graph.right, labels.right, label, graph.right.size))
  }

  claim graph.is_covered_by(clusters)

  prove every label, cluster in clusters {
    if cluster.is_two_sided() { graph.has_cluster_at(cluster, labels.part(label)) }
  } by {
    label_is_cluster(graph, labels, label, cluster)
  }

  prove every i, label in labels.left {
    every j in 0..graph.right.size {
      if graph.links(i, j) {
        graph.has_cluster_at(clusters[label], labels.part(label)) and labels.part(label).left.has(i)
      }
    }
  }
}

// What's known of a pass that combines this side, and of one of its clusters.
spec fn Graph.combines_at(self, pass: Pass, side: Side, cluster: Cluster, part: Part) -> Bool {
  @is_for(pass)
    and combined_side(pass) == side
    and stand_alone(@left, @right, pass)
    and @has_cluster_at(cluster, part)
}

proof fn cluster_has_one_key(graph: Graph, cluster: Cluster, part: Part) {
  require graph.has_cluster_at(cluster, part)

  claim every ours in cluster.left {
    every theirs in cluster.right { ours.key == theirs.key }
  }
}

proof fn clusters_suit(graph: Graph, pass: Pass, clusters: [Cluster]) {
  require graph.is_for(pass),
    stand_alone(graph.left, graph.right, pass),
    graph.is_covered_by(clusters)

  claim every cluster in clusters {
    if cluster.is_contested() { cluster.suits(pass) }
  }

  claim every cluster in clusters {
    if cluster.is_two() { fits(cluster.left[0], cluster.right[0], pass.tolerances) }
  }

  prove every cluster in clusters {
    every part: Part {
      if graph.has_cluster_at(cluster, part) {
        cluster.suits(pass)
          and (not cluster.is_two() or fits(cluster.left[0], cluster.right[0], pass.tolerances))
      }
    }
  } by {
    cluster_has_one_key(graph, cluster, part)
    if cluster.is_two() {
      if combined_side(pass) is some(side) {
        two_are_one_fit(graph, pass, side, cluster, part)
        summaries_decide(cluster.left[0], cluster.right[0], pass)
      }
    }
  }
}

proof fn picked_records(chosen: [Group], groups: [Group], positions: [Int], members: [Int]) {
  require are_at(chosen, groups, positions), are_in_range(members, positions.size)

  claim identical(
    records_at(records_of(chosen), members),
    records_at(records_of(groups), picked(positions, members)),
  )

  if members.size > 0 {
    picked_records(chosen, groups, positions, members[..members.size - 1])
  }
}

proof fn picking_keeps_order(positions: [Int], members: [Int]) {
  require rises(positions), are_in_range(members, positions.size)

  claim rises(picked(positions, members)) == rises(members)
}

// The opposite of `picked`.
spec fn placed(positions: [Int], chosen: [Int]) -> [Int] {
  claim result.size == chosen.size
  claim if every at in chosen { positions.has(at) } {
    are_in_range(result, positions.size) and picked(positions, result) == chosen
  }

  chosen.map(at => positions.find(at) else -1)
}

// A combined record that has a candidate is in a pool that's searched.
proof fn cluster_is_searched(graph: Graph, pass: Pass, side: Side, cluster: Cluster, part: Part) {
  require graph.combines_at(pass, side, cluster, part)

  round = graph.round(pass)

  claim every at in part.on(side) { not round.is_over_limit(side, at) }

  prove every i in part.left {
    any j in part.right { round.share_a_fit(i, j) }
  }

  prove every j in part.right {
    any i in part.left { round.share_a_fit(i, j) }
  }
}

proof fn outline_is_true(
  graph: Graph,
  pass: Pass,
  side: Side,
  cluster: Cluster,
  part: Part,
  members: [Int],
  partner: Int,
) {
  require graph.combines_at(pass, side, cluster, part)

  round = graph.round(pass)

  claim cluster.outline(side, pass).fits(members, partner)
    == round.has_fit_in(part, members, partner)

  singles = cluster.groups(side)
  partners = cluster.groups(side.opposite())
  all = if side == :left { graph.left } else { graph.right }
  others = if side == :left { graph.right } else { graph.left }
  prove are_at(singles, all, part.on(side)) and are_at(partners, others, part.on(side.opposite()))
  drawn_from_all(members, singles.size)
  if are_in_range(members, singles.size) and 0 <= partner < partners.size {
    chosen = picked(part.on(side), members)
    fit_by_side(round, side, chosen, part.on(side.opposite())[partner])
    picking_keeps_order(part.on(side), members)
    picked_records(singles, all, part.on(side), members)
    cluster_is_searched(graph, pass, side, cluster, part)
    cluster_has_one_key(graph, cluster, part)
    if members.size > 0 {
      spans_decide_fit(singles, members, side, partners[partner], pass)
    }
  }
}

proof fn drawn_from_all(members: [Int], size: Int) {
  claim are_in_range(members, size) == every at in members { range_list(0, size).has(at) }

  prove every at in members {
    if 0 <= at < size { range_list(0, size).has(at) }
  } by {
    prove range_list(0, size)[at] == at
  }
}

// A fit that touches a closed part is all inside it.
proof fn fit_is_inside(round: Round, part: Part, fit: Part) {
  require round.is_closed(part), round.is_fit(fit), fit.touches(part)

  claim (every i in fit.left { part.left.has(i) }) and every j in fit.right { part.right.has(j) }

  fit_is_linked(round, fit)
}

proof fn fit_is_linked(round: Round, fit: Part) {
  require round.is_fit(fit)

  claim fit.left.size > 0 and fit.right.size > 0 and rises(fit.left) and rises(fit.right)
  claim round.combines() and every i in fit.left {
    every j in fit.right { round.links(i, j) }
  }
}

spec fn Part.members_of(self, side: Side, fit: Part) -> [Int] { placed(@on(side), fit.on(side)) }

spec fn Part.partner_of(self, side: Side, fit: Part) -> Int {
  placed(@on(side.opposite()), fit.on(side.opposite())).first() else -1
}

proof fn fit_is_in_outline(
  graph: Graph,
  pass: Pass,
  side: Side,
  cluster: Cluster,
  part: Part,
  fit: Part,
) {
  round = graph.round(pass)

  require graph.combines_at(pass, side, cluster, part), round.is_fit(fit), fit.touches(part)

  choice = Choice { members: part.members_of(side, fit) }
  partner = part.partner_of(side, fit)

  claim cluster.outline(side, pass).fits(choice.members, partner)
  claim are_in_range(choice.members, part.on(side).size)
    and 0 <= partner < part.on(side.opposite()).size
  claim picked(part.on(side), choice.members) == fit.on(side)
  claim fit.on(side.opposite()) == [part.on(side.opposite())[partner]]

  fit_is_inside(round, part, fit)
  outline_is_true(graph, pass, side, cluster, part, choice.members, partner)
}

proof fn cluster_has_a_fit(graph: Graph, pass: Pass, side: Side, cluster: Cluster, part: Part) {
  round = graph.round(pass)

  require graph.combines_at(pass, side, cluster, part)

  claim any fit: Part { round.is_fit(fit) and fit.touches(part) }

  prove any j in part.right { round.share_a_fit(part.left[0], j) }
}

proof fn two_are_one_fit(graph: Graph, pass: Pass, side: Side, cluster: Cluster, part: Part) {
  round = graph.round(pass)

  require graph.combines_at(pass, side, cluster, part), cluster.is_two()

  claim round.is_only_way(part) and round.is_fit(part)

  cluster_has_a_fit(graph, pass, side, cluster, part)
  prove every fit: Part {
    if round.is_fit(fit) and fit.touches(part) { fit == part }
  } by {
    fit_is_inside(round, part, fit)
    same_members_sorted(fit.left, part.left, (a, b) => a < b)
  }
}

proof fn one_fit_is_only_way(graph: Graph, pass: Pass, side: Side, cluster: Cluster, part: Part) {
  round = graph.round(pass)

  require graph.combines_at(pass, side, cluster, part), cluster.has_one_fit(pass)

  claim round.is_only_way(part)

  cluster_has_a_fit(graph, pass, side, cluster, part)
  prove every fit: Part {
    if round.is_fit(fit) and fit.touches(part) { fit == part }
  } by {
    fit_is_in_outline(graph, pass, side, cluster, part, fit)
    prove picked(part.on(side), range_list(0, part.on(side).size)) == part.on(side)
  }
}

proof fn only_way_is_one_fit(graph: Graph, pass: Pass, side: Side, cluster: Cluster, part: Part) {
  round = graph.round(pass)

  require graph.combines_at(pass, side, cluster, part), round.is_only_way(part)

  claim cluster.has_one_fit(pass)

  outline = cluster.outline(side, pass)
  whole = range_list(0, part.on(side).size)
  outline_is_true(graph, pass, side, cluster, part, whole, 0)
  prove every choice: Choice {
    if outline.fits(choice.members, 0) { choice.members == whole }
  } by {
    outline_is_true(graph, pass, side, cluster, part, choice.members, 0)
    fit = fit_of(side, picked(part.on(side), choice.members), part.on(side.opposite())[0])
    prove round.is_fit(fit) and fit.touches(part)
  }
}

// No chain of candidates leads out of a fit that's the only way, so it's a whole cluster.
proof fn only_way_is_cluster(graph: Graph, pass: Pass, cluster: Cluster, part: Part, fit: Part) {
  round = graph.round(pass)

  require graph.is_for(pass), graph.has_cluster_at(cluster, part)
  require round.is_only_way(fit), fit.touches(part)

  claim identical(fit, part)

  fit_is_linked(round, fit)
  fit_is_inside(round, part, fit)
  prove round.is_closed(fit)
  prove graph.is_closed(fit)
  prove every i in part.left { graph.joins(fit.left[0], i) }
  same_members_sorted(fit.left, part.left, (a, b) => a < b)
  same_members_sorted(fit.right, part.right, (a, b) => a < b)
}

proof fn match_reports_fit(graph: Graph, pass: Pass, cluster: Cluster, part: Part) {
  require graph.has_cluster_at(cluster, part)

  claim every found: Match {
    found.is_of(cluster, pass) == found.reports_fit(graph.round(pass), part)
  }

  picked_records(cluster.left, graph.left, part.left, range_list(0, part.left.size))
  picked_records(cluster.right, graph.right, part.right, range_list(0, part.right.size))
}

proof fn contest_has_the_fits(
  graph: Graph,
  pass: Pass,
  side: Side,
  cluster: Cluster,
  part: Part,
  contest: Contest,
) {
  round = graph.round(pass)

  require graph.combines_at(pass, side, cluster, part), contest.is_among(cluster, pass)

  claim contest.has_fits_of(round, part)
  claim every a, record in part.on(side) {
    every b, partner in part.on(side.opposite()) {
      contest.share_a_fit(a, b) == round.links_from(side, record, partner)
    }
  }

  outline = cluster.outline(side, pass)

  prove every choice: Choice {
    every partner: Int {
      outline.fits(choice.members, partner) == round.has_fit_in(part, choice.members, partner)
    }
  } by {
    outline_is_true(graph, pass, side, cluster, part, choice.members, partner)
  }

  prove every a, record in part.on(side) {
    every b, partner in part.on(side.opposite()) {
      contest.share_a_fit(a, b) == round.links_from(side, record, partner)
    }
  } by {
    outline_has_the_link(graph, pass, side, cluster, part, a, b)
  }
}

proof fn outline_has_the_link(
  graph: Graph,
  pass: Pass,
  side: Side,
  cluster: Cluster,
  part: Part,
  a: Int,
  b: Int,
) {
  round = graph.round(pass)
  outline = cluster.outline(side, pass)

  require graph.combines_at(pass, side, cluster, part)
  require 0 <= a < part.on(side).size, 0 <= b < part.on(side.opposite()).size

  (record, partner) = (part.on(side)[a], part.on(side.opposite())[b])

  claim round.links_from(side, record, partner)
    == any choice: Choice { outline.fits(choice.members, b) and choice.members.has(a) }

  prove rises(part.on(side)) and rises(part.on(side.opposite()))
  prove every choice: Choice {
    if outline.fits(choice.members, b) and choice.members.has(a) {
      round.links_from(side, record, partner)
    }
  } by {
    outline_is_true(graph, pass, side, cluster, part, choice.members, b)
  }

  prove every fit: Part {
    if round.is_fit(fit) and fit.on(side).has(record) and fit.on(side.opposite()).has(partner) {
      any choice: Choice { outline.fits(choice.members, b) and choice.members.has(a) }
    }
  } by {
    fit_is_in_outline(graph, pass, side, cluster, part, fit)
  }
}

proof fn combined_contest_is_allowed(
  graph: Graph,
  pass: Pass,
  side: Side,
  cluster: Cluster,
  part: Part,
  contest: Contest,
) {
  round = graph.round(pass)

  require graph.combines_at(pass, side, cluster, part)
  require cluster.is_in_doubt(pass), contest.is_among(cluster, pass)

  claim round.allows_contest(contest)

  if round.is_only_way(part) { only_way_is_one_fit(graph, pass, side, cluster, part) }
  joins_carry_over(graph, pass)
  prove round.is_contested(part)
  contest_has_the_fits(graph, pass, side, cluster, part, contest)
  prove every a, i in part.left {
    every b, j in part.right { contest.links(:left, a, b) == round.links(i, j) }
  }
}

proof fn contest_lists_fit(
  graph: Graph,
  pass: Pass,
  cluster: Cluster,
  part: Part,
  contest: Contest,
  fit: Part,
) {
  round = graph.round(pass)

  require graph.is_for(pass), graph.has_cluster_at(cluster, part), contest.is_among(cluster, pass)
  require round.is_fit(fit), fit.touches(part)

  claim contest.lists(round, fit)

  fit_is_inside(round, part, fit)
  prove names(contest.left, round.left, part.left) and names(contest.right, round.right, part.right)
}

// Whether a match or a contest has the fit, as the rules say it should.
spec fn Progress.has_fit(self, round: Round, fit: Part) -> Bool {
  opaque

  if round.is_only_way(fit) {
    any found in @matches { found.reports_fit(round, fit) }
  } else {
    any contest in @contests { contest.lists(round, fit) }
  }
}

proof fn fit_is_settled(
  graph: Graph,
  pass: Pass,
  side: Side,
  cluster: Cluster,
  part: Part,
  decided: Progress,
  fit: Part,
) {
  round = graph.round(pass)

  require graph.combines_at(pass, side, cluster, part), round.is_fit(fit), fit.touches(part)
  require if cluster.is_matched(pass) {
    any found in decided.matches { found.is_of(cluster, pass) }
  } else {
    any contest in decided.contests { contest.is_among(cluster, pass) }
  }

  claim decided.has_fit(round, fit)

  if round.is_only_way(fit) {
    only_way_is_cluster(graph, pass, cluster, part, fit)
    only_way_is_one_fit(graph, pass, side, cluster, part)
    match_reports_fit(graph, pass, cluster, part)
  } else {
    if cluster.is_matched(pass) { matched_is_only_way(graph, pass, side, cluster, part) }
    prove every contest in decided.contests {
      if contest.is_among(cluster, pass) { contest.lists(round, fit) }
    } by {
      contest_lists_fit(graph, pass, cluster, part, contest, fit)
    }
  }
}

proof fn matched_is_only_way(graph: Graph, pass: Pass, side: Side, cluster: Cluster, part: Part) {
  require graph.combines_at(pass, side, cluster, part), cluster.is_matched(pass)

  claim graph.round(pass).is_only_way(part)

  if cluster.is_two() {
    two_are_one_fit(graph, pass, side, cluster, part)
  } else {
    one_fit_is_only_way(graph, pass, side, cluster, part)
  }
}

proof fn combined_clusters_follow_rules(
  graph: Graph,
  pass: Pass,
  clusters: [Cluster],
  decided: Progress,
) {
  round = graph.round(pass)

  require graph.is_for(pass),
    stand_alone(graph.left, graph.right, pass),
    graph.is_covered_by(clusters)
  require decided.has_settled(clusters, pass), are_contests_of(decided.contests, clusters, pass)

  claim not round.combines() or decided.follows(round)

  if combined_side(pass) is some(side) {
    prove every found in decided.matches {
      every cluster in clusters {
        every part: Part {
          if graph.has_cluster_at(cluster, part)
              and cluster.is_matched(pass)
              and found.is_of(cluster, pass) {
            round.allows_match(found)
          }
        }
      }
    } by {
      matched_is_only_way(graph, pass, side, cluster, part)
      match_reports_fit(graph, pass, cluster, part)
    }

    prove every contest in decided.contests {
      every cluster in clusters {
        every part: Part {
          if graph.has_cluster_at(cluster, part)
              and cluster.is_in_doubt(pass)
              and contest.is_among(cluster, pass) {
            round.allows_contest(contest)
          }
        }
      }
    } by {
      combined_contest_is_allowed(graph, pass, side, cluster, part, contest)
    }

    prove every fit: Part {
      if round.is_fit(fit) { decided.has_fit(round, fit) }
    } by {
      prove graph.links(fit.left[0], fit.right[0])
      prove every cluster in clusters {
        every part: Part {
          if graph.has_cluster_at(cluster, part) and part.left.has(fit.left[0]) {
            decided.has_fit(round, fit)
          }
        }
      } by {
        fit_is_settled(graph, pass, side, cluster, part, decided, fit)
      }
    }
  }
}

// Whether these are all the combinations of the contest's records, each with its window.
spec fn Contest.has_combinations(self, combining: Combining, all: [Combination]) -> Bool {
  @combining == combining
    and (every each in all {
      are_in_range(each.members, @listed(combining.side).size)
        and each.window.size == @tolerances.size
        and every partner, spans in @spans(combining.side.opposite()) {
          lies_inside(spans, each.window) == @fits(each.members, partner)
        }
    })
    and every choice: Choice {
      every partner in 0..@listed(combining.side.opposite()).size {
        if @fits(choice.members, partner) {
          any each in all { each.members == choice.members }
        }
      }
    }
}

// Whether these are the members of just the combinations that fit the partner.
spec fn Contest.are_fitting(self, side: Side, partner: Int, found: [List<Int>]) -> Bool {
  (every members in found {
    are_in_range(members, @listed(side).size) and @fits(members, partner)
  })
    and every choice: Choice {
      if @fits(choice.members, partner) {
        any members in found { members == choice.members }
      }
    }
}
