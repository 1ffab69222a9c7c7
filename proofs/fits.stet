// The proof that a cluster has one fit if, and only if, that fit is the only way.

part of pairing

spec fn Cluster.has_one_fit(self, pass: Pass) -> Bool {
  combined_side(pass) is some(side) and @outline(side, pass).has_one_fit()
}

proof fn cluster_has_a_fit(graph: Graph, pass: Pass, side: Side, cluster: Cluster, part: Part) {
  round = graph.round(pass)

  require graph.combines_at(pass, side, cluster, part)

  claim any fit: Part { round.is_fit(fit) and fit.touches(part) }

  prove any j in part.right { round.share_a_fit(part.left[0], j) }
}

proof fn two_are_one_fit(graph: Graph, pass: Pass, side: Side, cluster: Cluster, part: Part) {
  round = graph.round(pass)

  require graph.combines_at(pass, side, cluster, part), cluster.is_two()

  claim round.is_only_way(part) and round.is_fit(part)

  cluster_has_a_fit(graph, pass, side, cluster, part)
  prove every fit: Part {
    if round.is_fit(fit) and fit.touches(part) { fit == part }
  } by {
    fit_is_inside(round, part, fit)
    same_members_sorted(fit.left, part.left, (a, b) => a < b)
  }
}

proof fn one_fit_is_only_way(graph: Graph, pass: Pass, side: Side, cluster: Cluster, part: Part) {
  round = graph.round(pass)

  require graph.combines_at(pass, side, cluster, part), cluster.has_one_fit(pass)

  claim round.is_only_way(part)

  cluster_has_a_fit(graph, pass, side, cluster, part)
  prove every fit: Part {
    if round.is_fit(fit) and fit.touches(part) { fit == part }
  } by {
    fit_is_in_outline(graph, pass, side, cluster, part, fit)
    prove picked(part.on(side), range_list(0, part.on(side).size)) == part.on(side)
  }
}

proof fn only_way_is_one_fit(graph: Graph, pass: Pass, side: Side, cluster: Cluster, part: Part) {
  round = graph.round(pass)

  require graph.combines_at(pass, side, cluster, part), round.is_only_way(part)

  claim cluster.has_one_fit(pass)

  outline = cluster.outline(side, pass)
  whole = range_list(0, part.on(side).size)
  outline_is_true(graph, pass, side, cluster, part, whole, 0)
  prove every choice: Choice {
    if outline.fits(choice.members, 0) { choice.members == whole }
  } by {
    outline_is_true(graph, pass, side, cluster, part, choice.members, 0)
    fit = fit_of(side, picked(part.on(side), choice.members), part.on(side.opposite())[0])
    prove round.is_fit(fit) and fit.touches(part)
  }
}

// No chain of candidates leads out of a fit that's the only way, so it's a whole cluster.
proof fn only_way_is_cluster(graph: Graph, pass: Pass, cluster: Cluster, part: Part, fit: Part) {
  round = graph.round(pass)

  require graph.is_for(pass), graph.has_cluster_at(cluster, part)
  require round.is_only_way(fit), fit.touches(part)

  claim identical(fit, part)

  fit_is_linked(round, fit)
  fit_is_inside(round, part, fit)
  prove round.is_closed(fit)
  prove graph.is_closed(fit)
  prove every i in part.left { graph.joins(fit.left[0], i) }
  same_members_sorted(fit.left, part.left, (a, b) => a < b)
  same_members_sorted(fit.right, part.right, (a, b) => a < b)
}

proof fn match_reports_fit(graph: Graph, pass: Pass, cluster: Cluster, part: Part) {
  require graph.has_cluster_at(cluster, part)

  claim every found: Match {
    found.is_of(cluster, pass) == found.reports_fit(graph.round(pass), part)
  }

  picked_records(cluster.left, graph.left, part.left, range_list(0, part.left.size))
  picked_records(cluster.right, graph.right, part.right, range_list(0, part.right.size))
}

proof fn matched_is_only_way(graph: Graph, pass: Pass, side: Side, cluster: Cluster, part: Part) {
  require graph.combines_at(pass, side, cluster, part), cluster.is_matched(pass)

  claim graph.round(pass).is_only_way(part)

  if cluster.is_two() {
    two_are_one_fit(graph, pass, side, cluster, part)
  } else {
    one_fit_is_only_way(graph, pass, side, cluster, part)
  }
}
