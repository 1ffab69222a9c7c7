// The proof that a contest of a pass that combines has just the fits of its cluster.

part of pairing

spec fn Contest.outline(self, combining: Combining) -> Outline {
  Outline {
    combining,
    singles: @spans(combining.side),
    partners: @spans(combining.side.opposite()),
    tolerances: @tolerances,
  }
}

proof fn contest_has_the_fits(
  graph: Graph,
  pass: Pass,
  side: Side,
  cluster: Cluster,
  part: Part,
  contest: Contest,
) {
  round = graph.round(pass)

  require graph.combines_at(pass, side, cluster, part), contest.is_among(cluster, pass)

  claim contest.has_fits_of(round, part)
  claim every a, record in part.on(side) {
    every b, partner in part.on(side.opposite()) {
      contest.share_a_fit(a, b) == round.links_from(side, record, partner)
    }
  }

  outline = cluster.outline(side, pass)

  prove every choice: Choice {
    every partner: Int {
      outline.fits(choice.members, partner) == round.has_fit_in(part, choice.members, partner)
    }
  } by {
    outline_is_true(graph, pass, side, cluster, part, choice.members, partner)
  }

  prove every a, record in part.on(side) {
    every b, partner in part.on(side.opposite()) {
      contest.share_a_fit(a, b) == round.links_from(side, record, partner)
    }
  } by {
    outline_has_the_link(graph, pass, side, cluster, part, a, b)
  }
}

proof fn outline_has_the_link(
  graph: Graph,
  pass: Pass,
  side: Side,
  cluster: Cluster,
  part: Part,
  a: Int,
  b: Int,
) {
  round = graph.round(pass)
  outline = cluster.outline(side, pass)

  require graph.combines_at(pass, side, cluster, part)
  require 0 <= a < part.on(side).size, 0 <= b < part.on(side.opposite()).size

  (record, partner) = (part.on(side)[a], part.on(side.opposite())[b])

  claim round.links_from(side, record, partner)
    == any choice: Choice { outline.fits(choice.members, b) and choice.members.has(a) }

  prove rises(part.on(side)) and rises(part.on(side.opposite()))
  prove every choice: Choice {
    if outline.fits(choice.members, b) and choice.members.has(a) {
      round.links_from(side, record, partner)
    }
  } by {
    outline_is_true(graph, pass, side, cluster, part, choice.members, b)
  }

  prove every fit: Part {
    if round.is_fit(fit) and fit.on(side).has(record) and fit.on(side.opposite()).has(partner) {
      any choice: Choice { outline.fits(choice.members, b) and choice.members.has(a) }
    }
  } by {
    fit_is_in_outline(graph, pass, side, cluster, part, fit)
  }
}

proof fn combined_contest_is_allowed(
  graph: Graph,
  pass: Pass,
  side: Side,
  cluster: Cluster,
  part: Part,
  contest: Contest,
) {
  round = graph.round(pass)

  require graph.combines_at(pass, side, cluster, part)
  require cluster.is_in_doubt(pass), contest.is_among(cluster, pass)

  claim round.allows_contest(contest)

  if round.is_only_way(part) { only_way_is_one_fit(graph, pass, side, cluster, part) }
  joins_carry_over(graph, pass)
  prove round.is_contested(part)
  contest_has_the_fits(graph, pass, side, cluster, part, contest)
  prove every a, i in part.left {
    every b, j in part.right { contest.links(:left, a, b) == round.links(i, j) }
  }
}

proof fn contest_lists_fit(
  graph: Graph,
  pass: Pass,
  cluster: Cluster,
  part: Part,
  contest: Contest,
  fit: Part,
) {
  round = graph.round(pass)

  require graph.is_for(pass), graph.has_cluster_at(cluster, part), contest.is_among(cluster, pass)
  require round.is_fit(fit), fit.touches(part)

  claim contest.lists(round, fit)

  fit_is_inside(round, part, fit)
  prove names(contest.left, round.left, part.left) and names(contest.right, round.right, part.right)
}
