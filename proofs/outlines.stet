// The proof that a cluster's outline, which is just its spans, has the same fits as the rules give.

part of pairing

spec fn Cluster.outline(self, side: Side, pass: Pass) -> Outline {
  combining = Combining { side, most: most_combined(pass) }
  combining.outline(@groups(side), @groups(side.opposite()), pass.tolerances)
}

// What's known of a pass that combines this side, and of one of its clusters.
spec fn Graph.combines_at(self, pass: Pass, side: Side, cluster: Cluster, part: Part) -> Bool {
  @is_for(pass)
    and combined_side(pass) == side
    and stand_alone(@left, @right, pass)
    and @has_cluster_at(cluster, part)
}

proof fn picked_records(chosen: [Group], groups: [Group], positions: [Int], members: [Int]) {
  require are_at(chosen, groups, positions), are_in_range(members, positions.size)

  claim identical(
    records_at(records_of(chosen), members),
    records_at(records_of(groups), picked(positions, members)),
  )

  if members.size > 0 {
    picked_records(chosen, groups, positions, members[..members.size - 1])
  }
}

proof fn picking_keeps_order(positions: [Int], members: [Int]) {
  require rises(positions), are_in_range(members, positions.size)

  claim rises(picked(positions, members)) == rises(members)
}

// The opposite of `picked`.
spec fn placed(positions: [Int], chosen: [Int]) -> [Int] {
  claim result.size == chosen.size
  claim if every at in chosen { positions.has(at) } {
    are_in_range(result, positions.size) and picked(positions, result) == chosen
  }

  chosen.map(at => positions.find(at) else -1)
}

// A combined record that has a candidate is in a pool that's searched.
proof fn cluster_is_searched(graph: Graph, pass: Pass, side: Side, cluster: Cluster, part: Part) {
  require graph.combines_at(pass, side, cluster, part)

  round = graph.round(pass)

  claim every at in part.on(side) { not round.is_over_limit(side, at) }

  prove every i in part.left {
    any j in part.right { round.share_a_fit(i, j) }
  }

  prove every j in part.right {
    any i in part.left { round.share_a_fit(i, j) }
  }
}

proof fn outline_is_true(
  graph: Graph,
  pass: Pass,
  side: Side,
  cluster: Cluster,
  part: Part,
  members: [Int],
  partner: Int,
) {
  require graph.combines_at(pass, side, cluster, part)

  round = graph.round(pass)

  claim cluster.outline(side, pass).fits(members, partner)
    == round.has_fit_in(part, members, partner)

  singles = cluster.groups(side)
  partners = cluster.groups(side.opposite())
  all = if side == :left { graph.left } else { graph.right }
  others = if side == :left { graph.right } else { graph.left }
  prove are_at(singles, all, part.on(side)) and are_at(partners, others, part.on(side.opposite()))
  drawn_from_all(members, singles.size)
  if are_in_range(members, singles.size) and 0 <= partner < partners.size {
    chosen = picked(part.on(side), members)
    fit_by_side(round, side, chosen, part.on(side.opposite())[partner])
    picking_keeps_order(part.on(side), members)
    picked_records(singles, all, part.on(side), members)
    cluster_is_searched(graph, pass, side, cluster, part)
    cluster_has_one_key(graph, cluster, part)
    if members.size > 0 {
      spans_decide_fit(singles, members, side, partners[partner], pass)
    }
  }
}

proof fn drawn_from_all(members: [Int], size: Int) {
  claim are_in_range(members, size) == every at in members { range_list(0, size).has(at) }

  prove every at in members {
    if 0 <= at < size { range_list(0, size).has(at) }
  } by {
    prove range_list(0, size)[at] == at
  }
}

// A fit that touches a closed part is all inside it.
proof fn fit_is_inside(round: Round, part: Part, fit: Part) {
  require round.is_closed(part), round.is_fit(fit), fit.touches(part)

  claim (every i in fit.left { part.left.has(i) }) and every j in fit.right { part.right.has(j) }

  fit_is_linked(round, fit)
}

proof fn fit_is_linked(round: Round, fit: Part) {
  require round.is_fit(fit)

  claim fit.left.size > 0 and fit.right.size > 0 and rises(fit.left) and rises(fit.right)
  claim round.combines() and every i in fit.left {
    every j in fit.right { round.links(i, j) }
  }
}

spec fn Part.members_of(self, side: Side, fit: Part) -> [Int] { placed(@on(side), fit.on(side)) }

spec fn Part.partner_of(self, side: Side, fit: Part) -> Int {
  placed(@on(side.opposite()), fit.on(side.opposite())).first() else -1
}

proof fn fit_is_in_outline(
  graph: Graph,
  pass: Pass,
  side: Side,
  cluster: Cluster,
  part: Part,
  fit: Part,
) {
  round = graph.round(pass)

  require graph.combines_at(pass, side, cluster, part), round.is_fit(fit), fit.touches(part)

  choice = Choice { members: part.members_of(side, fit) }
  partner = part.partner_of(side, fit)

  claim cluster.outline(side, pass).fits(choice.members, partner)
  claim are_in_range(choice.members, part.on(side).size)
    and 0 <= partner < part.on(side.opposite()).size
  claim picked(part.on(side), choice.members) == fit.on(side)
  claim fit.on(side.opposite()) == [part.on(side.opposite())[partner]]

  fit_is_inside(round, part, fit)
  outline_is_true(graph, pass, side, cluster, part, choice.members, partner)
}
