// Terms for the proof that a contest has just the groups that chains of candidates join.

part of pairing

spec fn Graph.is_closed(self, part: Part) -> Bool {
  every i in 0..@left.size {
    every j in 0..@right.size {
      if @links(i, j) { part.left.has(i) == part.right.has(j) }
    }
  }
}

spec fn Graph.joins(self, a: Int, b: Int) -> Bool {
  opaque

  0 <= a < @left.size
    and 0 <= b < @left.size
    and @left[a].key == @left[b].key
    and every part: Part {
      if @is_closed(part) { part.left.has(a) == part.left.has(b) }
    }
}

// Whether the left groups that share a label are joined.
spec fn Graph.joins_alike(self, labels: [Size?]) -> Bool {
  opaque

  every a, ours in labels {
    every b, theirs in labels {
      if ours is not none and ours == theirs { @joins(a, b) }
    }
  }
}

proof fn new_label_joins(graph: Graph, before: [Size?], after: [Size?], start: Int, label: Size) {
  require graph.joins_alike(before), before.size == graph.left.size, after.size == before.size
  require every at, own in before {
    own != label and after[at] == if at == start { label } else { own }
  }

  claim graph.joins_alike(after)
}

// The label spreads to candidates of the right group j, which has a candidate with that label.
proof fn spreading_joins(graph: Graph, before: [Size?], after: [Size?], j: Int, label: Size) {
  require graph.joins_alike(before), after.size == before.size
  require any i, own in before { own == label and graph.links(i, j) }
  require every i, own in after { own == before[i] or (own == label and graph.links(i, j)) }

  claim graph.joins_alike(after)
}

proof fn joined_group_has_candidate(graph: Graph, a: Int, b: Int) {
  require graph.joins(a, b)

  claim a == b or any j in 0..graph.right.size { graph.links(a, j) }

  prove a == b or not graph.is_closed(Part { left: [a], right: [] })
}

spec fn Graph.is_contested(self, part: Part) -> Bool {
  part.left.size + part.right.size > 2
    and rises(part.left)
    and rises(part.right)
    and (every i in part.left {
      any j in part.right { @links(i, j) }
    })
    and (every j in part.right {
      any i in part.left { @links(i, j) }
    })
    and @is_closed(part)
    and every a in part.left {
      every b in part.left { @joins(a, b) }
    }
}

spec fn Graph.contests(self, cluster: Cluster) -> Bool {
  opaque

  any part: Part { @contests_at(cluster, part) }
}

spec fn Graph.contests_at(self, cluster: Cluster, part: Part) -> Bool {
  opaque

  @is_contested(part)
    and are_at(cluster.left, @left, part.left)
    and are_at(cluster.right, @right, part.right)
}

spec fn are_at(chosen: [Group], groups: [Group], positions: [Int]) -> Bool {
  chosen.size == positions.size
    and every n, at in positions { 0 <= at < groups.size and identical(chosen[n], groups[at]) }
}

// The positions below `end` that have this label.
spec fn positions_of(labels: [Size], label: Int, end: Int) -> [Int] {
  require 0 <= end <= labels.size

  claim every at in result { 0 <= at < end and labels[at] == label }
  claim every at in 0..end { result.has(at) == (labels[at] == label) }
  claim rises(result)

  if end == 0 { return [] }
  before = positions_of(labels, label, end - 1)
  if labels[end - 1] == label { before + [end - 1] } else { before }
}

proof fn label_is_contested(graph: Graph, labels: Labels, label: Int, cluster: Cluster) {
  require graph.is_labeled_by(labels)
  require identical(cluster.left, labeled(graph.left, labels.left, label, graph.left.size))
  require identical(cluster.right, labeled(graph.right, labels.right, label, graph.right.size))
  require cluster.is_contested()

  claim graph.contests(cluster)

  label_is_cluster(graph, labels, label, cluster)
}

proof fn label_is_cluster(graph: Graph, labels: Labels, label: Int, cluster: Cluster) {
  require graph.is_labeled_by(labels)
  require identical(cluster.left, labeled(graph.left, labels.left, label, graph.left.size))
  require identical(cluster.right, labeled(graph.right, labels.right, label, graph.right.size))
  require cluster.is_two_sided()

  part = labels.part(label)

  claim graph.has_cluster_at(cluster, part)

  prove every a in part.left {
    every b in part.left {
      a == b or any j in 0..graph.right.size { graph.links(a, j) }
    }
  } by {
    joined_group_has_candidate(graph, a, b)
  }

  prove graph.is_closed(part)
  prove every j in part.right {
    any i in part.left { graph.links(i, j) }
  }

  prove every i in part.left {
    any j in 0..graph.right.size { graph.links(i, j) }
  }

  prove every i in part.left {
    any j in part.right { graph.links(i, j) }
  }
}

// Whether candidates that have a rival are always in one contested cluster.
spec fn Graph.keeps_candidates_together(self, clusters: [Cluster]) -> Bool {
  opaque

  every i, ours in @left {
    every j, theirs in @right {
      if @links(i, j) and not @links_only(i, j) {
        any cluster in clusters { cluster.contests(ours, theirs) }
      }
    }
  }
}

spec fn Cluster.contests(self, ours: Group, theirs: Group) -> Bool {
  @is_contested()
    and (any group in @left { identical(group, ours) })
    and any group in @right { identical(group, theirs) }
}

proof fn rivals_are_contested(graph: Graph, pass: Pass, clusters: [Cluster], contests: [Contest]) {
  round = graph.round(pass)

  require graph.is_for(pass), not round.combines()
  require graph.keeps_candidates_together(clusters), are_contests_of(contests, clusters, pass)

  claim round.has_all_contests(contests)

  prove every i in 0..graph.left.size {
    every j in 0..graph.right.size { graph.links_only(i, j) == round.are_sole_candidates(i, j) }
  }
}

spec fn Cluster.is_contested(self) -> Bool {
  @left.size > 0 and @right.size > 0 and @left.size + @right.size > 2
}

spec fn Contest.is_among(self, cluster: Cluster, pass: Pass) -> Bool {
  opaque

  @pass == pass.name
    and are_ids_of(@left, cluster.left)
    and are_ids_of(@right, cluster.right)
    and @combined_side() == combined_side(pass)
    and match @combining {
      some(combining) => identical(@outline(combining), cluster.outline(combining.side, pass))
      none => every a, ours in cluster.left {
        every b, theirs in cluster.right {
          @links(:left, a, b) == are_near(ours.spans, theirs.spans, pass.tolerances)
        }
      }
    }
}

spec fn Lookup.is_for(self, contenders: [List<Text>], tolerances: [Tolerance]) -> Bool {
  locates(@positions, contenders)
    and @index.axes == tolerances.size
    and @index.spans.size == contenders.size
    and every spans in @index.spans { are_spans_for(spans, tolerances) }
}

spec fn locates(positions: Map<Text, Size>, contenders: [List<Text>]) -> Bool {
  opaque

  every id: Text {
    positions.get(id) == contenders.find_where(ids => ids.has(id))
  }
}

spec fn are_ids_of(contenders: [List<Text>], groups: [Group]) -> Bool {
  contenders.size == groups.size
    and every at, group in groups { contenders[at] == ids_in(group.records) }
}

spec fn Cluster.is_in_doubt(self, pass: Pass) -> Bool { @is_contested() and not @has_one_fit(pass) }

spec fn are_contests_of(contests: [Contest], clusters: [Cluster], pass: Pass) -> Bool {
  (every contest in contests {
    any cluster in clusters {
      cluster.is_in_doubt(pass) and contest.is_among(cluster, pass)
    }
  })
    and every cluster in clusters {
      if cluster.is_in_doubt(pass) {
        any contest in contests { contest.is_among(cluster, pass) }
      }
    }
}

proof fn contest_is_allowed(graph: Graph, pass: Pass, cluster: Cluster, contest: Contest) {
  round = graph.round(pass)

  require graph.is_for(pass), not round.combines()
  require graph.contests(cluster), contest.is_among(cluster, pass)

  claim round.allows_contest(contest)

  prove every part: Part {
    if graph.contests_at(cluster, part) {
      every i in part.left {
        every j in part.right { graph.left[i].key == graph.right[j].key }
      }
    }
  }

  joins_carry_over(graph, pass)
  prove every part: Part { not round.is_only_way(part) }

  prove every part: Part {
    if graph.contests_at(cluster, part) {
      round.is_contested(part) and contest.reports(round, part)
    }
  }
}

proof fn joins_carry_over(graph: Graph, pass: Pass) {
  round = graph.round(pass)

  require graph.is_for(pass)

  claim every a in 0..graph.left.size {
    every b in 0..graph.left.size {
      if graph.joins(a, b) { round.joins(a, b) }
    }
  }
}
