// The proof that the labels split the groups into just the clusters that chains of candidates join.

part of pairing

// Those of the first `end` groups that have this label.
spec fn labeled(groups: [Group], labels: [Size], label: Int, end: Int) -> [Group] {
  require 0 <= end <= groups.size, labels.size == groups.size

  claim every group in result {
    any at in 0..end { labels[at] == label and identical(groups[at], group) }
  }

  claim are_at(result, groups, positions_of(labels, label, end))
  claim result.is_empty() == every at in 0..end { labels[at] != label }
  claim (result.size <= 1) == every a in 0..end {
    every b in 0..a { labels[a] != label or labels[b] != label }
  }

  if end == 0 { return [] }
  before = labeled(groups, labels, label, end - 1)
  if labels[end - 1] == label { before + [groups[end - 1]] } else { before }
}

// Whether each cluster has just the groups whose label is its position.
spec fn Labels.sort_into(self, clusters: [Cluster], left: [Group], right: [Group]) -> Bool {
  @left.size == left.size
    and @right.size == right.size
    and clusters.size == @count + 1
    and every label, cluster in clusters {
      identical(cluster.left, labeled(left, @left, label, left.size))
        and identical(cluster.right, labeled(right, @right, label, right.size))
    }
}

spec fn Cluster.is_two(self) -> Bool { @left.size == 1 and @right.size == 1 }

spec fn Graph.is_pair(self, cluster: Cluster, i: Int, j: Int) -> Bool {
  @links_only(i, j)
    and cluster.left.size == 1
    and cluster.right.size == 1
    and identical(cluster.left[0], @left[i])
    and identical(cluster.right[0], @right[j])
}

// A cluster of two is a pair of sole candidates, and the groups of a one-sided cluster have none.
spec fn Graph.allows(self, cluster: Cluster) -> Bool {
  if cluster.left.is_empty() or cluster.right.is_empty() {
    (every group in cluster.left {
      any i, own in @left {
        identical(own, group) and every j in 0..@right.size { not @links(i, j) }
      }
    })
      and every group in cluster.right {
        any j, own in @right {
          identical(own, group) and every i in 0..@left.size { not @links(i, j) }
        }
      }
  } else if cluster.is_contested() {
    @contests(cluster)
  } else {
    any i in 0..@left.size {
      any j in 0..@right.size { @is_pair(cluster, i, j) }
    }
  }
}

spec fn Graph.is_split_into(self, clusters: [Cluster]) -> Bool {
  (every cluster in clusters { @allows(cluster) }) and every i in 0..@left.size {
    every j in 0..@right.size {
      if @links_only(i, j) {
        any cluster in clusters { @is_pair(cluster, i, j) }
      }
    }
  }
}

proof fn labels_split_graph(graph: Graph, labels: Labels, clusters: [Cluster]) {
  require graph.is_labeled_by(labels), labels.sort_into(clusters, graph.left, graph.right)

  claim graph.is_split_into(clusters)
  claim graph.keeps_candidates_together(clusters)

  prove every i, ours in graph.left {
    every j, theirs in graph.right {
      if graph.links(i, j) and not graph.links_only(i, j) {
        clusters[labels.left[i]].contests(ours, theirs)
      }
    }
  }

  prove every label, cluster in clusters {
    if cluster.is_contested() { graph.contests(cluster) }
  } by {
    label_is_contested(graph, labels, label, cluster)
  }

  prove every cluster in clusters { graph.allows(cluster) }
  prove every i in 0..graph.left.size {
    every j in 0..graph.right.size {
      if graph.links_only(i, j) { graph.is_pair(clusters[labels.left[i]], i, j) }
    }
  }
}

// Whether the part has a group on each side, and just those that chains of candidates join.
spec fn Graph.is_cluster(self, part: Part) -> Bool {
  part.left.size > 0
    and part.right.size > 0
    and rises(part.left)
    and rises(part.right)
    and (every i in part.left {
      any j in part.right { @links(i, j) }
    })
    and (every j in part.right {
      any i in part.left { @links(i, j) }
    })
    and @is_closed(part)
    and every a in part.left {
      every b in part.left { @joins(a, b) }
    }
}

spec fn Graph.has_cluster_at(self, cluster: Cluster, part: Part) -> Bool {
  opaque

  @is_cluster(part)
    and are_at(cluster.left, @left, part.left)
    and are_at(cluster.right, @right, part.right)
}

spec fn Cluster.is_two_sided(self) -> Bool { @left.size > 0 and @right.size > 0 }

spec fn Graph.is_covered_by(self, clusters: [Cluster]) -> Bool {
  opaque

  (every cluster in clusters {
    if cluster.is_two_sided() {
      any part: Part { @has_cluster_at(cluster, part) }
    }
  })
    and every i in 0..@left.size {
      every j in 0..@right.size {
        if @links(i, j) {
          any cluster in clusters {
            any part: Part { @has_cluster_at(cluster, part) and part.left.has(i) }
          }
        }
      }
    }
}

spec fn Labels.part(self, label: Int) -> Part {
  Part {
    left: positions_of(@left, label, @left.size),
    right: positions_of(@right, label, @right.size),
  }
}

proof fn labels_cover_graph(graph: Graph, labels: Labels, clusters: [Cluster]) {
  require graph.is_labeled_by(labels), labels.sort_into(clusters, graph.left, graph.right)

  claim graph.is_covered_by(clusters)

  prove every label, cluster in clusters {
    if cluster.is_two_sided() { graph.has_cluster_at(cluster, labels.part(label)) }
  } by {
    label_is_cluster(graph, labels, label, cluster)
  }

  prove every i, label in labels.left {
    every j in 0..graph.right.size {
      if graph.links(i, j) {
        graph.has_cluster_at(clusters[label], labels.part(label)) and labels.part(label).left.has(i)
      }
    }
  }
}

proof fn cluster_has_one_key(graph: Graph, cluster: Cluster, part: Part) {
  require graph.has_cluster_at(cluster, part)

  claim every ours in cluster.left {
    every theirs in cluster.right { ours.key == theirs.key }
  }
}
