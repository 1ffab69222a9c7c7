// Terms for the proof that the search finds every candidate.

part of pairing

spec fn is_entry_of(groups: [Group], key: [Value], entry: Entry) -> Bool {
  entry.position < groups.size
    and groups[entry.position].key == key
    and groups[entry.position].spans == entry.spans
}

spec fn entry_for(groups: [Group], position: Size) -> Entry {
  require position < groups.size

  Entry { position, spans: groups[position].spans }
}

// Whether the index holds only true entries, and has one for each group that has no label.
spec fn Search.is_sound(self, axes: Int) -> Bool {
  @labels.size == @groups.size
    and (every at in @pending { at < @groups.size })
    and (every key, tree in @index {
      tree.is_sound(axes, most_levels)
        and every entry in tree.entries() { is_entry_of(@groups, key, entry) }
    })
    and every at, group in @groups {
      @labels[at] is not none
        or (@index.has(group.key) and @index[group.key].entries().has(entry_for(@groups, at)))
    }
}

spec fn have_spans(groups: [Group], tolerances: [Tolerance]) -> Bool {
  every group in groups { are_spans_for(group.spans, tolerances) }
}

// Whether two groups are candidates, going by their keys and spans.
spec fn fits(left: Group, right: Group, tolerances: [Tolerance]) -> Bool {
  opaque

  left.key == right.key and are_near(left.spans, right.spans, tolerances)
}

spec fn are_near(left: [Span], right: [Span], tolerances: [Tolerance]) -> Bool {
  left.size == tolerances.size
    and right.size == tolerances.size
    and every at, tolerance in tolerances {
      tolerance.least <= right[at].low - left[at].high
        and right[at].high - left[at].low <= tolerance.most
    }
}

// The groups of one pass, which are linked if they're candidates.
spec data Graph { left: [Group], right: [Group], tolerances: [Tolerance], listed: Links? }

spec fn Graph.links(self, i: Int, j: Int) -> Bool {
  0 <= i < @left.size
    and 0 <= j < @right.size
    and are_linked(@left[i], i, @right[j], j, @tolerances, @listed)
}

spec fn are_linked(
  left: Group,
  i: Int,
  right: Group,
  j: Int,
  tolerances: [Tolerance],
  listed: Links?,
) -> Bool {
  opaque

  links = listed else return fits(left, right, tolerances)
  left.key == right.key and 0 <= i < links.left.size and any other in links.left[i] { other == j }
}

spec fn Graph.links_only(self, i: Int, j: Int) -> Bool {
  @links(i, j)
    and (every other in 0..@left.size { other == i or not @links(other, j) })
    and every other in 0..@right.size { other == j or not @links(i, other) }
}

// What holds while the label `current` is being spread.
spec fn Graph.is_searched_by(self, lefts: Search, rights: Search, current: Int) -> Bool {
  lefts.is_sound(@tolerances.size)
    and rights.is_sound(@tolerances.size)
    and identical(lefts.groups, @left)
    and identical(rights.groups, @right)
    and lefts.is_at(current)
    and rights.is_at(current)
    and (every i, ours in lefts.labels {
      every j, theirs in rights.labels {
        if @links(i, j) and (lefts.is_done(i) or rights.is_done(j)) { ours == theirs }
      }
    })
    and (every j, theirs in rights.labels {
      theirs is none or any i, ours in lefts.labels { @links(i, j) and ours == theirs }
    })
    and every i, ours in lefts.labels {
      every j in 0..@right.size {
        if ours is not none and @links_only(i, j) {
          (every other, label in lefts.labels { other == i or label != ours })
            and every other, label in rights.labels { other == j or label != ours }
        }
      }
    }
}

spec fn Search.is_at(self, current: Int) -> Bool {
  every at, label in @labels {
    if label is some(number) {
      number == current or (number < current and not @pending.has(at))
    } else {
      not @pending.has(at)
    }
  }
}

// The number of groups whose candidates haven't been looked up.
spec fn Search.unfinished(self) -> Int { @labels.count(label => label is none) + @pending.size }

spec fn Search.is_done(self, at: Int) -> Bool {
  0 <= at < @labels.size and @labels[at] is not none and not @pending.has(at)
}

spec fn Graph.is_labeled_by(self, labels: Labels) -> Bool {
  labels.left.size == @left.size
    and labels.right.size == @right.size
    and (every label in labels.left { label < labels.count })
    and (every a, ours in labels.left {
      every b, theirs in labels.left {
        if ours == theirs { @joins(a, b) }
      }
    })
    and (every i, ours in labels.left {
      every j, theirs in labels.right {
        if @links(i, j) { ours == theirs }
      }
    })
    and (every j, theirs in labels.right {
      theirs == labels.count or any i, ours in labels.left { @links(i, j) and ours == theirs }
    })
    and every i, ours in labels.left {
      every j in 0..@right.size {
        if @links_only(i, j) {
          (every other, label in labels.left { other == i or label != ours })
            and every other, label in labels.right { other == j or label != ours }
        }
      }
    }
}

// Those of the first `end` groups that have this label.
spec fn labeled(groups: [Group], labels: [Size], label: Int, end: Int) -> [Group] {
  require 0 <= end <= groups.size, labels.size == groups.size

  claim every group in result {
    any at in 0..end { labels[at] == label and identical(groups[at], group) }
  }

  claim are_at(result, groups, positions_of(labels, label, end))
  claim result.is_empty() == every at in 0..end { labels[at] != label }
  claim (result.size <= 1) == every a in 0..end {
    every b in 0..a { labels[a] != label or labels[b] != label }
  }

  if end == 0 { return [] }
  before = labeled(groups, labels, label, end - 1)
  if labels[end - 1] == label { before + [groups[end - 1]] } else { before }
}

spec fn are_from(chosen: [Group], groups: [Group]) -> Bool {
  every group in chosen {
    any own in groups { identical(own, group) }
  }
}

spec fn Graph.is_pair(self, cluster: Cluster, i: Int, j: Int) -> Bool {
  @links_only(i, j)
    and cluster.left.size == 1
    and cluster.right.size == 1
    and identical(cluster.left[0], @left[i])
    and identical(cluster.right[0], @right[j])
}

// A cluster of two is a pair of sole candidates, and the groups of a one-sided cluster have none.
spec fn Graph.allows(self, cluster: Cluster) -> Bool {
  if cluster.left.is_empty() or cluster.right.is_empty() {
    (every group in cluster.left {
      any i, own in @left {
        identical(own, group) and every j in 0..@right.size { not @links(i, j) }
      }
    })
      and every group in cluster.right {
        any j, own in @right {
          identical(own, group) and every i in 0..@left.size { not @links(i, j) }
        }
      }
  } else if cluster.is_contested() {
    @contests(cluster)
  } else {
    any i in 0..@left.size {
      any j in 0..@right.size { @is_pair(cluster, i, j) }
    }
  }
}

spec fn Graph.is_split_into(self, clusters: [Cluster]) -> Bool {
  (every cluster in clusters { @allows(cluster) }) and every i in 0..@left.size {
    every j in 0..@right.size {
      if @links_only(i, j) {
        any cluster in clusters { @is_pair(cluster, i, j) }
      }
    }
  }
}

proof fn labels_split_graph(graph: Graph, labels: Labels, clusters: [Cluster]) {
  require graph.is_labeled_by(labels), clusters.size == labels.count + 1
  require every label, cluster in clusters {
    identical(cluster.left, labeled(graph.left, labels.left, label, graph.left.size))
      and identical(cluster.right, labeled(graph.right, labels.right, label, graph.right.size))
  }

  claim graph.is_split_into(clusters)
  claim graph.keeps_candidates_together(clusters)

  prove every i, ours in graph.left {
    every j, theirs in graph.right {
      if graph.links(i, j) and not graph.links_only(i, j) {
        clusters[labels.left[i]].contests(ours, theirs)
      }
    }
  }

  prove every label, cluster in clusters {
    if cluster.is_contested() { graph.contests(cluster) }
  } by {
    label_is_contested(graph, labels, label, cluster)
  }

  prove every cluster in clusters { graph.allows(cluster) }
  prove every i in 0..graph.left.size {
    every j in 0..graph.right.size {
      if graph.links_only(i, j) { graph.is_pair(clusters[labels.left[i]], i, j) }
    }
  }
}

spec fn Cluster.is_two(self) -> Bool { @left.size == 1 and @right.size == 1 }

spec fn Cluster.is_matched(self, pass: Pass) -> Bool {
  @is_two() or (@is_contested() and @has_one_fit(pass))
}

spec fn Match.is_of(self, cluster: Cluster, pass: Pass) -> Bool {
  if cluster.is_two() {
    @reports(cluster.left[0].records, cluster.right[0].records, pass)
  } else {
    @reports(all_records(cluster.left), all_records(cluster.right), pass)
  }
}

// Whether the matches are the clusters of two, and those that have one fit.
spec fn Progress.has_settled(self, clusters: [Cluster], pass: Pass) -> Bool {
  (every found in @matches {
    any cluster in clusters { cluster.is_matched(pass) and found.is_of(cluster, pass) }
  })
    and every cluster in clusters {
      if cluster.is_matched(pass) {
        any found in @matches { found.is_of(cluster, pass) }
      }
    }
}

// Whether the pass has just the matches and contests that the rules give it.
spec fn Progress.follows(self, round: Round) -> Bool {
  (every found in @matches { round.allows_match(found) })
    and round.has_all_matches(@matches)
    and (every contest in @contests { round.allows_contest(contest) })
    and round.has_all_contests(@contests)
}

proof fn plain_clusters_follow_rules(
  graph: Graph,
  pass: Pass,
  clusters: [Cluster],
  decided: Progress,
) {
  round = graph.round(pass)

  require graph.is_for(pass),
    graph.is_split_into(clusters),
    graph.keeps_candidates_together(clusters)
  require decided.has_settled(clusters, pass), are_contests_of(decided.contests, clusters, pass)

  claim round.combines() or decided.follows(round)

  if not round.combines() {
    prove every i in 0..graph.left.size {
      every j in 0..graph.right.size { graph.links_only(i, j) == round.are_sole_candidates(i, j) }
    }

    prove every contest in decided.contests {
      every cluster in clusters {
        if cluster.is_contested() and contest.is_among(cluster, pass) {
          round.allows_contest(contest)
        }
      }
    } by {
      contest_is_allowed(graph, pass, cluster, contest)
    }

    rivals_are_contested(graph, pass, clusters, decided.contests)
  }
}
