// The proof that settling the clusters gives a pass just the matches and contests of the rules.

part of pairing

// In a pass that combines, the combined records stand alone, and all the groups have one key.
spec fn Cluster.suits(self, pass: Pass) -> Bool {
  opaque

  side = combined_side(pass) else return true
  are_singles(@groups(side)) and every ours in @left {
    every theirs in @right { ours.key == theirs.key }
  }
}

spec fn Cluster.can_be_settled(self, pass: Pass) -> Bool {
  are_summaries(@left, pass)
    and are_summaries(@right, pass)
    and (not @is_two() or fits(@left[0], @right[0], pass.tolerances))
    and (not @is_contested() or @suits(pass))
}

// All that a pass needs to know of its clusters.
proof fn labels_give_clusters(graph: Graph, pass: Pass, labels: Labels, clusters: [Cluster]) {
  require graph.is_for(pass), stand_alone(graph.left, graph.right, pass)
  require graph.is_labeled_by(labels), labels.sort_into(clusters, graph.left, graph.right)

  claim graph.is_split_into(clusters) and graph.keeps_candidates_together(clusters)
  claim graph.is_covered_by(clusters) and every cluster in clusters { cluster.can_be_settled(pass) }
  claim every record: Record {
    is_one_sided(record, clusters, :left) == graph.round(pass).leaves_unpaired(:left, record)
      and is_one_sided(record, clusters, :right)
        == graph.round(pass).leaves_unpaired(:right, record)
  }

  labels_split_graph(graph, labels, clusters)
  labels_cover_graph(graph, labels, clusters)
  lone_groups_are_apart(graph, labels, clusters)
  clusters_suit(graph, pass, clusters)
  lone_groups_are_unpaired(graph, pass, clusters)
}

proof fn clusters_suit(graph: Graph, pass: Pass, clusters: [Cluster]) {
  require graph.is_for(pass),
    stand_alone(graph.left, graph.right, pass),
    graph.is_covered_by(clusters)

  claim every cluster in clusters {
    if cluster.is_contested() { cluster.suits(pass) }
  }

  claim every cluster in clusters {
    if cluster.is_two() { fits(cluster.left[0], cluster.right[0], pass.tolerances) }
  }

  prove every cluster in clusters {
    every part: Part {
      if graph.has_cluster_at(cluster, part) {
        cluster.suits(pass)
          and (not cluster.is_two() or fits(cluster.left[0], cluster.right[0], pass.tolerances))
      }
    }
  } by {
    cluster_has_one_key(graph, cluster, part)
    if cluster.is_two() {
      if combined_side(pass) is some(side) {
        two_are_one_fit(graph, pass, side, cluster, part)
        summaries_decide(cluster.left[0], cluster.right[0], pass)
      }
    }
  }
}

spec fn Cluster.is_matched(self, pass: Pass) -> Bool {
  @is_two() or (@is_contested() and @has_one_fit(pass))
}

spec fn Match.is_of(self, cluster: Cluster, pass: Pass) -> Bool {
  if cluster.is_two() {
    @reports(cluster.left[0].records, cluster.right[0].records, pass)
  } else {
    @reports(all_records(cluster.left), all_records(cluster.right), pass)
  }
}

// Whether the matches are the clusters of two, and those that have one fit.
spec fn Progress.has_settled(self, clusters: [Cluster], pass: Pass) -> Bool {
  (every found in @matches {
    any cluster in clusters { cluster.is_matched(pass) and found.is_of(cluster, pass) }
  })
    and every cluster in clusters {
      if cluster.is_matched(pass) {
        any found in @matches { found.is_of(cluster, pass) }
      }
    }
}

// Whether the pass has just the matches and contests that the rules give it.
spec fn Progress.follows(self, round: Round) -> Bool {
  (every found in @matches { round.allows_match(found) })
    and round.has_all_matches(@matches)
    and (every contest in @contests { round.allows_contest(contest) })
    and round.has_all_contests(@contests)
}

// Whether each record is in one place, and remains just if its group had no candidate.
spec fn Progress.accounts_for(self, left: [Group], right: [Group], pass: Pass) -> Bool {
  round = round_of(left, right, pass)
  (every record: Record {
    is_among(record, @left) == round.leaves_unpaired(:left, record)
      and is_among(record, @right) == round.leaves_unpaired(:right, record)
  })
    and every id: Text {
      @places(:left, id) == count_in_groups(left, id)
        and @places(:right, id) == count_in_groups(right, id)
    }
}

proof fn plain_clusters_follow_rules(
  graph: Graph,
  pass: Pass,
  clusters: [Cluster],
  decided: Progress,
) {
  round = graph.round(pass)

  require graph.is_for(pass),
    graph.is_split_into(clusters),
    graph.keeps_candidates_together(clusters)
  require decided.has_settled(clusters, pass), are_contests_of(decided.contests, clusters, pass)

  claim round.combines() or decided.follows(round)

  if not round.combines() {
    prove every i in 0..graph.left.size {
      every j in 0..graph.right.size { graph.links_only(i, j) == round.are_sole_candidates(i, j) }
    }

    prove every contest in decided.contests {
      every cluster in clusters {
        if cluster.is_contested() and contest.is_among(cluster, pass) {
          round.allows_contest(contest)
        }
      }
    } by {
      contest_is_allowed(graph, pass, cluster, contest)
    }

    rivals_are_contested(graph, pass, clusters, decided.contests)
  }
}

// Whether a match or a contest has the fit, as the rules say it should.
spec fn Progress.has_fit(self, round: Round, fit: Part) -> Bool {
  opaque

  if round.is_only_way(fit) {
    any found in @matches { found.reports_fit(round, fit) }
  } else {
    any contest in @contests { contest.lists(round, fit) }
  }
}

proof fn fit_is_settled(
  graph: Graph,
  pass: Pass,
  side: Side,
  cluster: Cluster,
  part: Part,
  decided: Progress,
  fit: Part,
) {
  round = graph.round(pass)

  require graph.combines_at(pass, side, cluster, part), round.is_fit(fit), fit.touches(part)
  require if cluster.is_matched(pass) {
    any found in decided.matches { found.is_of(cluster, pass) }
  } else {
    any contest in decided.contests { contest.is_among(cluster, pass) }
  }

  claim decided.has_fit(round, fit)

  if round.is_only_way(fit) {
    only_way_is_cluster(graph, pass, cluster, part, fit)
    only_way_is_one_fit(graph, pass, side, cluster, part)
    match_reports_fit(graph, pass, cluster, part)
  } else {
    if cluster.is_matched(pass) { matched_is_only_way(graph, pass, side, cluster, part) }
    prove every contest in decided.contests {
      if contest.is_among(cluster, pass) { contest.lists(round, fit) }
    } by {
      contest_lists_fit(graph, pass, cluster, part, contest, fit)
    }
  }
}

proof fn combined_clusters_follow_rules(
  graph: Graph,
  pass: Pass,
  clusters: [Cluster],
  decided: Progress,
) {
  round = graph.round(pass)

  require graph.is_for(pass),
    stand_alone(graph.left, graph.right, pass),
    graph.is_covered_by(clusters)
  require decided.has_settled(clusters, pass), are_contests_of(decided.contests, clusters, pass)

  claim not round.combines() or decided.follows(round)

  if combined_side(pass) is some(side) {
    prove every found in decided.matches {
      every cluster in clusters {
        every part: Part {
          if graph.has_cluster_at(cluster, part)
              and cluster.is_matched(pass)
              and found.is_of(cluster, pass) {
            round.allows_match(found)
          }
        }
      }
    } by {
      matched_is_only_way(graph, pass, side, cluster, part)
      match_reports_fit(graph, pass, cluster, part)
    }

    prove every contest in decided.contests {
      every cluster in clusters {
        every part: Part {
          if graph.has_cluster_at(cluster, part)
              and cluster.is_in_doubt(pass)
              and contest.is_among(cluster, pass) {
            round.allows_contest(contest)
          }
        }
      }
    } by {
      combined_contest_is_allowed(graph, pass, side, cluster, part, contest)
    }

    prove every fit: Part {
      if round.is_fit(fit) { decided.has_fit(round, fit) }
    } by {
      prove graph.links(fit.left[0], fit.right[0])
      prove every cluster in clusters {
        every part: Part {
          if graph.has_cluster_at(cluster, part) and part.left.has(fit.left[0]) {
            decided.has_fit(round, fit)
          }
        }
      } by {
        fit_is_settled(graph, pass, side, cluster, part, decided, fit)
      }
    }
  }
}
