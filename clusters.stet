// Finds which groups are candidates for each other.

part of pairing

// Groups that are linked by being candidates. None of them has a candidate outside the cluster.
type Cluster { left: List<Group> = [], right: List<Group> = [] }

// Each group goes in one cluster. The clusters are in the order of their first left groups.
fn clusters_of(take left: List<Group>, take right: List<Group>, labels: Labels) -> List<Cluster> {
  from left, right

  proved require labels.left.size == left.size, every label in labels.left { label <= labels.count }
  proved require labels.right.size == right.size,
    every label in labels.right { label <= labels.count }

  spec lefts = old left
  spec rights = old right

  claim labels.sort_into(result, lefts, rights)
  claim every id: Text {
    count_in_clusters(result, :left, id) == count_in_groups(lefts, id)
  }

  claim every id: Text {
    count_in_clusters(result, :right, id) == count_in_groups(rights, id)
  }

  var clusters = List.filled(labels.count + 1, Cluster {})
  for at, group in take left {
    invariant every id: Text {
      count_in_clusters(clusters, :left, id) == count_in_groups(lefts[..at], id)
    }

    invariant every label, cluster in clusters {
      identical(cluster.left, labeled(lefts, labels.left, label, at)) and cluster.right.is_empty()
    }

    clusters[labels.left[at]].left.push(group)
  }

  for at, group in take right {
    invariant every id: Text {
      count_in_clusters(clusters, :right, id) == count_in_groups(rights[..at], id)
    }

    invariant every label, cluster in clusters {
      identical(cluster.left, labeled(lefts, labels.left, label, lefts.size))
        and identical(cluster.right, labeled(rights, labels.right, label, at))
    }

    clusters[labels.right[at]].right.push(group)
  }

  clusters
}

// The number of each group's cluster, by the group's position. The right groups that have no
// candidate all get the number `count`.
type Labels { left: List<Size>, right: List<Size>, count: Size }

// Starts from each left group in turn, and spreads its label to its candidates, to theirs, and so
// on. A group leaves its tree when it's found, so n identical records on each side take about n
// steps, although there are n * n pairs of candidates.
fn label_clusters(take lefts: Search, take rights: Search, tolerances: [Tolerance]) -> Labels {
  spec graph = (old lefts).graph(old rights.groups, tolerances)

  proved require lefts.starts(:left, lefts.groups, tolerances.size),
    have_spans(lefts.groups, tolerances)
  proved require rights.starts(:right, rights.groups, tolerances.size),
    have_spans(rights.groups, tolerances)
  proved require identical(lefts.links(), rights.links()), graph.is_well_listed()

  claim graph.is_labeled_by(result)

  (left, right) = (lefts.groups, rights.groups)
  var count: Size = 0
  for start in 0..left.size {
    invariant graph.is_searched_by(lefts, rights, count - 1)
    invariant graph.joins_alike(lefts.labels)
    invariant lefts.pending.is_empty() and rights.pending.is_empty()
    invariant every at in 0..start { lefts.labels[at] is not none }

    if lefts.labels[start] is not none { continue }
    spec earlier = lefts.labels
    lefts.reach(start, count)
    proof new_label_joins(graph, earlier, lefts.labels, start, count)

    // Each turn finishes a group, so none is pending by the last. With this bound, a program that
    // imports the package can see that the loop ends, without proving our claims.
    for turn in 0..left.size + right.size {
      invariant graph.is_searched_by(lefts, rights, count)
      invariant graph.joins_alike(lefts.labels)
      invariant turn + lefts.unfinished() + rights.unfinished() <= left.size + right.size

      if lefts.pending.pop() is some(at) {
        rights.reach_candidates(left, at, tolerances, count)
      } else if rights.pending.pop() is some(at) {
        // A right group with just one candidate was reached from it, so it adds nothing.
        prove every i, label in lefts.labels {
          if graph.links_only(i, at) { label == count }
        }

        spec before = lefts.labels
        lefts.reach_candidates(right, at, tolerances, count)
        proof spreading_joins(graph, before, lefts.labels, at, count)
        prove every i, label in lefts.labels {
          label == before[i] or (before[i] is none and graph.links(i, at))
        }

        prove every i, label in lefts.labels {
          every j in 0..right.size {
            if graph.links_only(i, j) { label == before[i] and (label != count or j == at) }
          }
        }
      } else {
        break
      }
    }

    count += 1
  }

  Labels {
    left: lefts.labels.map(label => label else never),
    right: rights.labels.map(label => label else count),
    count,
  }
}
