// Finds which groups are candidates for each other.

part of pairing

// Groups that are linked by being candidates. None of them has a candidate outside the cluster.
type Cluster { left: List<Group> = [], right: List<Group> = [] }

// Each group goes in one cluster. The clusters are in the order of their first left groups.
fn clusters_of(
  take left: List<Group>,
  take right: List<Group>,
  tolerances: [Tolerance],
) -> List<Cluster> {
  from left, right

  claim every id: Text {
    count_in_clusters(result, :left, id) == count_in_groups(old left, id)
  }

  claim every id: Text {
    count_in_clusters(result, :right, id) == count_in_groups(old right, id)
  }

  labels = label_clusters(left, right, tolerances)

  // The last cluster is for the right groups that no left one led to.
  var clusters = List.filled(labels.count + 1, Cluster {})
  for at, group in take left { clusters[labels.left[at] else labels.count].left.push(group) }
  for at, group in take right {
    clusters[labels.right[at] else labels.count].right.push(group)
  }

  clusters
}

// The number of each group's cluster, by the group's position.
type Labels { left: List<Size?>, right: List<Size?>, count: Size }

// Starts from each left group in turn, and spreads its label to its candidates, to theirs, and so
// on. A group leaves the index when it's found, so n identical records on each side take about n
// steps, although there are n * n pairs of candidates.
fn label_clusters(left: [Group], right: [Group], tolerances: [Tolerance]) -> Labels {
  var lefts = Search(left, tolerances), rights = Search(right, tolerances), count: Size = 0
  for start in 0..left.size {
    if lefts.labels[start] is not none { continue }
    lefts.reach(start, count)
    loop {
      if lefts.pending.pop() is some(at) {
        rights.reach_within(left[at].key, window_of(tolerances, :left, left[at].spans), count)
      } else if rights.pending.pop() is some(at) {
        lefts.reach_within(right[at].key, window_of(tolerances, :right, right[at].spans), count)
      } else {
        break
      }
    }

    count += 1
  }

  Labels { left: lefts.labels, right: rights.labels, count }
}

// How far the search has got on one side.
type Search {
  // Holds at least the groups that have no label yet.
  index: Map<List<Value>, Tree>,
  labels: List<Size?>,
  // The groups that have a label, and whose candidates haven't been looked up yet.
  pending: List<Size> = [],
}

fn Search.new(groups: [Group], tolerances: [Tolerance]) -> Search {
  var by_key = Map<List<Value>, List<Entry>>()
  for position, group in groups {
    by_key.get_or_insert(group.key, []).push(Entry { position, spans: group.spans })
  }

  widths = tolerances.map(tolerance => F64(tolerance.most) - F64(tolerance.least) + 1.0)
  var index = Map<List<Value>, Tree>()
  for key, entries in take by_key { index[key] = Tree(entries, widths) }
  Search { index, labels: List.filled(groups.size, none) }
}

fn Search.reach(edit self, position: Size, label: Size) {
  if @labels[position] is not none { return }
  @labels[position] = label
  @pending.push(position)
}

// Reaches every group that has this key and lies inside the window.
fn Search.reach_within(edit self, key: [Value], window: [Span], label: Size) {
  edit tree = @index.get(key) else return
  var found = List<Size>()
  tree.take_inside(window, edit found)
  for position in found { @reach(position, label) }
}
