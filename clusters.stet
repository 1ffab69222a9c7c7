// Finds which groups are candidates for each other.

part of pairing

// Groups that are linked by being candidates. None of them has a candidate outside the cluster.
type Cluster { left: List<Group> = [], right: List<Group> = [] }

// Each group goes in one cluster. The clusters are in the order of their first left groups.
fn clusters_of(take left: List<Group>, take right: List<Group>) -> List<Cluster> {
  var by_key = Map<List<Value>, Cluster>()
  for group in take left { by_key.get_or_insert(group.key, Cluster {}).left.push(group) }
  for group in take right {
    by_key.get_or_insert(group.key, Cluster {}).right.push(group)
  }

  by_key.values()
}
