// Counts the times that an id appears, for the proof that no step loses or repeats a record.

part of pairing

pub spec fn count_id(records: [read Record], id: Str) -> Int {
  records.count(record => record.id == id)
}

spec fn count_in_groups(groups: [Group], id: Str) -> Int {
  groups.sum(group => count_id(group.records, id))
}

spec fn count_in_clusters(clusters: [Cluster], side: Side, id: Str) -> Int {
  clusters.sum(cluster => count_in_groups(cluster.groups(side), id))
}

spec fn Cluster.groups(self, side: Side) -> [Group] {
  if side == :left { @left } else { @right }
}

spec fn Progress.places(self, side: Side, id: Str) -> Int {
  @matches.sum(found => found.places(side, id))
    + @contests.sum(contest => contest.places(side, id))
    + count_id(if side == :left { @left } else { @right }, id)
}

proof fn remaining_is_one_place(progress: Progress) {
  claim every id: Text {
    count_id(progress.left, id) <= progress.places(:left, id)
      and count_id(progress.right, id) <= progress.places(:right, id)
  }
}

proof fn each_id_counts_once(sorted: [read Record], records: [Record]) {
  require is_permutation(sorted, borrowed(records)), ids_rise(sorted)

  claim every id: Text {
    count_id(sorted, id) == Int(records.any(record => record.id == id))
  }

  rising_ids_are_unique(sorted)
}
