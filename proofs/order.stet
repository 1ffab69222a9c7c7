// Shuffling either list never changes the outcome.

part of pairing

pub proof fn order_is_ignored(
  left: [Record],
  right: [Record],
  shuffled_left: [Record],
  shuffled_right: [Record],
  passes: [Pass],
) {
  require is_permutation(left, shuffled_left), is_permutation(right, shuffled_right)

  claim if pair(left, right, passes) returns outcome {
    identical(pair(shuffled_left, shuffled_right, passes), outcome)
  }

  // Both calls sort each list into the same order, and nothing else reads the lists.
  one_id_order(left, shuffled_left, :left)

  // The same goes for the right list.
  one_id_order(right, shuffled_right, :right)
}

proof fn one_id_order(a: [Record], b: [Record], side: Side) {
  require is_permutation(a, b)

  claim if in_id_order(a, side) returns sorted { identical(in_id_order(b, side), sorted) }

  if in_id_order(a, side) returns x {
    y = in_id_order(b, side)
    permutation_sorted(x, y, (p, q) => p.id < q.id)
  }
}

// The same records. A claim that takes a list of borrows for a list of records can't be run in
// tests.
spec fn borrowed(records: [Record]) -> [read Record] { records.map(record => record) }

spec fn has_unique_ids(records: [Record]) -> Bool {
  every i in 0..records.size {
    every j in 0..i { records[j].id != records[i].id }
  }
}

spec fn ids_rise(records: [read Record]) -> Bool {
  every i in 0..records.size {
    every j in 0..i { records[j].id < records[i].id }
  }
}
