// Lemmas on sorting the records by id, which is why shuffling them changes nothing.

part of pairing

proof fn one_id_order(a: [Record], b: [Record], side: Side) {
  require is_permutation(a, b)

  claim if in_id_order(a, side) returns sorted { identical(in_id_order(b, side), sorted) }
  claim if in_id_order(a, side) fails problem { in_id_order(b, side) fails problem }

  if in_id_order(a, side) returns x {
    y = in_id_order(b, side)
    permutation_sorted(x, y, (p, q) => p.id < q.id)
  }

  prove every id: Text { count_id(borrowed(a), id) == count_id(borrowed(b), id) }
}

proof fn sorted_is_by_id(sorted: [read Record], records: [Record]) {
  require is_permutation(sorted, borrowed(records)), ids_rise(sorted), has_unique_ids(records)

  claim identical(sorted, by_id(records))

  same_members_sorted(sorted, by_id(records), (a, b) => a.id < b.id)
}

proof fn rising_ids_are_unique(records: [read Record]) {
  require ids_rise(records)

  claim every id: Text { count_id(records, id) <= 1 }
}

proof fn unique_ids_differ(records: [read Record]) {
  require every id: Text { count_id(records, id) <= 1 }

  claim every b in 0..records.size {
    every a in 0..b { records[a].id != records[b].id }
  }

  prove every b in 0..records.size {
    every a in 0..b { records[a].id != records[b].id }
  } by {
    id = records[b].id
    prove count_id(records, id) == count_id(records[..b], id) + count_id(records[b..], id)
  }
}

proof fn first_tie_is_first_repeat(sorted: [read Record], at: Int) {
  require 0 < at < sorted.size, ids_rise(sorted[..at]), sorted[at - 1].id == sorted[at].id
  require every record in sorted[at..] { sorted[at].id <= record.id }

  claim is_first_repeat(sorted[at].id, sorted)

  rising_ids_are_unique(sorted[..at])
}

// The same records. A claim that takes a list of borrows for a list of records can't be run in
// tests.
pub spec fn borrowed(records: [Record]) -> [read Record] { records.map(record => record) }

spec fn has_unique_ids(records: [Record]) -> Bool {
  every i in 0..records.size {
    every j in 0..i { records[j].id != records[i].id }
  }
}

spec fn ids_rise(records: [read Record]) -> Bool {
  every i in 0..records.size {
    every j in 0..i { records[j].id < records[i].id }
  }
}

spec fn is_first_repeat(id: Str, records: [read Record]) -> Bool {
  count_id(records, id) > 1 and every other: Text { other >= id or count_id(records, other) <= 1 }
}
