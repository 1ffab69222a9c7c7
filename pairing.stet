// Pairs two lists of records through an ordered table of matching rules, from strict to loose, and
// refuses to guess between rivals.

pub module

part record, pass, checks

import time { Date }

// One of the two lists.
pub type Side = left | right

// Fails if the passes can't be run on these records.
pub fn check(left: [Record], right: [Record], passes: [Pass]) fails Problem {
  check_passes(passes)
  check_fields(in_id_order(left, :left), in_id_order(right, :right), passes)
}
