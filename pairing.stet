// Pairs two lists of records through an ordered table of matching rules, from strict to loose, and
// refuses to guess between rivals.

pub module

part record, pass, tolerance, outcome, contest, checks, groups, clusters
part proofs/order

import time { Date }
import ./search/spans { Span, is_inside }
import ./search/tree { Entry, Tree }

// One of the two lists.
pub type Side = left | right

// Runs the passes in order, each over the records that no earlier one has matched or contested.
// The order of the records makes no difference to the outcome.
pub fn pair(left: [Record], right: [Record], passes: [Pass]) -> Outcome fails Problem {
  check_passes(passes)
  pair_in_order(in_id_order(left, :left), in_id_order(right, :right), passes)
}

fn pair_in_order(
  take left: List<read Record>,
  take right: List<read Record>,
  passes: [Pass],
) -> Outcome fails Problem {
  var run = Run { left, right }
  check_fields(run.left, run.right, passes)
  for pass in passes { run.apply(pass) }

  Outcome {
    matches: run.matches,
    contests: run.contests,
    leftovers: Leftovers { left: ids_of(run.left), right: ids_of(run.right) },
  }
}

// What has been decided so far, and the records that remain, which are in order of id.
type Run {
  left: List<read Record>,
  right: List<read Record>,
  matches: List<Match> = [],
  contests: List<Contest> = [],
}

fn Run.apply(edit self, pass: Pass) {
  left = take_groups(edit @left, pass, :left)
  right = take_groups(edit @right, pass, :right)
  for cluster in take clusters_of(left, right, pass.tolerances) { @settle(cluster, pass) }
  @left.sort_by(record => record.id[..])
  @right.sort_by(record => record.id[..])
}

fn Run.settle(edit self, take cluster: Cluster, pass: Pass) {
  match verdict(cluster.left.size, cluster.right.size) {
    :matched => @matches.push(Match.between(cluster.left[0], cluster.right[0], pass))
    :contested => @contests.push(Contest.among(cluster, pass))
    :unpaired => {
      for group in take cluster.left { @left.append(group.records) }
      for group in take cluster.right { @right.append(group.records) }
    }
  }
}

type Verdict = matched | contested | unpaired

// What becomes of a cluster that has this many groups on each side.
table verdict(left: Size, right: Size) -> Verdict {
  0 | _ => :unpaired
  _ | 0 => :unpaired
  1 | 1 => :matched
  _ | _ => :contested
}
