// Pairs two lists of records through an ordered table of matching rules, from strict to loose, and
// refuses to guess between rivals.

pub module

part record, pass, tolerance, outcome, contest, checks, groups, clusters, search
part proofs/order, proofs/places, proofs/candidates

import time { Date }
import ./search/spans { Span, is_inside, lies_inside }
import ./search/tree { Entry, Tree }

// One of the two lists.
pub type Side = left | right

// Runs the passes in order, each over the records that no earlier one has matched or contested.
// The order of the records makes no difference to the outcome.
pub fn pair(left: [Record], right: [Record], passes: [Pass]) -> Outcome fails Problem {
  // Each record is in exactly one place, and the outcome has no other ids.
  claim if succeeds {
    every id: Text {
      result.places(:left, id) == Int(left.any(record => record.id == id))
        and result.places(:right, id) == Int(right.any(record => record.id == id))
    }
  }

  check_passes(passes)
  pair_in_order(in_id_order(left, :left), in_id_order(right, :right), passes)
}

fn pair_in_order(
  take left: List<read Record>,
  take right: List<read Record>,
  passes: [Pass],
) -> Outcome fails Problem {
  claim if succeeds {
    every id: Text {
      result.places(:left, id) == count_id(old left, id)
        and result.places(:right, id) == count_id(old right, id)
    }
  }

  var run = Run { left, right }
  check_fields(run.left, run.right, passes)
  spec start = run
  for pass in passes {
    invariant every side: Side {
      every id: Text { run.places(side, id) == start.places(side, id) }
    }

    run.apply(pass)
  }

  Outcome {
    matches: run.matches,
    contests: run.contests,
    leftovers: Leftovers { left: ids_of(run.left), right: ids_of(run.right) },
  }
}

// What has been decided so far, and the records that remain, which are in order of id.
type Run {
  left: List<read Record>,
  right: List<read Record>,
  matches: List<Match> = [],
  contests: List<Contest> = [],
}

fn Run.apply(edit self, pass: Pass) {
  claim every side: Side {
    every id: Text { @places(side, id) == (old self).places(side, id) }
  }

  left = take_groups(edit @left, pass, :left)
  right = take_groups(edit @right, pass, :right)
  clusters = clusters_of(left, right, pass.tolerances)
  spec all = clusters
  spec start = self
  for at, cluster in take clusters {
    invariant every side: Side {
      every id: Text {
        @places(side, id) == start.places(side, id) + count_in_clusters(all[..at], side, id)
      }
    }

    @settle(cluster, pass)
  }

  @left.sort_by(record => record.id[..])
  @right.sort_by(record => record.id[..])
}

fn Run.settle(edit self, take cluster: Cluster, pass: Pass) {
  claim every side: Side {
    every id: Text {
      @places(side, id)
        == (old self).places(side, id) + count_in_groups((old cluster).groups(side), id)
    }
  }

  match verdict(cluster.left.size, cluster.right.size) {
    :matched => @matches.push(Match.between(cluster.left[0], cluster.right[0], pass))
    :contested => @contests.push(Contest.among(cluster, pass))
    :unpaired => {
      put_back(cluster.left, edit @left)
      put_back(cluster.right, edit @right)
    }
  }
}

type Verdict = matched | contested | unpaired

// What becomes of a cluster that has this many groups on each side.
table verdict(left: Size, right: Size) -> Verdict {
  0 | _ => :unpaired
  _ | 0 => :unpaired
  1 | 1 => :matched
  _ | _ => :contested
}
