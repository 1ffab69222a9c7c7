// Runs one pass over its groups.

part of pairing

// What has been decided, and the records that remain.
type Progress {
  left: List<read Record> = [],
  right: List<read Record> = [],
  matches: List<Match> = [],
  contests: List<Contest> = [],
  unsearched: List<Unsearched> = [],
}

fn decide(take left: List<Group>, take right: List<Group>, pass: Pass) -> Progress {
  from left, right

  proved require are_summaries(left, pass), are_summaries(right, pass)
  proved require stand_alone(left, right, pass)

  spec lefts = old left
  spec rights = old right
  spec round = Round { pass, left: records_of(lefts), right: records_of(rights) }

  // A match is made only between sole candidates, and it has their ids and their true residuals.
  claim every found in result.matches { round.allows_match(found) }

  // Sole candidates are always matched.
  claim round.has_all_matches(result.matches)

  // A contest has no bystanders, and isn't two contests in one.
  claim every contest in result.contests { round.allows_contest(contest) }
  claim round.has_all_contests(result.contests)

  // Just the pools that are over the limit are reported.
  claim round.has_just_unsearched(result.unsearched)

  // A record remains for looser passes if, and only if, its group had no candidate in this one.
  claim every record: Record {
    is_among(record, result.left) == round.leaves_unpaired(:left, record)
      and is_among(record, result.right) == round.leaves_unpaired(:right, record)
  }

  claim every id: Text {
    result.places(:left, id) == count_in_groups(lefts, id)
      and result.places(:right, id) == count_in_groups(rights, id)
  }

  match pass.combining() {
    none => decide_by_spans(left, right, pass)
    some(combining) => decide_by_fits(left, right, combining, pass)
  }
}

// Groups are candidates if they have one key, and their spans are near enough.
fn decide_by_spans(take left: List<Group>, take right: List<Group>, pass: Pass) -> Progress {
  from left, right

  proved require are_summaries(left, pass), are_summaries(right, pass), combined_side(pass) is none

  spec graph = Graph { left: old left, right: old right, tolerances: pass.tolerances, listed: none }

  claim result.follows(graph.round(pass)) and result.accounts_for(old left, old right, pass)
  claim result.unsearched.is_empty()

  // Going by keys and spans gives the same candidates as going by the records' fields.
  proof links_are_candidates(graph, pass)
  lefts = Search.by_spans(:left, left, right, pass.tolerances)
  rights = Search.by_spans(:right, right, left, pass.tolerances)
  labels = label_clusters(lefts, rights, pass.tolerances)
  clusters = clusters_of(left, right, labels)
  spec all = clusters
  proof labels_give_clusters(graph, pass, labels, all)
  decided = settle(clusters, pass)
  proof plain_clusters_follow_rules(graph, pass, all, decided)
  decided
}

// A combined record and a partner are candidates if they're in a fit together.
fn decide_by_fits(
  take left: List<Group>,
  take right: List<Group>,
  combining: Combining,
  pass: Pass,
) -> Progress {
  from left, right

  proved require are_summaries(left, pass), are_summaries(right, pass)
  proved require combining.is_of(pass), stand_alone(left, right, pass)

  spec round = round_of(old left, old right, pass)

  claim result.follows(round) and result.accounts_for(old left, old right, pass)
  claim round.has_just_unsearched(result.unsearched)

  (links, unsearched) = combining.search(left, right, pass)
  spec graph = Graph { left, right, tolerances: pass.tolerances, listed: links }
  proof links_are_candidates(graph, pass)
  lefts = Search.by_links(:left, left, links)
  rights = Search.by_links(:right, right, links)
  labels = label_clusters(lefts, rights, pass.tolerances)
  clusters = clusters_of(left, right, labels)
  spec all = clusters
  proof labels_give_clusters(graph, pass, labels, all)
  decided = settle(clusters, pass)
  proof combined_clusters_follow_rules(graph, pass, all, decided)
  Progress { ..decided, unsearched }
}

fn settle(take clusters: List<Cluster>, pass: Pass) -> Progress {
  from clusters

  proved require every cluster in clusters { cluster.can_be_settled(pass) }

  spec all = old clusters

  claim result.has_settled(all, pass) and are_contests_of(result.contests, all, pass)
  claim result.has_put_back(all) and result.unsearched.is_empty()
  claim every side: Side {
    every id: Text { result.places(side, id) == count_in_clusters(all, side, id) }
  }

  var progress = Progress {}
  for at, cluster in take clusters {
    invariant every id: Text {
      progress.places(:left, id) == count_in_clusters(all[..at], :left, id)
    }

    invariant every id: Text {
      progress.places(:right, id) == count_in_clusters(all[..at], :right, id)
    }

    match take cluster.verdict(pass) {
      :matched(found) => progress.matches.push(found)
      :contested => progress.contests.push(Contest.among(cluster, pass))
      :unpaired => {
        put_back(cluster.left, edit progress.left)
        put_back(cluster.right, edit progress.right)
      }
    }
  }

  progress
}

type Verdict = matched(Match) | contested | unpaired

fn Cluster.verdict(self, pass: Pass) -> Verdict {
  proved require @can_be_settled(pass)

  if @left.is_empty() or @right.is_empty() { return :unpaired }
  if @left.size == 1 and @right.size == 1 {
    return :matched(Match.between(@left[0], @right[0], pass))
  }

  if @sole_fit(pass) is some(found) { :matched(found) } else { :contested }
}
