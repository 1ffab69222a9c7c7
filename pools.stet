// Searches each pool of a combined list for the combinations that fit a partner.

part of pairing

// A pool that has more combinations than this sits the pass out.
const most_combinations = 100_000

fn Combining.is_too_large(self, pool: [Int]) -> Bool {
  claim result == (choice_count(pool.size, @most) > 100_000)

  has_more_choices(pool.size, @most, most_combinations)
}

// Each group's candidates, by their positions. In a pass that combines, each combined record is a
// group of its own, and it's a candidate for the partners that it's in a fit with.
data Links { left: List<List<Size>>, right: List<List<Size>> }

fn Links.on(self, side: Side) -> [List<Size>] {
  if side == :left { @left } else { @right }
}

// Returns the links that the fits make, and a notice of each pool that's too large to search.
fn Combining.search(self, left: [Group], right: [Group], pass: Pass) -> (Links, List<Unsearched>) {
  proved require are_summaries(left, pass), are_summaries(right, pass)
  proved require @is_of(pass), stand_alone(left, right, pass)

  spec round = round_of(left, right, pass)

  claim result.0.is_for(left, right) and every i in 0..left.size {
    every j in 0..right.size { result.0.left[i].has(j) == round.share_a_fit(i, j) }
  }

  claim round.has_just_unsearched(result.1)

  (singles, partners) = @singles_and_partners(left, right)
  spec all = Pools { combining: self, singles, partners, tolerances: pass.tolerances }
  proof pools_decide_links(round, all)
  (by_record, too_large) = @search_pools(singles, partners, pass.tolerances)
  by_partner = transposed(by_record, partners.size)
  links = match @side {
    :left => Links { left: by_record, right: by_partner }
    :right => Links { left: by_partner, right: by_record }
  }

  unsearched = too_large.map(pool => Unsearched {
    pass: pass.name,
    side: @side,
    ids: ids_of(records_in(singles, pool)),
  })

  proof notices_follow_rules(round, all, too_large, unsearched)
  (links, unsearched)
}

// Returns the partners that each record is in a fit with, and the pools that are too large to
// search. Only one pool's combinations are held at a time, since there can be thousands for each
// record.
fn Combining.search_pools(
  self,
  singles: [Group],
  partners: [Group],
  tolerances: [Tolerance],
) -> (List<List<Size>>, List<List<Int>>) {
  proved require are_single_spans(spans_of(singles), tolerances), have_spans(partners, tolerances)

  spec all = Pools { combining: self, singles, partners, tolerances }

  claim result.0.size == singles.size
    and every at, found in result.0 { all.are_partners_of(at, found) }
  claim all.are_too_large(result.1)
    and every single in singles { all.is_searched_or_in(single.key, result.1) }

  spans = singles.map(single => single.spans)
  by_key = entries_by_key(partners)
  pools = pools_of(singles)
  var found = List.filled(singles.size, List<Size>()), too_large = List<List<Int>>()
  for key, pool in pools {
    invariant found.size == singles.size
    invariant every at, single in singles {
      if _rest.has(single.key) { found[at].is_empty() } else { all.are_partners_of(at, found[at]) }
    }

    invariant all.are_too_large(too_large) and every single in singles {
      _rest.has(single.key) or all.is_searched_or_in(single.key, too_large)
    }

    proof idle_pool_has_no_fit(all, key)
    if @is_too_large(pool) {
      prove singles[pool[0]].key == key
      too_large.push(pool)
      continue
    }

    entries = by_key.get(key) else continue
    var fitting = @combinations(pool, spans, tolerances)
    tree = Tree(entries, tolerances.size, fitting.map(each => each.window[..]))
    prove is_tree_for(tree, partners, key, tolerances.size)
    spec every_one = fitting
    fitting.retain(each => tree.has_inside(each.window))
    proof fitting_are_enough(all, key, tree, every_one, fitting)
    spec before = found
    prove are_in_range(pool, singles.size)
    for done, at in pool {
      invariant found.size == singles.size
      invariant every other in 0..singles.size {
        if pool[..done].has(other) {
          all.are_partners_of(other, found[other])
        } else {
          found[other] == before[other]
        }
      }

      // The search empties its tree, and the next record may have the same partners, so each gets a
      // copy. Sharing one would find a partner again for each of thousands of combinations.
      found[at] = take_partners(at, fitting, copy tree)
    }
  }

  (found, too_large)
}

// The positions of the records that have each key.
fn pools_of(singles: [Group]) -> Map<List<Value>, List<Int>> {
  claim every key, pool in result { pool.size > 0 and pool == keyed(singles, key, singles.size) }
  claim every single in singles { result.has(single.key) }

  var pools = Map<List<Value>, List<Int>>()
  for at, single in singles {
    invariant every key, pool in pools { pool.size > 0 and pool == keyed(singles, key, at) }
    invariant every done in singles[..at] { pools.has(done.key) }

    prove pools.has(single.key) or keyed(singles, single.key, at).is_empty()
    pools.get_or_insert(single.key, []).push(at)
  }

  pools
}

// The partners that the record is in a fit with. Each leaves the tree when it's found, so it's
// found just once, however many combinations fit.
fn take_partners(record: Int, combinations: [Combination], take partners: Tree) -> List<Size> {
  spec axes = combinations.first()?.window.size else 0

  proved require every each in combinations { each.window.size == axes }
  proved require combinations.is_empty() or partners.is_sound(axes, most_levels)

  spec entries = (old partners).entries()

  claim every position: Size {
    result.has(position) == is_reached(position, record, combinations, entries)
  }

  var found = List<Size>()
  for each in combinations {
    invariant every entry in partners.entries() { entries.has(entry) }
    invariant every entry in entries { partners.entries().has(entry) or found.has(entry.position) }

    if each.members.has(record) { partners.take_inside(each.window, edit found) }
  }

  found
}

fn transposed(lists: [List<Size>], size: Size) -> List<List<Size>> {
  proved require every list in lists {
    every other in list { other < size }
  }

  claim result.size == size
  claim every other, list in result {
    every at: Size { list.has(at) == (at < lists.size and lists[at].has(other)) }
  }

  var turned = List.filled(size, List<Size>())
  for at, list in lists {
    for done, position in list {
      invariant every other, own in turned {
        every each: Size {
          own.has(each)
            == ((each < at and lists[each].has(other)) or (each == at and list[..done].has(other)))
        }
      }

      turned[position].push(at)
    }
  }

  turned
}
