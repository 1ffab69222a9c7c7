// Searches each pool of a combined list for the combinations that fit a partner.

part of pairing

// A pool that has more combinations than this sits the pass out.
const most_combinations = 100_000

fn Combining.is_too_large(self, pool: [Int]) -> Bool {
  has_more_choices(pool.size, @most, most_combinations)
}

fn unsearched_pools(left: [Group], right: [Group], pass: Pass) -> List<Unsearched> {
  combining = pass.combining() else return []
  singles = if combining.side == :left { left } else { right }
  var unsearched = List<Unsearched>()
  for _, pool in pools_of(singles) {
    if not combining.is_too_large(pool) { continue }
    ids = pool.map(at => singles[at].records[0].id)
    unsearched.push(Unsearched { pass: pass.name, side: combining.side, ids })
  }

  unsearched
}

// Each group's candidates, by their positions. In a pass that combines, each combined record is a
// group of its own, and it's a candidate for the partners that it's in a fit with.
data Links { left: List<List<Size>>, right: List<List<Size>> }

fn Combining.links(self, left: [Group], right: [Group], tolerances: [Tolerance]) -> Links {
  if @side == :left {
    partners = @partners_of_each(left, right, tolerances)
    Links { right: transposed(partners, right.size), left: partners }
  } else {
    partners = @partners_of_each(right, left, tolerances)
    Links { left: transposed(partners, left.size), right: partners }
  }
}

// Only one pool's combinations are held at a time, since there can be thousands for each record.
fn Combining.partners_of_each(
  self,
  singles: [Group],
  partners: [Group],
  tolerances: [Tolerance],
) -> List<List<Size>> {
  spans = singles.map(single => single.spans)
  trees = Search(partners, tolerances).index
  var found = List.filled(singles.size, List<Size>())
  for key, pool in pools_of(singles) {
    if @is_too_large(pool) { continue }
    tree = trees.get(key) else continue
    var fitting = @combinations(pool, spans, tolerances)
    fitting.retain(each => tree.has_inside(each.window))
    for at in pool { found[at] = partners_of(at, fitting, tree) }
  }

  found
}

// The positions of the records that have each key.
fn pools_of(singles: [Group]) -> Map<List<Value>, List<Int>> {
  var pools = Map<List<Value>, List<Int>>()
  for at, single in singles { pools.get_or_insert(single.key, []).push(at) }

  pools
}

// A partner leaves the tree when it's found, so it's found just once, however many combinations
// fit.
fn partners_of(record: Int, combinations: [Combination], take partners: Tree) -> List<Size> {
  var found = List<Size>()
  for each in combinations {
    if each.members.has(record) { partners.take_inside(each.window, edit found) }
  }

  found
}

fn transposed(lists: [List<Size>], size: Size) -> List<List<Size>> {
  var result = List.filled(size, List<Size>())
  for at, list in lists {
    for other in list { result[other].push(at) }
  }

  result
}
