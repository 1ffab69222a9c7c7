// Searches one list's groups for the candidates of the other list's, and labels those that it
// finds.

part of pairing

type Search {
  groups: [Group],
  // Holds at least the groups that have no label yet.
  index: Map<List<Value>, Tree>,
  labels: List<Size?>,
  // The groups that have a label, and whose candidates haven't been looked up yet.
  pending: List<Size> = [],
}

// The groups are on `side`, and will be looked up by the other list's, which are `others`.
fn Search.new(side: Side, groups: [Group], others: [Group], tolerances: [Tolerance]) -> Search {
  from groups

  proved require every group in groups { group.spans.size == tolerances.size }
  proved require have_spans(others, tolerances)

  claim result.is_sound(tolerances.size) and identical(result.groups, groups)
  claim result.pending.is_empty() and every label in result.labels { label is none }

  var index = Map<List<Value>, Tree>()
  by_key = entries_by_key(groups)
  windows = windows_by_key(by_key, side.other(), others, tolerances)
  for key, entries in by_key {
    invariant every done, tree in index {
      tree.is_sound(tolerances.size, most_levels)
        and every entry in tree.entries() { is_entry_of(groups, done, entry) }
    }

    invariant every done, listed in by_key {
      _rest.has(done)
        or (index.has(done) and every entry in listed { index[done].entries().has(entry) })
    }

    searches = windows.get(key)?.map(window => window[..]) else []
    index[key] = Tree(entries, tolerances.size, searches)
  }

  Search { groups, index, labels: List.filled(groups.size, none) }
}

// The windows that each key's entries will be searched by, if there are enough to need a fork.
fn windows_by_key(
  by_key: Map<List<Value>, List<Entry>>,
  others_side: Side,
  others: [Group],
  tolerances: [Tolerance],
) -> Map<List<Value>, List<List<Span>>> {
  proved require have_spans(others, tolerances)

  var windows = Map<List<Value>, List<List<Span>>>()
  for other in others {
    if by_key.get(other.key) is some(entries) and entries.size > most_in_leaf {
      windows.get_or_insert(other.key, []).push(window_of(tolerances, others_side, other.spans))
    }
  }

  windows
}

// Labels the group, unless it has a label already.
fn Search.reach(edit self, position: Size, label: Size) {
  proved require position < @labels.size

  if @labels[position] is not none { return }
  @labels[position] = label
  @pending.push(position)
}

// Reaches the candidates of one of the other list's groups, which are on `side`.
fn Search.reach_candidates(
  edit self,
  side: Side,
  others: [Group],
  at: Size,
  tolerances: [Tolerance],
  links: Links?,
  label: Size,
) {
  spec graph = if side == :left {
    Graph { left: others, right: old @groups, tolerances, listed: links }
  } else {
    Graph { left: old @groups, right: others, tolerances, listed: links }
  }

  proved require @is_sound(tolerances.size), at < others.size, have_spans(others, tolerances)
  proved require if links is some(listed) {
    if side == :left { listed.is_for(others, @groups) } else { listed.is_for(@groups, others) }
  }

  claim @is_sound(tolerances.size) and identical(@groups, old @groups)
  claim @unfinished() == (old self).unfinished()
  claim every own in 0..@groups.size {
    if old @labels[own] is none
        and (if side == :left { graph.links(at, own) } else { graph.links(own, at) }) {
      @labels[own] == label and @pending.has(own)
    } else {
      @labels[own] == old @labels[own] and @pending.has(own) == (old @pending).has(own)
    }
  }

  match links {
    some(listed) =>
      @reach_all(if side == :left { listed.left[at] } else { listed.right[at] }, label)
    none => @reach_within(others[at].key, window_of(tolerances, side, others[at].spans), label)
  }
}

// Reaches every group that has this key and lies inside the window.
fn Search.reach_within(edit self, key: [Value], window: [Span], label: Size) {
  proved require @is_sound(window.size)

  claim @is_sound(window.size) and identical(@groups, old @groups)
  claim @unfinished() == (old self).unfinished()
  claim every at, group in @groups {
    if old @labels[at] is none and group.key == key and lies_inside(group.spans, window) {
      @labels[at] == label and @pending.has(at)
    } else {
      @labels[at] == old @labels[at] and @pending.has(at) == (old @pending).has(at)
    }
  }

  edit tree = @index.get(key) else return
  var found = List<Size>()
  tree.take_inside(window, edit found)

  @reach_all(found, label)
}

fn Search.reach_all(edit self, positions: [Size], label: Size) {
  proved require every at in positions { at < @labels.size }

  claim identical(@index, old @index) and identical(@groups, old @groups)
  claim @labels.size == old @labels.size and @unfinished() == (old self).unfinished()
  claim every at in @pending { (old @pending).has(at) or at < @labels.size }
  claim every at in 0..@labels.size {
    if old @labels[at] is none and positions.has(at) {
      @labels[at] == label and @pending.has(at)
    } else {
      @labels[at] == old @labels[at] and @pending.has(at) == (old @pending).has(at)
    }
  }

  for position in positions { @reach(position, label) }
}
