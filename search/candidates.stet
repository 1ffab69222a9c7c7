// Searches one list's groups for the candidates of the other list's, and labels those that it
// finds.

part of pairing

type Search {
  // The side that the groups are on.
  side: Side,
  groups: [Group],
  finder: Finder,
  labels: List<Size?>,
  // The groups that have a label, and whose candidates haven't been looked up yet.
  pending: List<Size> = [],
}

// How a group of the other list finds its candidates among them.
type Finder =
  // In the tree for its key. The trees hold at least the groups that have no label yet.
  | trees(Map<List<Value>, Tree>)
  // A pass that combines has listed them already, when it searched its pools.
  | links(read Links)

// The groups will be looked up by the keys and spans of the other list's, which are `others`.
fn Search.by_spans(
  side: Side,
  groups: [Group],
  others: [Group],
  tolerances: [Tolerance],
) -> Search {
  from groups

  proved require every group in groups { group.spans.size == tolerances.size }
  proved require have_spans(others, tolerances)

  claim result.starts(side, groups, tolerances.size) and result.links() is none

  var index = Map<List<Value>, Tree>()
  by_key = entries_by_key(groups)
  windows = windows_by_key(by_key, side.other(), others, tolerances)
  for key, entries in by_key {
    invariant every done, tree in index {
      tree.is_sound(tolerances.size, most_levels)
        and every entry in tree.entries() { is_entry_of(groups, done, entry) }
    }

    invariant every done, listed in by_key {
      _rest.has(done)
        or (index.has(done) and every entry in listed { index[done].entries().has(entry) })
    }

    searches = windows.get(key)?.map(window => window[..]) else []
    index[key] = Tree(entries, tolerances.size, searches)
  }

  Search { side, groups, finder: :trees(index), labels: List.filled(groups.size, none) }
}

fn Search.by_links(side: Side, groups: [Group], links: Links) -> Search {
  from groups, links

  claim identical(result.links(), links) and every axes: Int { result.starts(side, groups, axes) }

  Search { side, groups, finder: :links(links), labels: List.filled(groups.size, none) }
}

// The windows that each key's entries will be searched by, if there are enough to need a fork.
fn windows_by_key(
  by_key: Map<List<Value>, List<Entry>>,
  others_side: Side,
  others: [Group],
  tolerances: [Tolerance],
) -> Map<List<Value>, List<List<Span>>> {
  proved require have_spans(others, tolerances)

  var windows = Map<List<Value>, List<List<Span>>>()
  for other in others {
    if by_key.get(other.key) is some(entries) and entries.size > most_in_leaf {
      windows.get_or_insert(other.key, []).push(window_of(tolerances, others_side, other.spans))
    }
  }

  windows
}

// Labels the group, unless it has a label already.
fn Search.reach(edit self, position: Size, label: Size) {
  proved require position < @labels.size

  if @labels[position] is not none { return }
  @labels[position] = label
  @pending.push(position)
}

// Reaches the candidates of one of the other list's groups.
fn Search.reach_candidates(
  edit self,
  others: [Group],
  at: Size,
  tolerances: [Tolerance],
  label: Size,
) {
  spec graph = (old self).graph(others, tolerances)

  proved require @is_sound(tolerances.size), at < others.size, have_spans(others, tolerances)
  proved require graph.is_well_listed()

  claim @is_sound(tolerances.size) and @continues(old self)
  claim every own in 0..@groups.size {
    if old @labels[own] is none
        and (if @side == :right { graph.links(at, own) } else { graph.links(own, at) }) {
      @labels[own] == label and @pending.has(own)
    } else {
      @labels[own] == old @labels[own] and @pending.has(own) == (old @pending).has(own)
    }
  }

  side = @side.other()
  match edit @finder {
    :trees(trees) => {
      found =
        take_candidates(edit trees, others[at].key, window_of(tolerances, side, others[at].spans))
      @reach_all(found, label)
    }
    :links(links) => @reach_all(links.on(side)[at], label)
  }
}

// Removes the groups that have this key and lie inside the window, and returns their positions.
fn take_candidates(edit trees: Map<List<Value>, Tree>, key: [Value], window: [Span]) -> List<Size> {
  proved require every _, tree in trees { tree.is_sound(window.size, most_levels) }

  var found = List<Size>()
  if edit trees.get(key) is some(tree) { tree.take_inside(window, edit found) }

  found
}

fn Search.reach_all(edit self, positions: [Size], label: Size) {
  proved require every at in positions { at < @labels.size }

  claim identical(@finder, old @finder) and @continues(old self)
  claim @labels.size == old @labels.size
  claim every at in @pending { (old @pending).has(at) or at < @labels.size }
  claim every at in 0..@labels.size {
    if old @labels[at] is none and positions.has(at) {
      @labels[at] == label and @pending.has(at)
    } else {
      @labels[at] == old @labels[at] and @pending.has(at) == (old @pending).has(at)
    }
  }

  for position in positions { @reach(position, label) }
}
