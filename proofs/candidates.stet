// Terms for the proof that the search finds every candidate.

part of pairing

spec fn is_entry_of(groups: [Group], key: [Value], entry: Entry) -> Bool {
  entry.position < groups.size
    and groups[entry.position].key == key
    and groups[entry.position].spans == entry.spans
}

spec fn entry_for(groups: [Group], position: Size) -> Entry {
  require position < groups.size

  Entry { position, spans: groups[position].spans }
}

// Whether any trees hold only true entries, and have one for each group that has no label.
spec fn Search.is_sound(self, axes: Int) -> Bool {
  @labels.size == @groups.size
    and (every at in @pending { at < @groups.size })
    and if @finder is :trees(trees) {
      (every key, tree in trees {
        tree.is_sound(axes, most_levels)
          and every entry in tree.entries() { is_entry_of(@groups, key, entry) }
      })
        and every at, group in @groups {
          @labels[at] is not none
            or (trees.has(group.key) and trees[group.key].entries().has(entry_for(@groups, at)))
        }
    } else {
      true
    }
}

spec fn Search.starts(self, side: Side, groups: [Group], axes: Int) -> Bool {
  @is_sound(axes)
    and @side == side
    and identical(@groups, groups)
    and @pending.is_empty()
    and every label in @labels { label is none }
}

// Whether it's the same search as before, with as many groups still to finish.
spec fn Search.continues(self, before: Search) -> Bool {
  @side == before.side
    and identical(@groups, before.groups)
    and identical(@links(), before.links())
    and @unfinished() == before.unfinished()
}

spec fn Search.links(self) -> Links? {
  if @finder is :links(links) { links } else { none }
}

spec fn Search.graph(self, others: [Group], tolerances: [Tolerance]) -> Graph {
  if @side == :left {
    Graph { left: @groups, right: others, tolerances, listed: @links() }
  } else {
    Graph { left: others, right: @groups, tolerances, listed: @links() }
  }
}

spec fn have_spans(groups: [Group], tolerances: [Tolerance]) -> Bool {
  every group in groups { are_spans_for(group.spans, tolerances) }
}

// Whether two groups are candidates, going by their keys and spans.
spec fn fits(left: Group, right: Group, tolerances: [Tolerance]) -> Bool {
  opaque

  left.key == right.key and are_near(left.spans, right.spans, tolerances)
}

spec fn are_near(left: [Span], right: [Span], tolerances: [Tolerance]) -> Bool {
  left.size == tolerances.size
    and right.size == tolerances.size
    and every at, tolerance in tolerances {
      tolerance.least <= right[at].low - left[at].high
        and right[at].high - left[at].low <= tolerance.most
    }
}

// The groups of one pass, which are linked if they're candidates.
spec data Graph { left: [Group], right: [Group], tolerances: [Tolerance], listed: Links? }

spec fn Graph.links(self, i: Int, j: Int) -> Bool {
  0 <= i < @left.size
    and 0 <= j < @right.size
    and are_linked(@left[i], i, @right[j], j, @tolerances, @listed)
}

spec fn Graph.is_well_listed(self) -> Bool {
  if @listed is some(links) { links.is_for(@left, @right) } else { true }
}

spec fn are_linked(
  left: Group,
  i: Int,
  right: Group,
  j: Int,
  tolerances: [Tolerance],
  listed: Links?,
) -> Bool {
  opaque

  links = listed else return fits(left, right, tolerances)
  left.key == right.key and 0 <= i < links.left.size and any other in links.left[i] { other == j }
}

spec fn Graph.links_only(self, i: Int, j: Int) -> Bool {
  @links(i, j)
    and (every other in 0..@left.size { other == i or not @links(other, j) })
    and every other in 0..@right.size { other == j or not @links(i, other) }
}

// What holds while the label `current` is being spread.
spec fn Graph.is_searched_by(self, lefts: Search, rights: Search, current: Int) -> Bool {
  lefts.is_sound(@tolerances.size)
    and rights.is_sound(@tolerances.size)
    and lefts.side == :left
    and rights.side == :right
    and identical(lefts.groups, @left)
    and identical(rights.groups, @right)
    and identical(lefts.links(), @listed)
    and identical(rights.links(), @listed)
    and lefts.is_at(current)
    and rights.is_at(current)
    and (every i, ours in lefts.labels {
      every j, theirs in rights.labels {
        if @links(i, j) and (lefts.is_done(i) or rights.is_done(j)) { ours == theirs }
      }
    })
    and (every j, theirs in rights.labels {
      theirs is none or any i, ours in lefts.labels { @links(i, j) and ours == theirs }
    })
    and every i, ours in lefts.labels {
      every j in 0..@right.size {
        if ours is not none and @links_only(i, j) {
          (every other, label in lefts.labels { other == i or label != ours })
            and every other, label in rights.labels { other == j or label != ours }
        }
      }
    }
}

spec fn Search.is_at(self, current: Int) -> Bool {
  every at, label in @labels {
    if label is some(number) {
      number == current or (number < current and not @pending.has(at))
    } else {
      not @pending.has(at)
    }
  }
}

// The number of groups whose candidates haven't been looked up.
spec fn Search.unfinished(self) -> Int { @labels.count(label => label is none) + @pending.size }

spec fn Search.is_done(self, at: Int) -> Bool {
  0 <= at < @labels.size and @labels[at] is not none and not @pending.has(at)
}

spec fn Graph.is_labeled_by(self, labels: Labels) -> Bool {
  labels.left.size == @left.size
    and labels.right.size == @right.size
    and (every label in labels.left { label < labels.count })
    and (every a, ours in labels.left {
      every b, theirs in labels.left {
        if ours == theirs { @joins(a, b) }
      }
    })
    and (every i, ours in labels.left {
      every j, theirs in labels.right {
        if @links(i, j) { ours == theirs }
      }
    })
    and (every j, theirs in labels.right {
      theirs == labels.count or any i, ours in labels.left { @links(i, j) and ours == theirs }
    })
    and every i, ours in labels.left {
      every j in 0..@right.size {
        if @links_only(i, j) {
          (every other, label in labels.left { other == i or label != ours })
            and every other, label in labels.right { other == j or label != ours }
        }
      }
    }
}
