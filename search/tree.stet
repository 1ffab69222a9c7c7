// A k-d tree, which finds or removes the entries inside a window without looking at all the rest.

import ./cuts { Cut, best_cut, sample }
import ./spans { Bounds, Span, bounds_of, is_inside, lies_inside }

// This few entries aren't worth dividing.
pub const most_in_leaf = 8

// The most levels of forks, below which any entries share a leaf. Counting them down shows the
// compiler that the recursions fit on the stack.
pub const most_levels = 64

// A fork samples about one window for this many of its entries. Fewer would build a tree sooner,
// but leave its lowest forks too few to choose a cut by. The figure only affects speed.
const entries_per_window = 6

pub data Entry { position: Size, spans: List<Span> }

// A fork keeps the overlap of the entries that are still below it. A window that doesn't hold the
// overlap can't hold any of them.
pub type Tree = leaf(List<Entry>) | fork(overlap: List<Span>, lower: Tree, upper: Tree)

// The tree is shaped for searches by these windows. They only affect its speed.
pub fn Tree.new(
  take entries: List<Entry>,
  axes: Size,
  windows: [[Span]],
  levels: u8 = most_levels,
) -> Tree {
  proved require every entry in entries { entry.spans.size == axes }

  claim result.is_sound(axes, levels) and is_permutation(result.entries(), old entries)

  decreases levels

  if entries.size <= most_in_leaf or levels == 0 { return :leaf(entries) }

  spans = entries.map(entry => entry.spans[..])
  Bounds { overlap, extent } = bounds_of(spans, axes)

  // A window that holds all of the entries, or not even their overlap, gains nothing from a cut.
  // Only a sample of the others is kept, since each wide window can cross thousands of forks. It
  // shrinks with the entries, so that each level takes about as long to build as the one above.
  // Adding `most_in_leaf` gives even the smallest fork a few windows to try its cuts on.
  crossing = sample(
    windows.filter(window => is_inside(overlap, window) and not is_inside(extent, window)),
    entries.size / entries_per_window + most_in_leaf,
  )

  // With no cut, the entries stay together. They still get a fork, since only a fork has an
  // overlap, by which a search that misses them all can skip them in one step.
  cut = best_cut(spans, extent, crossing) else return :fork(overlap, :leaf(entries), :leaf([]))
  (within, past) = divided(entries, cut)
  :fork(overlap, Tree(within, axes, crossing, levels - 1), Tree(past, axes, crossing, levels - 1))
}

// The entries that are within the cut, and those that go past it.
fn divided(take entries: List<Entry>, cut: Cut) -> (List<Entry>, List<Entry>) {
  proved require every entry in entries { cut.axis < entry.spans.size }

  claim is_permutation(result.0 + result.1, old entries)

  var within = List<Entry>(), past = List<Entry>()
  for at, entry in take entries {
    invariant is_permutation(within + past, (old entries)[..at])

    if cut.allows(entry.spans) { within.push(entry) } else { past.push(entry) }
  }

  (within, past)
}

// Removes the entries that are inside the window, and adds their positions to `found`.
pub fn Tree.take_inside(
  edit self,
  window: [Span],
  edit found: List<Size>,
  levels: u8 = most_levels,
) {
  proved require @is_sound(window.size, levels)

  claim @is_sound(window.size, levels)
  claim every entry: Entry {
    @entries().has(entry)
      == ((old self).entries().has(entry) and not lies_inside(entry.spans, window))
  }

  claim every position: Size {
    found.has(position)
      == ((old found).has(position) or any entry in (old self).entries() {
        entry.position == position and lies_inside(entry.spans, window)
      })
  }

  decreases levels

  match edit self {
    :leaf(entries) => {
      for entry in entries {
        if is_inside(entry.spans, window) { found.push(entry.position) }
      }

      entries.retain(entry => not is_inside(entry.spans, window))
    }
    :fork(overlap, lower, upper) => {
      if not is_inside(overlap, window) { return }
      found_before = found.size
      lower.take_inside(window, edit found, levels - 1)
      upper.take_inside(window, edit found, levels - 1)
      if found.size == found_before { return }

      // Without this, each later search would come looking for the entries that have gone.
      for axis in 0..overlap.size {
        overlap[axis] = lower.overlap_on(axis).overlap(upper.overlap_on(axis))
      }

      if lower.is_empty() and upper.is_empty() { self = :leaf([]) }
    }
  }
}

// Adds the entries that are inside the window to `found`, and leaves them in the tree.
pub fn Tree.copy_inside(self, window: [Span], edit found: List<Entry>, levels: u8 = most_levels) {
  proved require @is_sound(window.size, levels)

  claim every entry: Entry {
    found.has(entry)
      == ((old found).has(entry) or (@entries().has(entry) and lies_inside(entry.spans, window)))
  }

  decreases levels

  match self {
    :leaf(entries) => found.append(entries.filter(entry => is_inside(entry.spans, window)))
    :fork(overlap, lower, upper) => {
      if not is_inside(overlap, window) { return }
      lower.copy_inside(window, edit found, levels - 1)
      upper.copy_inside(window, edit found, levels - 1)
    }
  }
}

// Whether any entry is inside the window.
pub fn Tree.has_inside(self, window: [Span], levels: u8 = most_levels) -> Bool {
  proved require @is_sound(window.size, levels)

  claim result == any entry in @entries() { lies_inside(entry.spans, window) }

  decreases levels

  match self {
    :leaf(entries) => entries.any(entry => is_inside(entry.spans, window))
    :fork(overlap, lower, upper) => is_inside(overlap, window)
      and (lower.has_inside(window, levels - 1) or upper.has_inside(window, levels - 1))
  }
}

fn Tree.is_empty(self) -> Bool { self is :leaf([]) }

fn Tree.overlap_on(self, axis: Size) -> Span {
  proved require any axes: Int {
    any levels: Int { axis < axes and @is_sound(axes, levels) }
  }

  claim every entry in @entries() { entry.covers(result, axis) }

  match self {
    :leaf(entries) => overlap_of(entries, axis)
    :fork(overlap, _, _) => overlap[axis]
  }
}

fn overlap_of(entries: [Entry], axis: Size) -> Span {
  proved require every entry in entries { axis < entry.spans.size }

  claim every entry in entries { entry.covers(result, axis) }

  var overlap = Span { low: i128.min_value(), high: i128.max_value() }
  for entry in entries { overlap = overlap.overlap(entry.spans[axis]) }

  overlap
}

spec fn Entry.covers(self, span: Span, axis: Size) -> Bool {
  axis < @spans.size and @spans[axis].low <= span.low and span.high <= @spans[axis].high
}

pub spec fn Tree.entries(self) -> [Entry] {
  match self {
    :leaf(entries) => entries
    :fork(_, lower, upper) => lower.entries() + upper.entries()
  }
}

// Whether each fork's overlap lies inside every entry below it, in a tree of this shape.
pub spec fn Tree.is_sound(self, axes: Int, levels: Int) -> Bool {
  match self {
    :leaf(entries) => every entry in entries { entry.spans.size == axes }
    :fork(overlap, lower, upper) => levels > 0
      and lower.is_sound(axes, levels - 1)
      and upper.is_sound(axes, levels - 1)
      and overlap.size == axes
      and every entry in @entries() { lies_inside(overlap, entry.spans) }
  }
}
