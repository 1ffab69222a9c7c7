// A k-d tree, which finds and removes the entries inside a window without looking at all the rest.

import ./spans { Span, is_inside, lies_inside }

const most_in_leaf = 8

// Each fork halves its entries, so no list could need more levels of forks than this. Counting
// them down shows the compiler that the recursions fit on the stack.
pub const most_levels = 64

pub data Entry { position: Size, spans: List<Span> }

// A fork keeps the overlap of the entries that it was built from. A window that doesn't hold the
// overlap can't hold any of them.
pub type Tree = leaf(List<Entry>) | fork(overlap: List<Span>, lower: Tree, upper: Tree)

// `widths` says about how wide the windows will be on each axis. It only affects the speed.
pub fn Tree.new(take entries: List<Entry>, widths: [F64], levels: u8 = most_levels) -> Tree {
  proved require every entry in entries { entry.spans.size == widths.size }

  claim result.is_sound(widths.size, levels) and is_permutation(result.entries(), old entries)

  decreases levels

  if entries.size <= most_in_leaf or widths.is_empty() or levels == 0 { return :leaf(entries) }

  overlap = overlap_of(entries)
  axis = widest_axis(overlap, widths)
  var lower = take entries
  lower.sort_by(entry => entry.spans[axis].low)
  upper = lower.split_off(lower.size / 2)
  :fork(overlap, Tree(lower, widths, levels - 1), Tree(upper, widths, levels - 1))
}

// Removes the entries that are inside the window, and adds their positions to `found`.
pub fn Tree.take_inside(
  edit self,
  window: [Span],
  edit found: List<Size>,
  levels: u8 = most_levels,
) {
  proved require @is_sound(window.size, levels)

  claim @is_sound(window.size, levels)
  claim every entry: Entry {
    @entries().has(entry)
      == ((old self).entries().has(entry) and not lies_inside(entry.spans, window))
  }

  claim every position: Size {
    found.has(position)
      == ((old found).has(position) or any entry in (old self).entries() {
        entry.position == position and lies_inside(entry.spans, window)
      })
  }

  decreases levels

  match edit self {
    :leaf(entries) => {
      for entry in entries {
        if is_inside(entry.spans, window) { found.push(entry.position) }
      }

      entries.retain(entry => not is_inside(entry.spans, window))
    }
    :fork(overlap, lower, upper) => {
      if not is_inside(overlap, window) { return }
      lower.take_inside(window, edit found, levels - 1)
      upper.take_inside(window, edit found, levels - 1)

      // Without this, each later search would walk through all the empty forks again.
      if lower.is_empty() and upper.is_empty() { self = :leaf([]) }
    }
  }
}

fn Tree.is_empty(self) -> Bool { self is :leaf([]) }

fn overlap_of(entries: [Entry]) -> List<Span> {
  proved require entries.size > 0
  proved require every entry in entries { entry.spans.size == entries[0].spans.size }

  claim every entry in entries { lies_inside(result, entry.spans) }

  var overlap = copy entries[0].spans
  for entry in entries {
    for axis, span in entry.spans { overlap[axis] = overlap[axis].overlap(span) }
  }

  overlap
}

// The axis on which the entries are spread over the most windows, so that a split rules out most.
fn widest_axis(overlap: [Span], widths: [F64]) -> Size {
  proved require overlap.size == widths.size, widths.size > 0

  claim result < widths.size

  spreads = List.filled_by(
    widths.size,
    axis => (F64(overlap[axis].low) - F64(overlap[axis].high)) / widths[axis],
  )
  var widest = 0
  for axis, spread in spreads {
    if spread > spreads[widest] { widest = axis }
  }

  widest
}

pub spec fn Tree.entries(self) -> [Entry] {
  match self {
    :leaf(entries) => entries
    :fork(_, lower, upper) => lower.entries() + upper.entries()
  }
}

// Whether each fork's overlap lies inside every entry below it, in a tree of this shape.
pub spec fn Tree.is_sound(self, axes: Int, levels: Int) -> Bool {
  match self {
    :leaf(entries) => every entry in entries { entry.spans.size == axes }
    :fork(overlap, lower, upper) => levels > 0
      and lower.is_sound(axes, levels - 1)
      and upper.is_sound(axes, levels - 1)
      and overlap.size == axes
      and every entry in @entries() { lies_inside(overlap, entry.spans) }
  }
}
