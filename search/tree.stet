// A k-d tree, which finds and removes the entries inside a window without looking at all the rest.

import ./spans { Span, is_inside }

const most_in_leaf = 8

pub data Entry { position: Size, spans: List<Span> }

// A fork keeps the overlap of the entries that it was built from. A window that doesn't hold the
// overlap can't hold any of them.
pub type Tree = leaf(List<Entry>) | fork(overlap: List<Span>, lower: Tree, upper: Tree)

// `widths` says about how wide the windows will be on each axis. It only affects the speed.
pub fn Tree.new(take entries: List<Entry>, widths: [F64]) -> Tree {
  decreases entries.size

  if entries.size <= most_in_leaf or widths.is_empty() { return :leaf(entries) }

  overlap = overlap_of(entries)
  axis = widest_axis(overlap, widths)
  var lower = take entries
  lower.sort_by(entry => entry.spans[axis].low)
  upper = lower.split_off(lower.size / 2)
  :fork(overlap, Tree(lower, widths), Tree(upper, widths))
}

// Removes the entries that are inside the window, and adds their positions to `found`.
pub fn Tree.take_inside(edit self, window: [Span], edit found: List<Size>) {
  match edit self {
    :leaf(entries) => {
      for entry in entries {
        if is_inside(entry.spans, window) { found.push(entry.position) }
      }

      entries.retain(entry => not is_inside(entry.spans, window))
    }
    :fork(overlap, lower, upper) => {
      if not is_inside(overlap, window) { return }
      lower.take_inside(window, edit found)
      upper.take_inside(window, edit found)

      // Without this, each later search would walk through all the empty forks again.
      if lower.is_empty() and upper.is_empty() { self = :leaf([]) }
    }
  }
}

fn Tree.is_empty(self) -> Bool { self is :leaf([]) }

fn overlap_of(entries: [Entry]) -> List<Span> {
  require entries.size > 0

  var overlap = copy entries[0].spans
  for entry in entries {
    for axis, span in entry.spans { overlap[axis] = overlap[axis].overlap(span) }
  }

  overlap
}

// The axis on which the entries are spread over the most windows, so that a split rules out most.
fn widest_axis(overlap: [Span], widths: [F64]) -> Size {
  require overlap.size == widths.size, widths.size > 0

  spreads = List.filled_by(
    widths.size,
    axis => (F64(overlap[axis].low) - F64(overlap[axis].high)) / widths[axis],
  )
  spreads.find_max_by(spread => spread) else panic("there's an axis")
}
