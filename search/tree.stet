// A k-d tree, which finds and removes the entries inside a window without looking at all the rest.

import ./spans { Span, is_inside, lies_inside }

const most_in_leaf = 8

pub data Entry { position: Size, spans: List<Span> }

// A fork keeps the overlap of the entries that it was built from. A window that doesn't hold the
// overlap can't hold any of them.
pub type Tree = leaf(List<Entry>) | fork(overlap: List<Span>, lower: Tree, upper: Tree)

// `widths` says about how wide the windows will be on each axis. It only affects the speed.
pub fn Tree.new(take entries: List<Entry>, widths: [F64]) -> Tree {
  proved require every entry in entries { entry.spans.size == widths.size }

  claim result.is_sound() and is_permutation(result.entries(), old entries)

  decreases entries.size

  if entries.size <= most_in_leaf or widths.is_empty() { return :leaf(entries) }

  overlap = overlap_of(entries)
  axis = widest_axis(overlap, widths)
  var lower = take entries
  lower.sort_by(entry => entry.spans[axis].low)
  upper = lower.split_off(lower.size / 2)
  :fork(overlap, Tree(lower, widths), Tree(upper, widths))
}

// Removes the entries that are inside the window, and adds their positions to `found`.
pub fn Tree.take_inside(edit self, window: [Span], edit found: List<Size>) {
  proved require @is_sound()

  claim @is_sound()
  claim every entry: Entry {
    @entries().has(entry)
      == ((old self).entries().has(entry) and not lies_inside(entry.spans, window))
  }

  claim every position: Size {
    found.has(position)
      == ((old found).has(position) or any entry in (old self).entries() {
        entry.position == position and lies_inside(entry.spans, window)
      })
  }

  match edit self {
    :leaf(entries) => {
      for entry in entries {
        if is_inside(entry.spans, window) { found.push(entry.position) }
      }

      entries.retain(entry => not is_inside(entry.spans, window))
    }
    :fork(overlap, lower, upper) => {
      if not is_inside(overlap, window) { return }
      lower.take_inside(window, edit found)
      upper.take_inside(window, edit found)

      // Without this, each later search would walk through all the empty forks again.
      if lower.is_empty() and upper.is_empty() { self = :leaf([]) }
    }
  }
}

fn Tree.is_empty(self) -> Bool { self is :leaf([]) }

fn overlap_of(entries: [Entry]) -> List<Span> {
  require entries.size > 0
  proved require every entry in entries { entry.spans.size == entries[0].spans.size }

  claim every entry in entries { lies_inside(result, entry.spans) }

  var overlap = copy entries[0].spans
  for entry in entries {
    for axis, span in entry.spans { overlap[axis] = overlap[axis].overlap(span) }
  }

  overlap
}

// The axis on which the entries are spread over the most windows, so that a split rules out most.
fn widest_axis(overlap: [Span], widths: [F64]) -> Size {
  require overlap.size == widths.size, widths.size > 0

  spreads = List.filled_by(
    widths.size,
    axis => (F64(overlap[axis].low) - F64(overlap[axis].high)) / widths[axis],
  )
  spreads.find_max_by(spread => spread) else panic("there's an axis")
}

pub spec fn Tree.entries(self) -> [Entry] {
  match self {
    :leaf(entries) => entries
    :fork(_, lower, upper) => lower.entries() + upper.entries()
  }
}

// Whether each fork's overlap lies inside every entry below it.
pub spec fn Tree.is_sound(self) -> Bool {
  :fork(overlap, lower, upper) = self else return true
  lower.is_sound()
    and upper.is_sound()
    and every entry in @entries() { lies_inside(overlap, entry.spans) }
}
