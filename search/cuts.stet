// Chooses where a tree divides its entries, by trying a few cuts on a sample of its searches. A
// tolerance's width doesn't say how much it rules out, but the searches do.

import random
import ./spans { Span, bounds_of, is_inside }

// About how many entries and windows each cut is tried on.
const tried_entries = 24
const tried_windows = 12

// One edge of a window, which divides the spans that are within it from those that go past it.
pub data Cut { axis: Size, is_high: Bool, edge: i128 }

pub fn Cut.allows(self, spans: [Span]) -> Bool {
  proved require @axis < spans.size

  if @is_high { spans[@axis].high <= @edge } else { spans[@axis].low >= @edge }
}

// The cut that lets the windows skip the most entries. `extent` is the smallest window that holds
// all the entries. Returns none if no window has an edge that one of them goes past.
pub fn best_cut(entries: [[Span]], extent: [Span], windows: [[Span]]) -> Cut? {
  proved require every spans in entries { spans.size == extent.size }
  proved require every window in windows { window.size == extent.size }

  claim if result is some(cut) { cut.axis < extent.size }

  (some_entries, some_windows) = (sample(entries, tried_entries), sample(windows, tried_windows))
  var best: Cut? = none, most_skipped = -1.0
  for axis in 0..extent.size {
    for is_high in [false, true] {
      cut = middle_cut(axis, is_high, extent, some_windows) else continue
      skipped = cut.skipped(some_entries, some_windows, extent.size)
      if skipped > most_skipped {
        best = cut
        most_skipped = skipped
      }
    }
  }

  best
}

// The median of the windows' edges at one end of an axis, among those that an entry goes past.
fn middle_cut(axis: Size, is_high: Bool, extent: [Span], windows: [[Span]]) -> Cut? {
  proved require axis < extent.size, every window in windows { window.size == extent.size }

  claim if result is some(cut) { cut.axis == axis }

  var edges = windows.map(window => if is_high { window[axis].high } else { window[axis].low })
  edges.retain(edge => not Cut { axis, is_high, edge }.allows(extent))
  edges.sort()
  Cut { axis, is_high, edge: try edges.get(edges.size / 2) }
}

// How many looks at an entry the cut would spare the windows. A window may skip the entries that
// are within the cut because of any axis, as when a range's start and end have one each.
fn Cut.skipped(self, entries: [[Span]], windows: [[Span]], axes: Size) -> F64 {
  proved require @axis < axes, every spans in entries { spans.size == axes }
  proved require every window in windows { window.size == axes }

  within = entries.filter(spans => @allows(spans))
  overlap = bounds_of(within, axes).overlap

  // Even a few entries that most windows rule out count as a quarter of them all. They stay in the
  // tree when those around them are taken, and would draw each later search down to their leaves.
  past = max(entries.size - within.size, entries.size / 4)
  F64(within.size) * F64(windows.count(window => not is_inside(overlap, window)))
    + F64(past) * F64(windows.count(window => @allows(window)))
}

// From `count` to twice as many of the items, or all of them if there are fewer. Each is drawn from
// its own stretch of the list, so that neither the list's order nor a pattern in it can skew them.
pub fn sample(items: [[Span]], count: Size) -> List<[Span]> {
  from items

  proved require count > 0

  claim every item in result { items.has(item) }

  stretch = items.size / count
  if stretch < 2 { return items.list() }
  var rng = random.new(items.size)
  List.filled_by(items.size / stretch, at => items[at * stretch + rng.below(stretch)])
}
