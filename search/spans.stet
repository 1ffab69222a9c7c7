// Ranges of numbers, which let amounts and dates be compared in the same way.

// Wide enough for the total of as many Ints as a list can hold, with a tolerance added to it.
pub data Span { low: i128, high: i128 }

pub fn Span.point(at: i128) -> Span { Span { low: at, high: at } }

// Whether there's room to subtract another such span's ends from these, or to add an Int.
pub spec fn Span.is_small(self) -> Bool { -(1 << 126) < @low <= @high < 1 << 126 }

// Whether each span lies inside the one at the same position in the window.
pub fn is_inside(spans: [Span], window: [Span]) -> Bool {
  claim result == lies_inside(spans, window)

  if spans.size != window.size { return false }
  for at, span in spans {
    if span.low < window[at].low or span.high > window[at].high { return false }
  }

  true
}

pub spec fn lies_inside(spans: [Span], window: [Span]) -> Bool {
  spans.size == window.size and every at in 0..spans.size {
    window[at].low <= spans[at].low and spans[at].high <= window[at].high
  }
}

// The part that both spans cover. If they don't meet, its low is above its high. Either way, it's
// inside every window that one of them is inside.
pub fn Span.overlap(self, other: Span) -> Span {
  Span { low: max(@low, other.low), high: min(@high, other.high) }
}

// What several lists of spans have in common on each axis, and the smallest window that holds them.
pub data Bounds { overlap: List<Span>, extent: List<Span> }

pub fn bounds_of(all: [[Span]], axes: Size) -> Bounds {
  proved require every spans in all { spans.size == axes }

  claim result.overlap.size == axes and every spans in all { lies_inside(result.overlap, spans) }
  claim result.extent.size == axes and every spans in all { lies_inside(spans, result.extent) }

  var overlap = List.filled(axes, Span { low: i128.min_value(), high: i128.max_value() })
  var extent = List.filled(axes, Span { low: i128.max_value(), high: i128.min_value() })
  for spans in all {
    for axis, span in spans {
      if span.low > overlap[axis].low { overlap[axis].low = span.low }
      if span.high < overlap[axis].high { overlap[axis].high = span.high }
      if span.low < extent[axis].low { extent[axis].low = span.low }
      if span.high > extent[axis].high { extent[axis].high = span.high }
    }
  }

  Bounds { overlap, extent }
}
