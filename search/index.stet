// A fixed list of spans that can be searched any number of times.

import ./spans { Span, around, lies_inside }
import ./tree { Entry, Tree, most_levels }

pub type Index { pub readonly spans: List<List<Span>>, pub readonly axes: Size, tree: Tree }
  claim every own in @spans { own.size == @axes }
  claim @tree.is_sound(@axes, most_levels)
  claim every entry in @tree.entries() { is_listed(entry, @spans) }
  claim every position, spans in @spans { @tree.entries().has(Entry { position, spans }) }

Index is Equal

// `widths` says about how wide the windows will be on each axis. It only affects the speed.
pub fn Index.new(take spans: List<List<Span>>, widths: [F64]) -> Index {
  proved require every own in spans { own.size == widths.size }

  claim identical(result.spans, old spans) and result.axes == widths.size

  entries = List.filled_by(spans.size, position => Entry { position, spans: spans[position] })
  Index { spans, axes: widths.size, tree: Tree(entries, widths) }
}

// The positions of the spans that are inside the window, in order.
pub fn Index.inside(self, window: [Span]) -> List<Size> {
  proved require window.size == @axes

  claim is_in_order(result)
  claim every at in result { at < @spans.size }
  claim every at, own in @spans { result.has(at) == lies_inside(own, window) }

  in_order(@entries_inside(window).map(entry => entry.position))
}

// The positions of the spans that are inside any of the windows, in order.
pub fn Index.inside_any(self, windows: [List<Span>], widths: [F64]) -> List<Size> {
  proved require widths.size == @axes, every window in windows { window.size == @axes }

  claim is_in_order(result)
  claim every at in result { at < @spans.size }
  claim every at, own in @spans { result.has(at) == is_in_any(own, windows) }

  // The nearby entries get a tree that they can be taken from, so that each is found just once,
  // however many windows it's in.
  nearby = @entries_inside(around(windows, @axes))
  var rest = Tree(nearby, widths), found = List<Size>()
  for done, window in windows {
    invariant every entry in rest.entries() { is_listed(entry, @spans) }
    invariant every at in found { at < @spans.size and is_in_any(@spans[at], windows) }
    invariant every position, spans in @spans {
      if is_in_any(spans, windows) and not found.has(position) {
        rest.entries().has(Entry { position, spans }) and not is_in_any(spans, windows[..done])
      }
    }

    rest.take_inside(window, edit found)
  }

  in_order(found)
}

fn Index.entries_inside(self, window: [Span]) -> List<Entry> {
  proved require window.size == @axes

  claim every entry in result {
    is_listed(entry, @spans) and lies_inside(entry.spans, window)
  }

  claim every position, spans in @spans {
    if lies_inside(spans, window) { result.has(Entry { position, spans }) }
  }

  var found = List<Entry>()
  @tree.copy_inside(window, edit found)
  found
}

fn in_order(take positions: List<Size>) -> List<Size> {
  claim is_in_order(result)
  claim every at: Size { result.has(at) == (old positions).has(at) }

  var sorted = take positions
  sorted.sort()
  sorted.dedup()
  sorted
}

pub spec fn is_in_order(positions: [Size]) -> Bool { positions.strictly_sorted((a, b) => a < b) }

pub spec fn is_in_any(spans: [Span], windows: [List<Span>]) -> Bool {
  any window in windows { lies_inside(spans, window) }
}

spec fn is_listed(entry: Entry, spans: [List<Span>]) -> Bool {
  entry.position < spans.size and entry.spans == spans[entry.position]
}
