// A fixed list of spans that can be searched any number of times.

import ./spans { Span, bounds_of, lies_inside }
import ./tree { Entry, Tree, most_levels }

pub type Index { pub readonly spans: List<List<Span>>, pub readonly axes: Size, tree: Tree }
  claim every own in @spans { own.size == @axes }
  claim @tree.is_sound(@axes, most_levels)
  claim every entry in @tree.entries() { is_listed(entry, @spans) }
  claim every position, spans in @spans { @tree.entries().has(Entry { position, spans }) }

Index is Equal

// The index is shaped for searches by these windows. They only affect its speed.
pub fn Index.new(take spans: List<List<Span>>, axes: Size, windows: [[Span]]) -> Index {
  proved require every own in spans { own.size == axes }

  claim identical(result.spans, old spans) and result.axes == axes

  entries = List.filled_by(spans.size, position => Entry { position, spans: spans[position] })
  Index { spans, axes, tree: Tree(entries, axes, windows) }
}

// The positions of the spans that are inside the window, in order.
pub fn Index.inside(self, window: [Span]) -> List<Size> {
  proved require window.size == @axes

  claim is_in_order(result)
  claim every at in result { at < @spans.size }
  claim every at, own in @spans { result.has(at) == lies_inside(own, window) }

  in_order(@entries_inside(window).map(entry => entry.position))
}

pub fn Index.has_inside(self, window: [Span]) -> Bool {
  proved require window.size == @axes

  claim result == any own in @spans { lies_inside(own, window) }

  @tree.has_inside(window)
}

// The positions of the spans that are inside any of the windows, in order.
pub fn Index.inside_any(self, windows: [List<Span>]) -> List<Size> {
  proved require every window in windows { window.size == @axes }

  claim is_in_order(result)
  claim every at in result { at < @spans.size }
  claim every at, own in @spans { result.has(at) == is_in_any(own, windows) }

  // The nearby entries get a tree that they can be taken from, so that each is found just once,
  // however many windows it's in.
  searches = windows.map(window => window[..])
  nearby = @entries_inside(bounds_of(searches, @axes).extent)
  var rest = Tree(nearby, @axes, searches), found = List<Size>()
  for done, window in windows {
    invariant every entry in rest.entries() { is_listed(entry, @spans) }
    invariant every at in found { at < @spans.size and is_in_any(@spans[at], windows) }
    invariant every position, spans in @spans {
      if is_in_any(spans, windows) and not found.has(position) {
        rest.entries().has(Entry { position, spans }) and not is_in_any(spans, windows[..done])
      }
    }

    rest.take_inside(window, edit found)
  }

  in_order(found)
}

fn Index.entries_inside(self, window: [Span]) -> List<Entry> {
  proved require window.size == @axes

  claim every entry in result {
    is_listed(entry, @spans) and lies_inside(entry.spans, window)
  }

  claim every position, spans in @spans {
    if lies_inside(spans, window) { result.has(Entry { position, spans }) }
  }

  var found = List<Entry>()
  @tree.copy_inside(window, edit found)
  found
}

fn in_order(take positions: List<Size>) -> List<Size> {
  claim is_in_order(result)
  claim every at: Size { result.has(at) == (old positions).has(at) }

  var sorted = take positions
  sorted.sort()
  sorted.dedup()
  sorted
}

pub spec fn is_in_order(positions: [Size]) -> Bool { positions.strictly_sorted((a, b) => a < b) }

pub spec fn is_in_any(spans: [Span], windows: [List<Span>]) -> Bool {
  any window in windows { lies_inside(spans, window) }
}

spec fn is_listed(entry: Entry, spans: [List<Span>]) -> Bool {
  entry.position < spans.size and entry.spans == spans[entry.position]
}
