import random { Rng }
import ./spans { random_spans }

test "a tree gives up the same entries as a plain list" (seed: u64, size: u8) {
  var rng = random.new(seed)
  axes = rng.below(4)
  var rest =
    List.filled_by(size, position => Entry { position, spans: random_spans(edit rng, axes, 3) })

  // A tree has to find the right entries whatever windows it was shaped for.
  expected = List.filled_by(rng.below(100), _ => random_spans(edit rng, axes, 20))
  var tree = Tree(rest, axes, expected.map(window => window[..]))
  for _ in 0..30 {
    window = random_spans(edit rng, axes, 20)
    expect tree.has_inside(window) == rest.any(entry => is_inside(entry.spans, window))
    var found = List<Size>()
    tree.take_inside(window, edit found)
    expect found.sorted()
      == rest.filter(entry => is_inside(entry.spans, window)).map(entry => entry.position)
    rest.retain(entry => not is_inside(entry.spans, window))
    expect tree.is_empty() == rest.is_empty()
  }
}

// How the entries lie on one axis, and how wide the windows are there.
data Layout { first: i128, variety: Int, longest: Int, width: Int }

fn random_layout(edit rng: Rng) -> Layout {
  Layout {
    first: [0, Int.max_value()][rng.below(2)],
    variety: [1, 2, 50, 1_000_000][rng.below(4)],
    longest: [1, 1, 5, 1_000][rng.below(4)],
    width: [1, 8, 1_000_000, Int.max_value()][rng.below(4)],
  }
}

fn Layout.span(self, edit rng: Rng) -> Span {
  low = @first + rng.below(@variety)
  Span { low, high: low + rng.below(@longest) }
}

// One end of the window is among the entries.
fn Layout.window(self, edit rng: Rng) -> Span {
  span = @span(edit rng)
  low = if rng.below(2) == 0 { span.low } else { span.high - @width + 1 }
  Span { low, high: low + @width - 1 }
}

// The number of entries that no fork rules out, and that a search would have to look at.
fn Tree.exposed_to(self, window: [Span]) -> Int {
  match self {
    :leaf(entries) => entries.size
    :fork(overlap, lower, upper) if is_inside(overlap, window) =>
      lower.exposed_to(window) + upper.exposed_to(window)
    :fork(_, _, _) => 0
  }
}

test "a search that finds nothing looks at few of the entries, however they lie" (seed: u64) {
  var rng = random.new(seed)
  size = 32_768
  layouts = List.filled_by(1 + rng.below(3), _ => random_layout(edit rng))
  entries = List.filled_by(size, position => Entry {
    position,
    spans: layouts.map(layout => layout.span(edit rng)),
  })

  expected = List.filled_by(size, _ => layouts.map(layout => layout.window(edit rng)))
  var tree = Tree(entries, layouts.size, expected.map(window => window[..]))
  for _ in 0..10 {
    window = layouts.map(layout => layout.window(edit rng))
    var found = List<Size>()
    tree.take_inside(window, edit found)
    expect tree.exposed_to(window) <= size / 8
  }
}
