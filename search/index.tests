import random
import ./spans { is_inside, random_spans }

fn plain_search(listed: [List<Span>], windows: [List<Span>]) -> List<Size> {
  var found = List<Size>()
  for at, own in listed {
    if windows.any(window => is_inside(own, window)) { found.push(at) }
  }

  found
}

test "an index finds the same positions as a plain search, again and again" (seed: u64, size: u8) {
  var rng = random.new(seed)
  axes = rng.below(4)
  listed = List.filled_by(size, _ => random_spans(edit rng, axes, 3))
  expected = List.filled_by(rng.below(100), _ => random_spans(edit rng, axes, 20))
  index = Index(listed, axes, expected.map(window => window[..]))
  for _ in 0..10 {
    windows = List.filled_by(rng.below(5), _ => random_spans(edit rng, axes, 20))
    expect index.inside_any(windows) == plain_search(listed, windows)
    for window in windows {
      expect index.inside(window) == plain_search(listed, [window])
      expect index.has_inside(window) == not plain_search(listed, [window]).is_empty()
    }
  }
}
