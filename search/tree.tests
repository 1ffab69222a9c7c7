import random { Rng }

fn random_spans(edit rng: Rng, axes: Size, longest: Int) -> List<Span> {
  List.filled_by(axes, _ => {
    low = rng.below(40)
    Span { low, high: low + rng.below(longest) }
  })
}

test "a tree gives up the same entries as a plain list" (seed: u64, size: u8) {
  var rng = random.new(seed)
  axes = rng.below(4)
  var rest =
    List.filled_by(size, position => Entry { position, spans: random_spans(edit rng, axes, 3) })
  var tree = Tree(rest, List.filled(axes, 10.0))
  for _ in 0..30 {
    window = random_spans(edit rng, axes, 20)
    var found = List<Size>()
    tree.take_inside(window, edit found)
    expect found.sorted()
      == rest.filter(entry => is_inside(entry.spans, window)).map(entry => entry.position)
    rest.retain(entry => not is_inside(entry.spans, window))
    expect tree.is_empty() == rest.is_empty()
  }
}
