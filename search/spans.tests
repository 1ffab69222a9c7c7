import random { Rng }

pub fn random_spans(edit rng: Rng, axes: Size, longest: Int) -> List<Span> {
  List.filled_by(axes, _ => {
    low = rng.below(40)
    Span { low, high: low + rng.below(longest) }
  })
}
