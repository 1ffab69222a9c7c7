// The ways to choose a few of some positions.

// Each way to choose from 1 to `most` of the positions, with the chosen ones in their given order.
pub fn choices(positions: [Int], most: Int) -> List<List<Int>> {
  if most < 1 { return [] }

  // The open choices are those that have room for one more.
  var all = List<List<Int>>(), open: List<List<Int>> = [[]]
  for position in positions {
    longer = open.map(chosen => chosen + [position])
    open.append(longer.filter(chosen => chosen.size < most))
    all.append(longer)
  }

  all
}

// Whether there are more than `limit` ways to choose from 1 to `most` of `size` things. It stops
// counting at the limit, so it's quick however many there are.
pub fn has_more_choices(size: Size, most: Int, limit: Size) -> Bool {
  var ways: i128 = 1, total: i128 = 0
  for chosen in 0..min(size, most) {
    ways = ways * (size - chosen) / (chosen + 1)
    total += ways
    if total > limit { return true }
  }

  false
}
