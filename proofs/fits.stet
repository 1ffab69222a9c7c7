part of pairing

spec fn Cluster.outline(self, side: Side, pass: Pass) -> Outline {
  combining = Combining { side, most: most_combined(pass) }
  combining.outline(@groups(side), @groups(side.opposite()), pass.tolerances)
}

spec fn Cluster.has_one_fit(self, pass: Pass) -> Bool {
  combined_side(pass) is some(side) and @outline(side, pass).has_one_fit()
}

// In a pass that combines, the combined records stand alone, and all the groups have one key.
spec fn Cluster.suits(self, pass: Pass) -> Bool {
  opaque

  side = combined_side(pass) else return true
  are_singles(@groups(side)) and every ours in @left {
    every theirs in @right { ours.key == theirs.key }
  }
}
