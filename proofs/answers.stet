// Terms for the proof that a contest gives the right candidates and rivals.

part of pairing

// Whether these are all the combinations of the contest's records, each with its window.
spec fn Contest.has_combinations(self, combining: Combining, all: [Combination]) -> Bool {
  @combining == combining
    and (every each in all {
      are_in_range(each.members, @listed(combining.side).size)
        and each.window.size == @tolerances.size
        and every partner, spans in @spans(combining.side.opposite()) {
          lies_inside(spans, each.window) == @fits(each.members, partner)
        }
    })
    and every choice: Choice {
      every partner in 0..@listed(combining.side.opposite()).size {
        if @fits(choice.members, partner) {
          any each in all { each.members == choice.members }
        }
      }
    }
}

// Whether these are the members of just the combinations that fit the partner.
spec fn Contest.are_fitting(self, side: Side, partner: Int, found: [List<Int>]) -> Bool {
  (every members in found {
    are_in_range(members, @listed(side).size) and @fits(members, partner)
  })
    and every choice: Choice {
      if @fits(choice.members, partner) {
        any members in found { members == choice.members }
      }
    }
}
