// The ways to choose a few of some positions.

// Each way to choose from 1 to `most` of the positions, with the chosen ones in order.
pub fn choices(positions: [Int], most: Int) -> List<List<Int>> {
  proved require rises(positions)

  claim every chosen in result { is_choice(chosen, positions, most) }
  claim every choice: Choice {
    if is_choice(choice.members, positions, most) {
      any chosen in result { chosen == choice.members }
    }
  }

  if most < 1 { return [] }

  // The open choices are those that have room for one more.
  var all = List<List<Int>>(), open: List<List<Int>> = [[]]
  for at, position in positions {
    invariant every chosen in open {
      chosen.size < most and is_drawn_from(chosen, positions[..at])
    }

    longer = open.map(chosen => chosen + [position])
    spec (all_before, open_before) = (all, open)
    prove every chosen in longer { is_choice(chosen, positions[..at + 1], most) }
    open.append(longer.filter(chosen => chosen.size < most))
    all.append(longer)
    proof one_more_position(positions[..at + 1], open_before, all_before, all, 1, most)
    proof one_more_position(positions[..at + 1], open_before, open_before, open, 0, most - 1)
  }

  all
}

// Whether there are more than `limit` ways to choose from 1 to `most` of `size` things. It stops
// counting at the limit, so it's quick however many there are.
pub fn has_more_choices(size: Size, most: Int, limit: Size) -> Bool {
  claim result == (choice_count(size, most) > limit)

  var ways: i128 = 1, total: i128 = 0
  for chosen in 0..min(size, most) {
    // These bounds stand apart, so that an importer's build can see that nothing overflows.
    invariant 0 <= ways <= limit + 1 and 0 <= total <= limit
    invariant ways == binomial(size, chosen) and total == choice_count(size, chosen)

    proof next_binomial(size, chosen)
    ways = ways * (size - chosen) / (chosen + 1)
    total += ways
    proof count_grows(size, chosen + 1, most)
    if total > limit { return true }
  }

  false
}

// Some positions, for claims to range over.
pub spec data Choice { members: [Int] }

pub spec fn is_choice(chosen: [Int], positions: [Int], most: Int) -> Bool {
  1 <= chosen.size <= most and is_drawn_from(chosen, positions)
}

pub spec fn is_drawn_from(chosen: [Int], positions: [Int]) -> Bool {
  rises(chosen) and every at in chosen { positions.has(at) }
}

pub spec fn rises(positions: [Int]) -> Bool {
  every b in 0..positions.size {
    every a in 0..b { positions[a] < positions[b] }
  }
}

// The number of ways to choose from 1 to `most` of `size` things.
pub spec fn choice_count(size: Int, most: Int) -> Int {
  decreases most

  if most <= 0 { 0 } else { choice_count(size, most - 1) + binomial(size, most) }
}

// The number of ways to choose just this many, which either have the last thing or don't.
pub spec fn binomial(size: Int, chosen: Int) -> Int {
  claim result >= 0
  claim if chosen > max(size, 0) { result == 0 }

  decreases size

  if chosen == 0 { return 1 }
  if size <= 0 or chosen < 0 { return 0 }
  binomial(size - 1, chosen - 1) + binomial(size - 1, chosen)
}

proof fn next_binomial(size: Int, chosen: Int) {
  require size >= 0, chosen >= 0

  claim binomial(size, chosen + 1) * (chosen + 1) == binomial(size, chosen) * (size - chosen)

  decreases size

  if size > 0 {
    next_binomial(size - 1, chosen)
    if chosen > 0 { next_binomial(size - 1, chosen - 1) }
  }
}

proof fn count_grows(size: Int, fewer: Int, most: Int) {
  require size >= 0, fewer <= most

  claim choice_count(size, fewer) <= choice_count(size, most)
  claim if fewer >= size { choice_count(size, fewer) == choice_count(size, most) }

  decreases most - fewer

  if fewer < most { count_grows(size, fewer, most - 1) }
}

// Whether every choice of `least` to `most` of the positions is listed.
spec fn lists_all(listed: [List<Int>], positions: [Int], least: Int, most: Int) -> Bool {
  every choice: Choice {
    if least <= choice.members.size <= most and is_drawn_from(choice.members, positions) {
      any chosen in listed { chosen == choice.members }
    }
  }
}

// A choice either leaves out the last position, or adds it to a shorter one.
proof fn one_more_position(
  positions: [Int],
  open: [List<Int>],
  before: [List<Int>],
  after: [List<Int>],
  least: Int,
  most: Int,
) {
  require positions.size > 0, rises(positions)

  earlier = positions[..positions.size - 1]
  last = positions[positions.size - 1]

  require lists_all(open, earlier, 0, most - 1), lists_all(before, earlier, least, most)
  require every chosen in before { after.has(chosen) }
  require every chosen in open {
    if chosen.size < most {
      any longer in after { longer == chosen + [last] }
    }
  }

  claim lists_all(after, positions, least, most)

  prove every choice: Choice {
    if least <= choice.members.size <= most and is_drawn_from(choice.members, positions) {
      any chosen in after { chosen == choice.members }
    }
  } by {
    members = choice.members
    if members.size > 0 and members[members.size - 1] == last {
      shorter = Choice { members: members[..members.size - 1] }
      prove is_drawn_from(shorter.members, earlier)
      prove any chosen in open { chosen == shorter.members }
      prove members == shorter.members + [last]
    } else {
      prove is_drawn_from(members, earlier)
    }
  }
}
