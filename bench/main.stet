// Times pairing on lists of several shapes. The argument is the number of records in each list.

import pairing { Floor, Pass, Record, amount_within, days_within, pair }
import random { Rng }
import time { Date }

type Shape =
  // Each record has a reference that one record in the other list shares.
  | references
  // There's nothing to go by but amounts and dates.
  | scattered
  // Every record is a candidate for every record in the other list.
  | identical
  // Each record is a candidate for two, and they all form one contest.
  | chain
  // Half of the records share one amount, and the other half one date.
  | crowded
  // Each list has ten groups.
  | batches
  // The records form groups of two, and one group in four has a blank date.
  | blanks
  // Ten left records share each reference, and up to four are combined. One right record in five
  // has a fit.
  | lumps
  // The same, with a floor that the two smallest of each ten left records are under.
  | floored

type UsageError {}

UsageError is Shown {
  fn text(self) -> Text { "give the number of records in each list" }
}

fn main() {
  [argument] = Env.args() else fail UsageError {}
  size = Size.of(argument.to_int() else fail UsageError {}) else fail UsageError {}
  for shape in Shape.all {
    var rng = random.new(1)
    left = List.filled_by(size, at => record(shape, at, 0, edit rng))
    var right = List.filled_by(size, at => record(shape, at, 1, edit rng))
    rng.shuffle(edit right)

    start = Clock.monotonic()
    outcome = pair(left, right, [pass(shape)])
    Console.print(
      "{shape}: {outcome.matches.size} matches and {outcome.contests.size} contests in {Clock.monotonic() - start}"
    )
  }
}

fn record(shape: Shape, at: Int, offset: Int, edit rng: Rng) -> Record {
  (reference, cents, day) = match shape {
    :references => (at, at + offset, offset)
    :scattered => (0, rng.below(100_000), rng.below(3_650))
    :identical => (0, 999, 0)
    :chain => (0, at * 10 + offset * 5, 0)
    :crowded => if at % 2 == 0 { (0, -999, at) } else { (0, at * 10, -99) }
    :batches => (at % 10, 999, offset)
    :blanks => (at / 2, 999, offset)
    :lumps | :floored if offset == 0 => (at / 10, 100 << (at % 10), 0)
    :lumps => (at / 10, [700, 12_000].get(at % 10) else 50, 1)
    :floored => (at / 10, [1_200, 9_600].get(at % 10) else 500, 1)
  }

  date = Date.from_day_number(day % 2_000_000)
  undated = Record("{at}").text("reference", "R{reference}").amount("cents", cents)
  if shape == :blanks and at % 8 == 0 { undated.blank("day") } else { undated.date("day", date) }
}

fn pass(shape: Shape) -> Pass {
  tolerances = [amount_within("cents", 5), days_within("day", 1)]
  near = Pass { name: "near", equal: ["reference"], tolerances }
  lump = Pass { ..near, left: :combined_up_to(4) }
  if shape is :lumps { return lump }
  if shape is :floored {
    return Pass { ..lump, floor: Floor { field: "cents", units: 400 } }
  }

  if shape is :batches | :blanks { Pass { ..near, left: :totaled, right: :totaled } } else { near }
}
