// Generates lists and passes that `pair` has to accept.

import pairing { Floor, Grouping, Outcome, Pass, Record, Tolerance, amount_over, days_later, pair }
import random { Rng }
import time { Date }
import /tests/records { january }

pub const fields: List<Text> = ["customer", "van", "cents", "grams", "day"]

// These are out of order, so that listing results by name differs from listing them by pass.
pub const pass_names: List<Text> = ["p2", "p0", "p3", "p1"]

pub data World { left: List<Record>, right: List<Record>, passes: List<Pass> }

// Values are drawn from about as many choices as `variety`, so that candidates and rivals are both
// common.
pub fn world(seed: u64, most_records: Int, variety: Int) -> World {
  var rng = random.new(seed)
  left = records(edit rng, most_records, variety)
  right = records(edit rng, most_records, variety)
  passes = List.filled_by(1 + rng.below(4), at => pass(edit rng, pass_names[at]))
  World { left, right, passes }
}

fn records(edit rng: Rng, most: Int, variety: Int) -> List<Record> {
  List.filled_by(rng.below(most + 1), at => {
    record = Record("{at}")
      .text("customer", "c{rng.below(2)}")
      .text("van", "v{rng.below(variety / 2)}")
      .amount("cents", rng.below(variety * 2) - variety / 2)
      .amount("grams", rng.below(variety))
      .date("day", january(1 + rng.below(variety)))
    if rng.below(6) > 0 { return record }
    field = fields[rng.below(fields.size)]
    if rng.below(2) == 0 { record.blank(field) } else { record.text(field, "") }
  })
}

fn pass(edit rng: Rng, name: Str) -> Pass {
  left = grouping(edit rng)
  right = grouping(edit rng)
  var equal = ["customer", "van", "day"].filter(_ => rng.below(4) == 0).map(field => Text(field))

  // A pass that totals is refused if it has an amount here.
  if left is :singly and right is :singly and rng.below(3) == 0 { equal.push("grams") }

  near = ["cents", "grams", "day"].filter(_ => rng.below(2) > 0)
  again = near.filter(_ => rng.below(4) == 0)
  tolerances = (near + again).map(field => tolerance(edit rng, field))
  Pass { name, equal, tolerances, left, right }
}

fn tolerance(edit rng: Rng, field: Str) -> Tolerance {
  least = rng.below(5) - 3
  most = least + rng.below(6)
  if field == "day" { days_later(field, least, most) } else { amount_over(field, least, most) }
}

fn grouping(edit rng: Rng) -> Grouping {
  match rng.below(8) {
    0 => :totaled
    1 => :totaled_by(["van"])
    2 => :totaled_by(["van", "day"])
    3 => :totaled_by(["grams"])
    else => :singly
  }
}

pub fn World.outcome(self) -> Outcome { pair(@left, @right, @passes) }

// Has about two passes in three combine one list or the other, up to 2 to 4 records.
pub fn World.combining(self, seed: u64) -> World {
  var changed = copy self, rng = random.new(seed ^ 0x5eed)
  for edit each in changed.passes {
    if rng.below(3) == 0 { continue }
    each.equal.retain(field => field != "grams")

    // With fewer conditions to meet, more of the fits have several records.
    if rng.below(2) == 0 {
      each.equal.retain(field => field == "customer")
      each.tolerances.truncate(1)
    }

    if each.tolerances.all(near => near.measure == :days) {
      each.tolerances.push(tolerance(edit rng, "cents"))
    }

    combined = Grouping.combined_up_to(2 + rng.below(3))
    if rng.below(2) == 0 { each.left = combined } else { each.right = combined }
  }

  changed
}

// Gives most of the passes that have an amount tolerance a floor, of one of these sizes.
pub fn World.with_floors(self, seed: u64, sizes: [Int] = [1, 2, 3, 4]) -> World {
  var changed = copy self, rng = random.new(seed ^ 0xf100)
  for edit each in changed.passes {
    amounts = each.tolerances.filter(near => near.measure == :amount)
    if amounts.is_empty() or rng.below(4) == 0 { continue }
    field = amounts[rng.below(amounts.size)].field
    each.floor = Floor { field, units: sizes[rng.below(sizes.size)] }
  }

  changed
}

// Adds 20 alike records to each list, and lifts the limit on a combination's size, so that a pool
// which has them is too large to search.
pub fn World.crowded(self) -> World {
  var changed = copy self
  crowd = List.filled_by(
    20,
    at => Record("x{at}")
      .text("customer", "c0")
      .text("van", "v0")
      .amount("cents", 50)
      .amount("grams", 50)
      .date("day", january(1)),
  )
  changed.left += crowd
  changed.right += crowd
  for edit each in changed.passes {
    if each.left is :combined_up_to(_) { each.left = :combined_up_to(99) }
    if each.right is :combined_up_to(_) { each.right = :combined_up_to(99) }
  }

  changed
}

// Short lists, with amounts that vary enough for some combinations to be the only way.
pub fn combining_world(seed: u64) -> World { world(seed, 9, 4 + Int(seed % 24)).combining(seed) }

pub fn World.shuffled(self, seed: u64) -> World {
  var shuffled = copy self, rng = random.new(seed)
  rng.shuffle(edit shuffled.left)
  rng.shuffle(edit shuffled.right)
  shuffled
}

// Amounts and tolerances are near 0 or an end of Int, and dates are up to 10,000 years apart.
pub fn extreme_world(seed: u64, most_records: Int) -> World {
  var extreme = world(seed, most_records, 4), rng = random.new(~seed)
  for edit record in extreme.left { make_extreme(edit record, edit rng) }
  for edit record in extreme.right { make_extreme(edit record, edit rng) }
  for edit each in extreme.passes {
    for edit near in each.tolerances {
      (a, b) = (extreme_number(edit rng), extreme_number(edit rng))
      near = Tolerance { ..near, least: min(a, b), most: max(a, b) }
    }
  }

  extreme
}

fn make_extreme(edit record: Record, edit rng: Rng) {
  for field in fields {
    match record.fields[field] {
      :amount(_) => record.fields[field] = :amount(extreme_number(edit rng))
      :date(_) => record.fields[field] = :date(extreme_date(edit rng))
      :text(_) | :blank => {}
    }
  }
}

fn extreme_number(edit rng: Rng) -> Int {
  [Int.min_value(), -1, Int.max_value() - 2][rng.below(3)] + rng.below(3)
}

fn extreme_date(edit rng: Rng) -> Date {
  date = if rng.below(2) == 0 { Date.of(0, 1, 1) } else { Date.of(9999, 12, 31 - rng.below(2)) }
  date else panic("those dates exist")
}
