// Spoils generated input, and compares what `pair` refuses with a plain list of the mistakes in it.

import pairing {
  Cell, Floor, Kind, Pass, Problem, Record, Side, Tolerance, Value, amount_within, days_within,
  pair,
}
import random { Rng }
import /tests/records { january }
import ./worlds { World, fields, pass_names, world }

// Not every change is a mistake, since it may be to a field that no pass names.
fn spoiled_world(seed: u64) -> World {
  var given = world(seed, 6, 4), rng = random.new(~seed)
  for _ in 0..=rng.below(3) {
    match rng.below(3) {
      0 => spoil_record(edit given.left, edit rng)
      1 => spoil_record(edit given.right, edit rng)
      else => spoil_pass(edit given.passes, edit rng)
    }
  }

  if rng.below(5) == 0 {
    spoil_combining(edit given.passes[rng.below(given.passes.size)], edit rng)
  }

  if rng.below(5) == 0 {
    floor = Floor { field: fields[rng.below(fields.size)], units: rng.below(5) - 1 }
    given.passes[rng.below(given.passes.size)].floor = floor
  }

  given
}

fn spoil_combining(edit pass: Pass, edit rng: Rng) {
  if rng.below(2) == 0 { pass.left = :combined_up_to(rng.below(5)) }
  if rng.below(2) == 0 { pass.right = :combined_up_to(rng.below(5)) }
  if rng.below(2) == 0 {
    pass.tolerances.retain(tolerance => tolerance.measure == :days)
  }
}

fn spoil_record(edit records: [Record], edit rng: Rng) {
  if records.is_empty() { return }
  edit record = records[rng.below(records.size)]
  field = fields[rng.below(fields.size)]
  match rng.below(5) {
    0 => record.id = "{rng.below(3)}"
    1 => _ = record.fields.swap_remove(field)
    2 => record.fields[field] = :text("c0")
    3 => record.fields[field] = :amount(1)
    else => record.fields[field] = :date(january(1))
  }
}

fn spoil_pass(edit passes: [Pass], edit rng: Rng) {
  edit pass = passes[rng.below(passes.size)]
  field = fields[rng.below(fields.size)]
  match rng.below(3) {
    0 => pass.name = pass_names[rng.below(3)]
    1 => pass.equal.push(field)
    else => pass.tolerances.push(days_within(field, 1))
  }
}

fn refusal(given: World) -> Problem? {
  _ = pair(given.left, given.right, given.passes) catch problem { return problem }
  none
}

// Every problem that it would be true to report.
fn mistakes(given: World) -> List<Problem> {
  var found = repeats(given.passes.map(pass => pass.name)).map(name => Problem.repeated_pass(name))
  for id in repeats(given.left.map(record => record.id)) { found.push(:repeated_id(:left, id)) }
  for id in repeats(given.right.map(record => record.id)) { found.push(:repeated_id(:right, id)) }

  tolerances = given.passes.flat_map(pass => pass.tolerances)
  for a in tolerances {
    if tolerances.any(b => a.field == b.field and a.measure != b.measure) {
      found.push(:mixed_tolerances(a.field))
    }
  }

  named =
    named_cells(given.left, :left, given.passes) + named_cells(given.right, :right, given.passes)
  kinds = tolerances.map(kind_needed)
    + named.filter_map(((cell, value)) => (cell.field, try kind_of(try value)))
  for (cell, value) in named {
    if value is none { found.push(:missing_field(cell)) }
    own = kind_of(value else continue) else continue
    for (field, kind) in kinds {
      if field == cell.field and kind != own { found.push(:wrong_kind(cell, kind)) }
    }
  }

  for pass in given.passes.filter(pass => pass.left != :singly or pass.right != :singly) {
    for field in pass.equal {
      if kinds.has((field, :amount)) { found.push(:equal_amount_in_group(pass.name, field)) }
    }
  }

  found + given.passes.flat_map(mistakes_in_combining) + given.passes.flat_map(mistakes_in_floor)
}

fn mistakes_in_combining(pass: Pass) -> List<Problem> {
  var found = List<Problem>()
  limits =
    [pass.left, pass.right].filter_map(how => if how is :combined_up_to(n) { n } else { none })
  if limits.size == 2 { found.push(:both_combined(pass.name)) }
  if limits.any(most => most < 2) { found.push(:too_few_combined(pass.name)) }
  if limits.size > 0 and pass.tolerances.all(tolerance => tolerance.measure == :days) {
    found.push(:combined_without_amount(pass.name))
  }

  found
}

fn mistakes_in_floor(pass: Pass) -> List<Problem> {
  var found = List<Problem>()
  floor = pass.floor else return found
  if floor.units <= 0 { found.push(:floor_too_low(pass.name)) }
  if not pass.tolerances.map(kind_needed).has((floor.field, :amount)) {
    found.push(:floor_without_tolerance(pass.name, floor.field))
  }

  found
}

fn repeats(names: [Text]) -> List<Text> {
  names.filter(name => names.count(other => other == name) > 1)
}

// The cells that a pass names, each with its value if it has one.
fn named_cells(records: [Record], side: Side, passes: [Pass]) -> List<(Cell, Value?)> {
  var named = List<Text>()
  for pass in passes {
    named += pass.equal + pass.tolerances.map(tolerance => tolerance.field)
    grouping = if side == :left { pass.left } else { pass.right }
    if grouping is :totaled_by(more) { named += more }
  }

  var cells = List<(Cell, Value?)>()
  for record in records {
    for field in named {
      cells.push((Cell { side, id: record.id, field }, record.fields.get(field)))
    }
  }

  cells
}

fn kind_of(value: Value) -> Kind? {
  match value {
    :blank | :text("") => none
    :text(_) => :text
    :amount(_) => :amount
    :date(_) => :date
  }
}

fn kind_needed(tolerance: Tolerance) -> (Text, Kind) {
  (tolerance.field, if tolerance.measure == :days { :date } else { :amount })
}

test "input is refused if it has a mistake, and only for one that it has" (seed: u64) {
  for step in 0..10 {
    given = spoiled_world(seed +% u64(step))
    match refusal(given) {
      some(problem) => expect mistakes(given).has(problem)
      none => expect mistakes(given) == []
    }
  }
}

// Does what the words say, as someone who has only read them would. Returns none if they give no
// advice.
fn advised(given: World, words: Str) -> World? {
  var changed = copy given
  quoted = words.split('"').list()
  if words.contains("set it to blank") {
    edit records = if words.contains("the left record") { changed.left } else { changed.right }
    edit record = try records.first_where(each => each.id == quoted[3])
    record.fields[quoted[1]] = :blank
    return changed
  }

  if not words.starts_with("the pass") { return none }
  edit pass = try changed.passes.first_where(each => each.name == quoted[1])
  field = quoted.get(3) else "cents"
  if words.contains("take \"{field}\" out of the equal fields") {
    pass.equal.retain(each => each != field)
  }

  if words.contains("tolerance") { pass.tolerances.push(amount_within(field, 0)) }
  if words.contains("a floor of 1 or more, or none") { pass.floor = none }
  if words.contains("combine only one") { pass.right = :singly }
  if words.contains("up to 2 records") {
    if pass.left is :combined_up_to(_) { pass.left = :combined_up_to(2) }
    if pass.right is :combined_up_to(_) { pass.right = :combined_up_to(2) }
  }

  changed
}

test "following a problem's advice cures it" (seed: u64) {
  for step in 0..10 {
    given = spoiled_world(seed +% u64(step))
    problem = refusal(given) else continue
    changed = advised(given, "{problem}") else continue
    expect not mistakes(changed).has(problem)
  }
}

test "shuffled input gets the same problem" (seed: u64, order: u64) {
  for step in 0..10 {
    given = spoiled_world(seed +% u64(step))
    expect refusal(given.shuffled(order)) == refusal(given)
  }
}

test "the spoiled input often has each problem, and often has none" {
  refusals = List.filled_by(500, seed => refusal(spoiled_world(u64(seed))))
  expect refusals.count(problem => problem is none) >= 50
  expect refusals.count(problem => problem is some(:repeated_pass(_))) >= 10
  expect refusals.count(problem => problem is some(:repeated_id(_, _))) >= 10
  expect refusals.count(problem => problem is some(:missing_field(_))) >= 10
  expect refusals.count(problem => problem is some(:wrong_kind(_, _))) >= 10
  expect refusals.count(problem => problem is some(:mixed_tolerances(_))) >= 10
  expect refusals.count(problem => problem is some(:equal_amount_in_group(_, _))) >= 10
  expect refusals.count(problem => problem is some(:both_combined(_))) >= 10
  expect refusals.count(problem => problem is some(:too_few_combined(_))) >= 10
  expect refusals.count(problem => problem is some(:combined_without_amount(_))) >= 10
  expect refusals.count(problem => problem is some(:floor_too_low(_))) >= 10
  expect refusals.count(problem => problem is some(:floor_without_tolerance(_, _))) >= 10
}
