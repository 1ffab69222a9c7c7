// Worked cases of each mistake that `pair` refuses, and the words that it gives.

import pairing { Cell, Floor, Pass, Problem, Record, amount_within, days_later, days_within, pair }
import ./records { invoices, payments }

const by_order: List<Pass> = [Pass { name: "order", equal: ["order"] }]

fn order(id: Str) -> Record { Record(id).text("order", "A") }

test "two passes can't share a name" {
  expect pair([], [], by_order + by_order) fails :repeated_pass("order")
}

test "an id can be in both lists, but not twice in one" {
  expect pair([order("1")], [order("1")], by_order) succeeds
  twice = [order("1"), order("2"), order("1")]
  expect pair(twice, [], by_order) fails :repeated_id(:left, "1")
  expect pair([], twice, by_order) fails :repeated_id(:right, "1")
}

test "a misspelled field is refused, even in a pass that no record reaches" {
  passes = by_order + [Pass { name: "loose", equal: ["odrer"] }]
  expect pair([order("o")], [order("d")], passes) fails :missing_field(Cell {
    side: :left,
    id: "o",
    field: "odrer",
  })
}

test "a list needs the fields that it's totaled by" {
  pass = Pass { ..by_order[0], right: :totaled_by(["van"]) }
  cell = Cell { side: :right, id: "x", field: "van" }
  expect pair([], [order("x")], [pass]) fails :missing_field(cell)
}

test "a field has one kind in both lists" {
  expect pair([order("o")], [Record("d").amount("order", 7)], by_order) fails :wrong_kind(
    Cell { side: :right, id: "d", field: "order" },
    :text,
  )
}

test "a tolerance needs values of its own kind" {
  amounts = Pass { name: "amounts", tolerances: [amount_within("order", 0)] }
  dates = Pass { name: "dates", tolerances: [days_within("order", 0)] }
  cell = Cell { side: :left, id: "o", field: "order" }
  expect pair([order("o")], [], [amounts]) fails :wrong_kind(cell, :amount)
  expect pair([Record("o").amount("order", 7)], [], [dates]) fails :wrong_kind(cell, :date)
  expect pair([], [], [amounts, dates]) fails :mixed_tolerances("order")
}

test "a blank suits any kind, and a field that no pass names can hold anything" {
  left = [Record("1").blank("order"), Record("2").text("order", "").amount("note", 1)]
  expect pair(left, [Record("3").amount("order", 7).text("note", "x")], by_order) succeeds
}

test "a pass that totals records can't ask for an amount to be equal" {
  pass = Pass { name: "split", equal: ["cents"] }
  order = Record("o").amount("cents", 100)
  deliveries = [Record { ..order, id: "x" }, Record { ..order, id: "y" }]
  expect pair([order], deliveries, [
    each(Pass { ..pass, left: :totaled }, Pass { ..pass, right: :totaled }),
  ]) fails :equal_amount_in_group("split", "cents")
}

test "a tolerance shows that an equal field is an amount, even with no records" {
  pass = Pass {
    name: "split",
    equal: ["cents"],
    tolerances: [amount_within("cents", 0)],
    right: :totaled,
  }

  expect pair([], [], [pass]) fails :equal_amount_in_group("split", "cents")
}

test "an amount that has a tolerance already is refused in words that say to take it out" {
  pass = Pass {
    name: "lump",
    equal: ["cents"],
    tolerances: [amount_within("cents", 0)],
    left: each(:combined_up_to(3), :totaled),
  }

  var words = ""
  _ = pair([], [], [pass]) catch problem { words = "{problem}" }
  expect words.contains(`"lump"`) and words.contains(`take "cents" out of the equal fields`)
}

test "the problem that's reported doesn't depend on the order of the records" {
  left = each([Record("a"), Record("b")], [Record("b"), Record("a")])
  expect pair(left, [], by_order) fails :missing_field(Cell { id: "a", .. })
}

const exact = Pass { name: "exact", equal: ["customer"], tolerances: [amount_within("cents", 0)] }

test "a pass that combines badly is refused, with or without records" {
  (left, right) =
    each((invoices([100, 250, 70, -20]), payments([330])), (invoices([]), payments([])))
  lump = Pass { ..exact, name: "lump", left: :combined_up_to(3) }
  both = Pass { ..lump, right: :combined_up_to(2) }
  expect pair(left, right, [both]) fails :both_combined("lump")
  too_few = Pass { ..lump, left: :combined_up_to(each(1, 0, -1)) }
  expect pair(left, right, [too_few]) fails :too_few_combined("lump")
  by_date = Pass { ..lump, tolerances: [days_later("day", 0, 10)] }
  expect pair(left, right, [by_date]) fails :combined_without_amount("lump")
  equal_cents = Pass { ..lump, equal: ["customer", "cents"] }
  expect pair(left, right, [equal_cents]) fails :equal_amount_in_group("lump", "cents")
}

const dollar = Floor { field: "cents", units: 100 }
const fee = Pass { ..exact, name: "fee", floor: dollar }

test "a bad floor is refused, with or without records" {
  (left, right) = each((invoices([250]), payments([1, 240])), (invoices([]), payments([])))
  too_low = Pass { ..fee, floor: Floor { ..dollar, units: each(0, -5, Int.min_value()) } }
  expect pair(left, right, [too_low]) fails :floor_too_low("fee")
  untolerant = Pass { ..fee, tolerances: [] }
  expect pair(left, right, [untolerant]) fails :floor_without_tolerance("fee", "cents")
  misplaced = Pass { ..fee, floor: Floor { ..dollar, field: "customer" } }
  expect pair(left, right, [misplaced]) fails :floor_without_tolerance("fee", "customer")
}

test "a floor can't rely on a tolerance in days, or on one in another pass" {
  dated = Pass {
    ..fee,
    tolerances: [days_within("day", 3)],
    floor: Floor { ..dollar, field: "day" },
  }

  expect pair([], [], [dated]) fails :floor_without_tolerance("fee", "day")
  untolerant = Pass { ..fee, tolerances: [] }
  expect pair([], [], [exact, untolerant]) fails :floor_without_tolerance("fee", "cents")
}

test "a problem says what's wrong, and where" {
  cell = Cell { side: :right, id: "d1", field: "day" }
  expect "{Problem.repeated_pass("exact")}" == `two passes are named "exact"`
  expect "{Problem.repeated_id(:left, "o1")}" == `two left records have the id "o1"`
  expect "{Problem.missing_field(cell)}"
    == `the field "day" of the right record "d1" is missing (set it to blank if it isn't known)`
  expect "{Problem.wrong_kind(cell, :date)}"
    == `the field "day" of the right record "d1" should be of the kind date`
  expect "{Problem.mixed_tolerances("day")}"
    == `the field "day" has tolerances as an amount and as a date`
  expect "{Problem.equal_amount_in_group("split", "cents")}"
    == `the pass "split" totals or combines records, so it can't have an amount among its equal `
      + `fields: take "cents" out of the equal fields, and compare it by a tolerance instead, `
      + `which may be 0`
  expect "{Problem.both_combined("lump")}"
    == `the pass "lump" combines both lists, but can combine only one`
  expect "{Problem.too_few_combined("lump")}"
    == `the pass "lump" has to combine up to 2 records or more`
  expect "{Problem.combined_without_amount("lump")}"
    == `the pass "lump" combines records, so give an amount a tolerance, which may be 0`
  expect "{Problem.floor_too_low("fee")}"
    == `the pass "fee" has to have a floor of 1 or more, or none`
  expect "{Problem.floor_without_tolerance("fee", "cents")}"
    == `the pass "fee" has a floor on "cents", so give that field an amount tolerance`
}
