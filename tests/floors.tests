// A record whose amount is under a pass's floor sits that pass out, unless it's totaled with one
// that isn't.

import pairing { Floor, Pass, Record, amount_over, amount_within, pair }
import ./helpers { brief, residuals }
import ./records { invoices, large_pool, line, payments }

const dollar = Floor { field: "cents", units: 100 }
const exact = Pass { name: "exact", equal: ["customer"], tolerances: [amount_within("cents", 0)] }

const fee = Pass {
  ..exact,
  name: "fee",
  tolerances: [amount_over("cents", -300, 0)],
  floor: dollar,
}

const lump = Pass { ..exact, name: "lump", left: :combined_up_to(3), floor: dollar }

const parts = Pass {
  name: "parts",
  equal: ["customer"],
  tolerances: [amount_within("cents", 300)],
  right: :totaled,
  floor: dollar,
}

test "a payment under the floor is nobody's rival, and is left over" {
  outcome = pair(invoices([250]), payments([1, 240]), [fee])
  expect brief(outcome) == "fee: i1 = p2; leftovers:  / p1"
  expect residuals(outcome) == [[-10]]
}

test "an amount that's nearer to zero than the floor goes on to the next pass" {
  amounts = [100, 99, -100, -99]
  left = List.filled_by(4, at => line("i{at + 1}", ["A", "B", "C", "D"][at], amounts[at]))
  right = List.filled_by(4, at => Record { ..left[at], id: "p{at + 1}" })
  outcome = pair(left, right, [fee, exact])
  expect brief(outcome) == "fee: i1 = p1; fee: i3 = p3; exact: i2 = p2; exact: i4 = p4"
  expect residuals(outcome) == [[0], [0], [0], [0]]
}

test "each pass has its own floor" {
  lower = Pass { ..exact, floor: Floor { ..dollar, units: 1 } }
  expect brief(pair(invoices([0, 1]), payments([0, 1]), [fee, lower]))
    == "exact: i2 = p2; leftovers: i1 / p1"
}

test "a floor reads only its own field" {
  tolerances = [amount_within("grams", 0), amount_within("cents", 0)]
  records = [line("a", "A", 500).amount("grams", 1), line("b", "B", 1).amount("grams", 500)]
  expect brief(pair(records, records, [Pass { ..fee, tolerances }]))
    == "fee: a = a; leftovers: b / b"
}

test "the highest floor lets through just the amounts at the ends of Int" {
  (most, least) = (Int.max_value(), Int.min_value())
  amounts = [least, -most, most, 1 - most, most - 1]
  pass = Pass { ..exact, floor: Floor { ..dollar, units: most } }
  expect brief(pair(invoices(amounts), payments(amounts), [pass]))
    == "exact: i1 = p1; exact: i2 = p2; exact: i3 = p3; leftovers: i4,i5 / p4,p5"
}

test "an invoice of zero makes no second way to add up to a payment" {
  (left, right) = (invoices([600, 400, 0]), payments([1000]))
  outcome = pair(left, right, [lump])
  expect brief(outcome) == "lump: i1+i2 = p1; leftovers: i3 /"
  expect residuals(outcome) == [[0]]
  expect brief(pair(left, right, [Pass { ..lump, floor: none }])) == "lump: i1,i2,i3 ? p1"
}

test "an amount under the floor doesn't count toward a pool's limit" {
  left = large_pool(84) + [line("i85", "A", 5)]
  outcome = pair(left, payments([900]), [lump])
  rest = left[2..].map(record => record.id).join(",")
  expect brief(outcome) == "lump: i01+i02 = p1; leftovers: {rest} /"
  expect residuals(outcome) == [[0]]
}

test "an amount under the floor isn't listed with a pool that's unsearched" {
  pool = large_pool(85)
  outcome = pair(pool + [line("i86", "A", 5)], payments([900]), [lump])
  expect outcome.unsearched.map(notice => notice.ids) == [pool.map(record => record.id)]
}

test "a combination's total can be under the floor" {
  pass = Pass { ..lump, tolerances: [amount_within("cents", 100)], left: :combined_up_to(2) }
  outcome = pair(invoices([500, -450]), payments([120]), [pass])
  expect brief(outcome) == "lump: i1+i2 = p1"
  expect residuals(outcome) == [[70]]
}

test "an amount under the floor is no partner" {
  expect brief(pair(invoices([500, -450]), payments([50]), [lump])) == "leftovers: i1,i2 / p1"
}

test "an invoice under the floor is no rival for a totaled group" {
  outcome = pair(invoices([320, 40]), payments([150, 160]), [parts])
  expect brief(outcome) == "parts: i1 = p1+p2; leftovers: i2 /"
  expect residuals(outcome) == [[-10]]
}

test "a group's total can be under the floor" {
  expect brief(pair(invoices([120]), payments([500, -450]), [parts])) == "parts: i1 = p1+p2"
}

const van = Pass { ..exact, name: "van", right: :totaled_by(["van"]), floor: dollar }

// Each delivery is a customer, a van and cents. They're numbered from 1.
fn deliveries(lines: [(Str, Str, Int)]) -> List<Record> {
  List.filled_by(lines.size, at => {
    (customer, name, cents) = lines[at]
    line("d{at + 1}", customer, cents).text("van", name)
  })
}

test "a line of zero doesn't hide its van from a contest" {
  right =
    deliveries([("A", "X", 100), ("A", "X", 200), ("A", "Y", 150), ("A", "Y", 150), ("A", "Y", 0)])
  expect brief(pair([line("o1", "A", 300)], right, [van])) == "van: o1 ? d1+d2,d3+d4+d5"
}

test "a totaled group sits out only if all of it is under the floor" {
  left = [line("o1", "A", 300), line("o2", "B", 120), line("o3", "C", 99)]
  right = deliveries([
    ("A", "X", 299),
    ("A", "X", 1),
    ("B", "X", 60),
    ("B", "X", 60),
    ("C", "X", 150),
    ("C", "X", -51),
  ])
  outcome = pair(left, right, [van])
  expect brief(outcome) == "van: o1 = d1+d2; leftovers: o2,o3 / d3,d4,d5,d6"
  expect residuals(outcome) == [[0]]
}

test "an amount under the floor counts toward its group's total" {
  right = deliveries([("A", "X", 100), ("A", "X", 200), ("A", "X", 50)])
  expect brief(pair([line("o1", "A", 300)], right, [van])) == "leftovers: o1 / d1,d2,d3"
}

test "a group that's partly under the floor can be the partner of a combination" {
  left = [line("o1", "A", 600), line("o2", "A", 400), line("o3", "A", 0)]
  right = deliveries([("A", "X", 990), ("A", "X", 10)])
  outcome = pair(left, right, [Pass { ..van, left: :combined_up_to(3) }])
  expect brief(outcome) == "van: o1+o2 = d1+d2; leftovers: o3 /"
  expect residuals(outcome) == [[0]]
}

test "an amount under the floor stays in its totaled group, so that no total is partial" {
  totaled = Pass { ..parts, left: each(:singly, :totaled, :combined_up_to(3)) }
  cents = each(99, 0, -99)
  outcome = pair(invoices([310]), payments([150, 160, cents]), [totaled])
  expect brief(outcome) == "parts: i1 = p1+p2+p3"
  expect residuals(outcome) == [[cents]]
}

test "a later pass gets a group that's all under the floor, whole or apart" {
  (left, right) = (invoices([130, 90]), payments([90, 40]))
  outcome = pair(left[..1], right, [parts, Pass { ..parts, name: "all", floor: none }])
  expect brief(outcome) == "all: i1 = p1+p2"
  expect residuals(outcome) == [[0]]
  expect brief(pair(left, right, [parts, exact])) == "exact: i2 = p1; leftovers: i1 / p2"
}

test "an amount under the floor that an earlier pass matched isn't in the total" {
  outcome = pair(invoices([310, 1]), payments([150, 160, 1]), [exact, parts])
  expect brief(outcome) == "exact: i2 = p3; parts: i1 = p1+p2"
}

test "an amount above the floor that an earlier pass matched brings no group in" {
  outcome = pair(invoices([500, 120]), payments([500, 60, 60]), [exact, parts])
  expect brief(outcome) == "exact: i1 = p1; leftovers: i2 / p2,p3"
}

test "an amount under the floor in another group, or in none, isn't in the total" {
  right = payments([150, 160]).map(record => record.text("bank", "X"))
    + [line("p3", "A", 1).text("bank", each("Y", ""))]
  outcome = pair(invoices([310]), right, [Pass { ..parts, right: :totaled_by(["bank"]) }])
  expect brief(outcome) == "parts: i1 = p1+p2; leftovers:  / p3"
}

test "a blank amount still sits out, alone or with its totaled group" {
  right = payments([240]) + [line("p2", "A", 0).blank("cents")]
  expect brief(pair(invoices([250]), right, [fee])) == "fee: i1 = p1; leftovers:  / p2"
  expect brief(pair(invoices([250]), right, [parts])) == "leftovers: i1 / p1,p2"
}
