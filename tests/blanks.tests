// A totaled group sits a pass out whole if any of it is blank in a field that has a tolerance.

import pairing { Pass, Record, amount_within, days_later, pair }
import ./helpers { brief, residuals }
import ./records { line }

const dated = Pass {
  name: "dated",
  equal: ["customer"],
  tolerances: [amount_within("cents", 0), days_later("day", 0, 7)],
  right: :totaled,
}

const undated = Pass {
  name: "undated",
  equal: ["customer"],
  tolerances: [amount_within("cents", 1000)],
  right: :totaled,
}

const single = Pass { name: "single", equal: ["customer"], tolerances: [amount_within("cents", 0)] }

fn one_order() -> List<Record> { [line("o1", "A", 100, 1)] }
fn partly_dated() -> List<Record> { [line("d1", "A", 100, 2), line("d2", "A", 50).blank("day")] }

test "a delivery or a return with a blank date or amount holds back its group" {
  partial = each(
    line("d2", "A", 50).blank("day"),
    line("d2", "A", -100).blank("day"),
    line("d2", "A", 0, 3).blank("cents"),
  )
  right = [line("d1", "A", 100, 2), partial]
  expect brief(pair(one_order(), right, [dated])) == "leftovers: o1 / d1,d2"
}

test "a looser pass gets the group, and shows the difference" {
  outcome = pair(one_order(), partly_dated(), [dated, undated])
  expect brief(outcome) == "undated: o1 = d1+d2"
  expect residuals(outcome) == [[50]]
}

test "a group that sat out comes apart for the next pass" {
  outcome = pair(
    one_order(),
    [line("d1", "A", 100, 2), line("d2", "A", 0, 3).blank("cents")],
    [dated, single],
  )
  expect brief(outcome) == "single: o1 = d1; leftovers:  / d2"
  expect residuals(outcome) == [[0]]
}

test "a left group sits out too, and an empty text is a blank" {
  left = one_order() + [line("o2", "A", 40).text("day", ""), line("o3", "B", 70, 1)]
  right = [line("d1", "A", 100, 2), line("d2", "B", 70, 2)]
  outcome = pair(left, right, [Pass { ..dated, left: :totaled }])
  expect brief(outcome) == "dated: o3 = d2; leftovers: o1,o2 / d1"
  expect residuals(outcome) == [[0, 1]]
}

test "a group that sits out is nobody's rival, and a record with no group holds nothing back" {
  right = partly_dated().map(record => record.text("van", "1"))
    + [line("d3", "A", 100, 3).text("van", "2"), line("d4", "A", 30).blank("day").blank("van")]
  outcome = pair(one_order(), right, [Pass { ..dated, right: :totaled_by(["van"]) }])
  expect brief(outcome) == "dated: o1 = d3; leftovers:  / d1,d2,d4"
  expect residuals(outcome) == [[0, 2]]
}

test "a blank in a grouping field holds nothing back, even if the field has a tolerance" {
  outcome = pair(one_order(), partly_dated(), [Pass { ..dated, right: :totaled_by(["day"]) }])
  expect brief(outcome) == "dated: o1 = d1; leftovers:  / d2"
  expect residuals(outcome) == [[0, 1]]
}

test "a record that an earlier pass matched holds nothing back" {
  left = one_order() + [line("o2", "A", 50, 1)]
  right = [line("d1", "A", 60, 2), line("d2", "A", 40, 3), line("d3", "A", 50).blank("day")]
  outcome = pair(left, right, [single, dated])
  expect brief(outcome) == "single: o2 = d3; dated: o1 = d1+d2"
  expect residuals(outcome) == [[0], [0, 2]]
}

test "a record that an earlier pass contested holds nothing back" {
  left = one_order() + [line("o2", "A", 50, 1), line("o3", "A", 50, 1)]
  right = [line("d1", "A", 60, 2), line("d2", "A", 40, 3), line("d3", "A", 50).blank("day")]
  expect brief(pair(left, right, [single, dated])) == "dated: o1 = d1+d2; single: o2,o3 ? d3"
}

test "a group that sits out is in no contest" {
  left = one_order() + [line("o2", "A", 100, 1)]
  expect brief(pair(left, partly_dated(), [dated])) == "leftovers: o1,o2 / d1,d2"
}

test "in a list that isn't totaled, a record with a blank sits out alone" {
  left = one_order() + [line("o2", "A", 40).blank("day")]
  expect brief(pair(left, [line("d1", "A", 100, 2)], [dated])) == "dated: o1 = d1; leftovers: o2 /"
}

test "with no grouping fields, one blank holds back the whole list" {
  right = [line("d1", "A", 100, 2), line("d2", "B", 50).blank("day")]
  expect brief(pair(one_order(), right, [Pass { ..dated, equal: [] }])) == "leftovers: o1 / d1,d2"
}
