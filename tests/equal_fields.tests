// Passes that compare only equal fields, and what each pass leaves to the next.

import pairing { Pass, Record, pair }
import ./helpers { brief }
import ./records { january }

const passes: List<Pass> = [
  Pass { name: "strict", equal: ["customer", "item"] },
  Pass { name: "loose", equal: ["customer"] },
]

fn sale(id: Str, customer: Str, item: Str) -> Record {
  Record(id).text("customer", customer).text("item", item)
}

test "each pass gets what the earlier ones left" {
  left = [sale("c", "Cy", "tea"), sale("b", "Ann", "jam"), sale("a", "Ann", "tea")]
  right = [sale("x", "Ann", "oil"), sale("y", "Ann", "tea"), sale("z", "Di", "tea")]
  expect brief(pair(left, right, passes)) == "strict: a = y; loose: b = x; leftovers: c / z"
}

test "rivals on either side make a contest" {
  one = [sale("a", "Ann", "tea")]
  two = [sale("y", "Ann", "tea"), sale("x", "Ann", "tea")]
  expect brief(pair(one, two, passes)) == "strict: a ? x,y"
  expect brief(pair(two, one, passes)) == "strict: x,y ? a"
  expect brief(pair(two, two, passes)) == "strict: x,y ? x,y"
}

test "a looser pass can't give a contested record to a worse candidate" {
  left = [sale("a", "Ann", "tea"), sale("b", "Ann", "tea")]
  right = [sale("x", "Ann", "tea"), sale("y", "Ann", "jam")]
  expect brief(pair(left, right, passes)) == "strict: a,b ? x; leftovers:  / y"
}

test "twins with nothing to compete for aren't a contest" {
  twins = [sale("a", "Ann", "tea"), sale("b", "Ann", "tea")]
  expect brief(pair(twins, [], passes)) == "leftovers: a,b /"
}

test "two blanks aren't equal, so those records wait for a pass that doesn't need the field" {
  left = [each(sale("a", "Ann", ""), sale("a", "Ann", "").blank("item"))]
  right = [each(sale("x", "Ann", ""), sale("x", "Ann", "").blank("item"))]
  expect brief(pair(left, right, passes)) == "loose: a = x"
}

test "texts are compared exactly, and field by field" {
  left = [sale("a", "ab", "c"), sale("b", "Ann", "tea")]
  right = [sale("x", "a", "bc"), sale("y", "ann", "tea")]
  expect brief(pair(left, right, passes)) == "leftovers: a,b / x,y"
}

test "amounts and dates can be required to be equal" {
  same = Record("a").amount("cents", 5).date("day", january(3))
  right = [
    Record { ..same, id: "x" }.amount("cents", 6),
    Record { ..same, id: "y" },
    Record { ..same, id: "z" }.date("day", january(4)),
  ]

  expect brief(pair([same], right, [Pass { name: "same", equal: ["cents", "day"] }]))
    == "same: a = y; leftovers:  / x,z"
}

test "with no passes, everything is left over" {
  expect brief(pair([Record("b"), Record("a")], [Record("x")], [])) == "leftovers: a,b / x"
  expect brief(pair([], [], passes)) == ""
}
