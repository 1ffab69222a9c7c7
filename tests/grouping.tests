// A pass can total the records of either list in groups.

import pairing { Pass, Record, pair }
import ./helpers { brief }
import ./records { line }

fn parcel(id: Str, customer: Str, van: Str) -> Record { line(id, customer, 1).text("van", van) }

test "either list can be grouped, or both" {
  one = [line("a", "A", 1)]
  two = [line("y", "A", 1), line("x", "A", 1)]
  pass = Pass { name: "p", equal: ["customer"] }
  expect brief(pair(one, two, [Pass { ..pass, right: :totaled }])) == "p: a = x+y"
  expect brief(pair(two, one, [Pass { ..pass, left: :totaled }])) == "p: x+y = a"
  expect brief(pair(two, two, [Pass { ..pass, left: :totaled, right: :totaled }])) == "p: x+y = x+y"
  expect brief(pair(two, two, [Pass { ..pass, right: :totaled }])) == "p: x,y ? x+y"
}

test "a list can be grouped by a field that the other doesn't have" {
  passes = [Pass { name: "p", equal: ["customer"], right: :totaled_by(["van"]) }]
  right = [
    parcel("w", "A", "1"),
    parcel("x", "A", "2"),
    parcel("y", "A", "1"),
    parcel("z", "B", "1"),
  ]
  expect brief(pair([line("a", "A", 1), line("b", "B", 1)], right, passes))
    == "p: b = z; p: a ? w+y,x"
}

test "records aren't grouped for having the same blank" {
  passes = [Pass { name: "p", equal: ["customer"], right: :totaled_by(["van"]) }]
  right = [parcel("x", "A", ""), parcel("y", "A", "")]
  expect brief(pair([line("a", "A", 1)], right, passes)) == "leftovers: a / x,y"
}

test "a group that finds nothing comes apart for the next pass" {
  passes = [
    Pass { name: "customer", equal: ["customer"], right: :totaled },
    Pass { name: "van", equal: ["van"] },
  ]

  right = [parcel("x", "B", "1"), parcel("y", "B", "2")]
  expect brief(pair([parcel("a", "A", "2")], right, passes)) == "van: a = y; leftovers:  / x"
}
