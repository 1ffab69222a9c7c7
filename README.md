# pairing
Pairs two lists of records, such as orders and deliveries, through an ordered table of passes from
strict to loose. It can group and total records first, and it refuses to guess between rivals.

Add it to a Stet project with `stet add PATH/TO/pairing local/pairing`, and then:

```stet
import local/pairing { Pass, Record, amount_within, pair }

fn line(id: Str, order: Str, cents: Int) -> Record {
  Record(id).text("order", order).amount("cents", cents)
}

fn main() {
  orders = [line("o1", "A", 300), line("o2", "B", 80), line("o3", "C", 80), line("o4", "D", 15)]
  deliveries = [line("d1", "A", 200), line("d2", "A", 99), line("d3", "", 80)]
  near = amount_within("cents", 2)
  passes = [
    Pass { name: "same order", equal: ["order"], tolerances: [near], right: :totaled },
    Pass { name: "same amount", tolerances: [near] },
  ]

  outcome = pair(orders, deliveries, passes)
  for found in outcome.matches {
    Console.print("{found.pass}: {found.left} = {found.right}, {found.residuals[0].difference}")
  }

  for contest in outcome.contests {
    Console.print("{contest.pass}: {contest.left} ? {contest.right}")
  }

  Console.print("left over: {outcome.leftovers.left} and {outcome.leftovers.right}")
}
```
```text
same order: ["o1"] = ["d1", "d2"], -1
same amount: [["o2"], ["o3"]] ? [["d3"]]
left over: ["o4"] and []
```
demo/main.stet is a longer program, which reads CSV with dates and money.

## Records
A record has an id, which is unique in its list, and named fields that you set with `text`,
`amount`, `date` and `blank`. Give a field the same name in both lists.
- An amount is a whole number of a unit that you choose, such as cents. For a Decimal, pass `units`.
- Texts are compared exactly, so trim them and fold their case first if you need to.
- A record sits out any pass that names a field in which it's blank, and an empty text is a blank.
  So two missing references never match each other.

## Passes
| In a `Pass` | What it means |
|-|-|
| `equal: ["supplier"]` | These fields must be equal. |
| `tolerances: [amount_within("cents", 5)]` | The amounts differ by at most 5. |
| `tolerances: [amount_over("cents", -5, 0)]` | Right minus left is from -5 to 0. |
| `tolerances: [days_within("day", 3)]` | The dates differ by at most 3 days. |
| `tolerances: [days_later("day", 0, 7)]` | The right date is 0 to 7 days after the left. |
| `right: :totaled` | The right records that agree on the equal fields are compared as one group. |
| `right: :totaled_by(["van"])` | A group's records must also agree on these fields. |

`left` groups the other list in the same way, and a pass can group both. A group's amounts are
totaled, and each of its dates must be within the tolerance of each date on the other side. Groups
are formed from the records that remain, and no search is made for a subset that adds up.

## The outcome
- **`matches`** have their pass's name, the ids on each side, and a residual for each tolerance.
  `found.residual("cents")` is the right total minus the left. For dates it's the widest gap in
  days. To get a residual for an amount that needn't be close, give it a very wide tolerance.
- **`contests`** hold the records that a pass couldn't pair without guessing. Being closer doesn't
  win a contest, and **later passes don't see contested records**, so put a tie-breaking pass first.
  `contest.candidates(:left, "o2")` lists what a record could be matched with, and
  `contest.rivals(:left, "o2")` lists who else could be matched with those.
- **`leftovers`** are the ids of the records that had no candidate in any pass.

`pair` fails with a `Problem` if an id or a pass's name is repeated, if a record lacks a field that a
pass names, or if such a field holds values of the wrong kind or of mixed kinds. It also fails if a
pass that totals has an amount in `equal`, where a tolerance of 0 is what compares totals. A negative
tolerance, or a range that ends before it starts, is a mistake in the calling code, and panics.

## Speed
With a million records in each list, one pass took 2 to 15 seconds on one core, in about 2 GB with
the records. That includes lists with no equal field to go by, and lists whose records are all
alike. `stet build bench/main.stet -o tmp/bench && tmp/bench 1000000` times those shapes.

## What's proved
These hold for every call that returns an outcome.
- Every record is in exactly one match, one contest or the leftovers, and no other id appears.
- Shuffling either list gives the identical outcome.

These hold for each pass, given the groups that it formed, where a lone record is a group of one.
- Two groups are matched if, and only if, each is the other's sole candidate. Candidates have equal
  fields and are within every tolerance.
- A match has the right pass and ids. Its residuals are the exact differences between totals, and the
  widest gaps between dates.
- A group that has a candidate doesn't go on to a later pass.

## What's only tested
A slow model that compares everything with everything checks the whole outcome on generated lists.
It covers what the proofs don't: which records sit out a pass or form a group, that the passes run in
order, who shares a contest, a contest's `candidates`, and the order of the results. Examples test
`rivals`, the four ways to make a tolerance, and which input is refused. That `pair` never panics
isn't proved: its indexes and sums are checked at run time where the compiler couldn't prove them.
