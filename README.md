# pairing
Pairs two lists of records, such as orders and deliveries, through an ordered table of passes from
strict to loose. It can group and total records first, and it refuses to guess between rivals.

Add it to a Stet project with `stet add PATH/TO/pairing local/pairing`, and then:

```stet
import local/pairing { Pass, Record, amount_within, pair }

fn line(id: Str, order: Str, cents: Int) -> Record {
  Record(id).text("order", order).amount("cents", cents)
}

fn main() {
  orders = [line("o1", "A", 300), line("o2", "B", 80), line("o3", "C", 80), line("o4", "D", 15)]
  deliveries = [line("d1", "A", 200), line("d2", "A", 99), line("d3", "", 80)]
  near = amount_within("cents", 2)
  passes = [
    Pass { name: "same order", equal: ["order"], tolerances: [near], right: :totaled },
    Pass { name: "same amount", tolerances: [near] },
  ]

  outcome = pair(orders, deliveries, passes)
  for found in outcome.matches {
    Console.print("{found.pass}: {found.left} = {found.right}, {found.residuals[0].difference}")
  }

  for contest in outcome.contests {
    Console.print("{contest.pass}: {contest.left} ? {contest.right}")
  }

  Console.print("left over: {outcome.leftovers.left} and {outcome.leftovers.right}")
}
```
```text
same order: ["o1"] = ["d1", "d2"], -1
same amount: [["o2"], ["o3"]] ? [["d3"]]
left over: ["o4"] and []
```
demo/main.stet is a longer program, which reads CSV with dates and money.

## Records
A record has an id, which is unique in its list, and named fields that you set with `text`,
`amount`, `date` and `blank`. Give a field the same name in both lists.
- An amount is a whole number of a unit that you choose, such as cents. For a Decimal, pass `units`.
- Texts are compared exactly, so trim them and fold their case first if you need to.
- A record sits out any pass that names a field in which it's blank, and an empty text is a blank.
  So two missing references never match each other.

## Passes
| In a `Pass` | What it means |
|-|-|
| `equal: ["supplier"]` | These fields must be equal. |
| `tolerances: [amount_within("cents", 5)]` | The amounts differ by at most 5. |
| `tolerances: [amount_over("cents", -5, 0)]` | Right minus left is from -5 to 0. |
| `tolerances: [days_within("day", 3)]` | The dates differ by at most 3 days. |
| `tolerances: [days_later("day", 0, 7)]` | The right date is 0 to 7 days after the left. |
| `right: :totaled` | The right records that agree on the equal fields are compared as one group. |
| `right: :totaled_by(["van"])` | A group's records must also agree on these fields. |

`left` groups the other list in the same way, and a pass can group both. A group's amounts are
totaled, and each of its dates must be within the tolerance of each date on the other side. Groups
are formed from the records that remain, and no search is made for a subset that adds up.

**A group with a blank in it sits out whole.** If any of its records is blank in a field that has a
tolerance in the pass, the group is nobody's candidate or rival, and comes apart for the next pass.
So an undated delivery can't make the rest of its order look exact. But a record that's blank in a
grouping field, which is one in `equal` or in its list's `totaled_by`, belongs to no group. It sits
out alone and holds nothing back, even if that field also has a tolerance.

## The outcome
- **`matches`** have their pass's name, the ids on each side, and a residual for each tolerance.
  `found.residual("cents")` is the right total minus the left. For dates it's the widest gap in
  days. To get a residual for an amount that needn't be close, give it a very wide tolerance.
- **`contests`** hold the records that a pass couldn't pair without guessing. Being closer doesn't
  win a contest, and **later passes don't see contested records**, so put a tie-breaking pass first.
  `contest.candidates(:left, "o2")` lists what a record could be matched with, and
  `contest.rivals(:left, "o2")` lists who else could be matched with those.
- **`leftovers`** are the ids of the records that had no candidate in any pass.

`pair` fails with a `Problem` if an id or a pass's name is repeated, if a record lacks a field that a
pass names, or if such a field holds values of the wrong kind or of mixed kinds. It also fails if a
field has tolerances both as an amount and as a date, or if a pass that totals has an amount in
`equal`, where a tolerance of 0 is what compares totals. A negative tolerance, or a range that ends
before it starts, is a mistake in the calling code, and panics.

## Speed
With a million records in each list, one pass took 2 to 15 seconds on one core, in 2 to 3 GB with
the records. That includes lists with no equal field to go by, and lists whose records are all
alike. `stet build bench/main.stet -o tmp/bench && tmp/bench 1000000` times those shapes.

A contest keeps an index, so `candidates` and `rivals` look only at the contenders that are near the
record. Asking both for each of a million records, with about a dozen answers each, took 11 seconds.
If all n contenders are each other's rivals, each answer is n long, so print the contest itself.

## What's proved
These hold for every call of `pair`. A lone record counts as a group of one.
- **One place each.** Every record is in exactly one match, one contest or the leftovers, and no
  other id appears.
- **Shuffling** either list gives the identical outcome, or the same `Problem`.
- **The passes run in order.** Each gets just the records that had no candidate in any earlier one,
  and the leftovers are those that had none in any.
- **Groups.** A record sits out a pass if, and only if, it's blank in a field that the pass names
  for its list, or the pass totals that list and a remaining record that agrees with it on the
  grouping fields is blank in a field that has a tolerance. The others stand alone, or if the pass
  totals, with just those that agree with them.
- **No partial totals.** A totaled group in a match or a contest has every remaining record that
  agrees with it on the grouping fields, and none of them is blank in a field that has a tolerance
  in that pass.
- **Matches.** Two groups are matched if, and only if, each is the other's sole candidate in that
  pass. Candidates have equal fields and are within every tolerance. A match has the right pass and
  ids, and its residuals are the exact differences between totals and the widest gaps between dates.
- **Contests.** All other candidates share a contest of their pass. A contest has just the groups
  that chains of candidates join, so it has no bystander and isn't two contests in one. Its
  `candidates` and `rivals` list exactly the right groups.
- **Refusals.** Input is refused if, and only if, it has one of the mistakes above, and the `Problem`
  names a mistake that it really has.
- **Records and tolerances** hold just the ids, values and limits that you built them with. Setting
  a field leaves the others alone.
- **`pair` never panics or loops forever,** whatever the amounts and dates. Nor do the outcome's
  methods.

The claims are at the top of the public functions, and in proofs/order.stet and proofs/harms.stet.
Most of their terms are defined in rules.stet and mistakes.stet.

### Where the proofs stop
- The one on shuffling supposes that each record keeps its id.
- A negative tolerance, or a range that ends before it starts, is checked at run time where it's
  made, and panics there.
- They say nothing about time or memory. The package recurses at most 65 calls deep, and the caller
  has to leave stack for that.
- They trust Stet's standard library, a few of whose claims are assumed.
- A program that has its own `must not panic` line can't call `pair`, since its build doesn't accept
  the guards that are proved from this package's claims. `must only panic explicitly` and
  `must terminate` both work.

## What's only tested
- The order in which matches and contests are listed. A slow model that compares everything with
  everything checks the whole outcome, that order included, on generated lists. Those have blanks,
  empty texts, equal amounts, several tolerances on a field, and values at the ends of their ranges.
- That changing the ids, or swapping the two lists, doesn't change who is paired with whom.
- A `Problem`'s wording.
- That large lists of awkward shapes are paired quickly, and that large contests answer quickly.
- The demo.
