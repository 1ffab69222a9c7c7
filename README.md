# pairing
This package pairs two lists of records that rarely line up on a single key, such as orders and
deliveries, or invoices and payments. It can total whole groups of records, or find the few that add
up to one, and it refuses to guess between rivals.

You give `pair` a left list, a right list and some *passes*, from strict to loose. A pass names the
fields that must be equal, and how far apart amounts and dates may be. A left record and a right one
that meet all of a pass are each other's *candidates*. Every record ends up in one of three places:
- It's in a **match** if it has just one candidate, and it's that candidate's only one too.
- It's in a **contest** if it has several candidates, or shares one with another record, which is
  its *rival*. A contest is left for you to settle.
- It goes on to the next pass if it has no candidate, and is **left over** if no pass finds it one.

## Pairing two lists
Add the package to a Stet project with `stet add PATH/TO/pairing local/pairing`. Then save this
program as src/main.stet, and run it with `stet run`.

```stet
import local/pairing { Pass, Record, amount_within, pair }

fn line(id: Str, order: Str, cents: Int) -> Record {
  Record(id).text("order", order).amount("cents", cents)
}

fn main() {
  orders = [line("o1", "A", 300), line("o2", "B", 80), line("o3", "C", 80), line("o4", "D", 15)]
  deliveries = [line("d1", "A", 200), line("d2", "A", 99), line("d3", "", 80)]
  near = amount_within("cents", 2)
  passes = [
    Pass { name: "same order", equal: ["order"], tolerances: [near], right: :totaled },
    Pass { name: "same amount", tolerances: [near] },
  ]

  outcome = pair(orders, deliveries, passes)
  for found in outcome.matches {
    Console.print("{found.pass}: {found.left} = {found.right}, {found.residuals[0].difference}")
  }

  for contest in outcome.contests {
    Console.print("{contest.pass}: {contest.left} ? {contest.right}")
  }

  Console.print("left over: {outcome.leftovers.left} and {outcome.leftovers.right}")
}
```
```text
same order: ["o1"] = ["d1", "d2"], -1
same amount: [["o2"], ["o3"]] ? [["d3"]]
left over: ["o4"] and []
```
The first pass totals the two deliveries of order A, which come to a cent less than the order. That
difference is the match's *residual*. The delivery d3 names no order, and the second pass can't tell
whether it belongs to o2 or o3. demo/main.stet is a longer program, which reads CSV with dates and
money.

## Records
A record has an id, which is unique in its list, and named fields that you set with `text`,
`amount`, `date` and `blank`. Give a field the same name in both lists.
- An amount is a whole number of a unit that you choose, such as cents. For a Decimal, pass `units`.
- Texts are compared exactly, so trim them and fold their case first if you need to.
- A record sits out any pass that names a field in which it's blank, and an empty text is a blank.
  So two missing references never match each other. A record that *sits out* is nobody's candidate
  or rival in that pass, and goes on to the next.

## Passes
| In a `Pass` | What it means |
|-|-|
| `equal: ["supplier"]` | These fields must be equal. |
| `tolerances: [amount_within("cents", 5)]` | The amounts differ by at most 5. |
| `tolerances: [amount_over("cents", -5, 0)]` | Right minus left is from -5 to 0. |
| `tolerances: [days_within("day", 3)]` | The dates differ by at most 3 days. |
| `tolerances: [days_later("day", 0, 7)]` | The right date is 0 to 7 days after the left. |
| `right: :totaled` | The right records that agree on the equal fields are compared as one group. |
| `right: :totaled_by(["van"])` | A group's records must also agree on these fields. |
| `right: :combined_up_to(3)` | Any 1 to 3 right records that agree can be totaled, as below. |
| `floor: Floor { field: "cents", units: 100 }` | Records of -99 to 99 cents sit out, as below. |

`left` groups the other list in the same way, and a pass can total both. A group's amounts are
totaled, and each of its dates must be within the tolerance of each date on the other side. Groups
are formed from the records that remain, and a totaled group is always the whole group.

**A group with a blank in it sits out whole.** If any of its records is blank in a field that has a
tolerance in the pass, the group is nobody's candidate or rival, and comes apart for the next pass.
So an undated delivery can't make the rest of its order look exact. But a record that's blank in a
grouping field, which is one in `equal` or in its list's `totaled_by`, belongs to no group. It sits
out alone and holds nothing back, even if that field also has a tolerance.

## Floors
In a loose pass, an invoice of zero or a test payment of a cent fits almost anything. A floor keeps
such records out of that pass alone, so a stricter one can still pair them. Any pass can have one
floor, and has none unless you give it one.
- A record in either list is *under the floor* if its own amount in that field is nearer to zero
  than the floor is. With a floor of 100, the amounts 99, 0 and -99 are under it, and 100 and -100
  aren't. The total of a group or a combination isn't compared with the floor.
- In a list that stands singly or is combined, such a record sits the pass out.
- **A totaled group sits out only if all of its records are under the floor.** Any other group takes
  part whole, just as it would with no floor. So a free sample doesn't keep its van out.
- A floor has to be at least 1, and its field needs an amount tolerance in the same pass.

## Lump payments
To find the few invoices that one payment settles, combine the invoices:

```stet
import local/pairing { Floor, Pass, Record, amount_within, pair }

fn line(id: Str, cents: Int) -> Record { Record(id).text("customer", "A").amount("cents", cents) }

fn main() {
  invoices = [line("i1", 100), line("i2", 250), line("i3", 70), line("i4", -20), line("i5", 0)]
  lump = Pass {
    name: "lump",
    equal: ["customer"],
    tolerances: [amount_within("cents", 0)],
    left: :combined_up_to(3),
    floor: Floor { field: "cents", units: 10 },
  }

  outcome = pair(invoices, [line("p1", 330)], [lump])
  for found in outcome.matches { Console.print("{found.left} = {found.right}") }
  for pool in outcome.unsearched { Console.print("too many to search: {pool.ids}") }
}
```
```text
["i1", "i2", "i4"] = ["p1"]
```
A pass can combine either list, up to N records. The other list stands singly or is totaled, and
each of its records or whole groups is a *partner*.
- A *pool* is all the remaining records of the combined list that agree on the equal fields. A
  record that's blank in a field that the pass names, or is under its floor, sits out alone. It's in
  no pool, so it doesn't count toward the limit below, and isn't listed as unsearched.
- A *combination* is any 1 to N records of one pool, even with zero or negative amounts. It *fits* a
  partner if it would be that partner's candidate as a totaled group.
- A fit is a match only if nothing else fits its partner, and none of its records is in another fit.
  Being smaller or closer wins nothing. All other fits are contested.

**Sums can fit by chance.** The wider the tolerances and the larger the pool, the likelier it is
that unrelated records add up to a partner. If that's the only fit, it's a match like any other. If
it isn't, it turns a true match into a contest. So run stricter passes first, keep the tolerances
tight and N small, and name enough equal fields to keep the pools small.

**Give a pass that combines a floor.** An amount of zero, or one that the tolerance absorbs, can
join almost any combination that has room for it. That makes a second way, and so a contest. A floor
of 1 keeps out just the zeros. A higher one also keeps out small amounts that really are part of a
sum, so don't set it above those.

**The limit is 100,000 combinations in a pool,** counted before any tolerance is applied. A larger
pool sits the pass out whole, and is listed in `outcome.unsearched`.

| N | 2 | 3 | 4 | 5 | Any |
|-|-|-|-|-|-|
| Records that a pool can have | 446 | 84 | 39 | 26 | 16 |

## The outcome
- **`matches`** have their pass's name, the ids on each side, and a residual for each tolerance.
  `found.residual("cents")` is the right total minus the left. For dates it's the widest gap in
  days. To get a residual for an amount that needn't be close, give it a very wide tolerance.
- **`contests`** hold the records that a pass couldn't pair without guessing. Being closer doesn't
  win a contest, and **later passes don't see contested records**, so put a tie-breaking pass first.
- **`leftovers`** are the ids of the records that had no candidate in any pass.
- **`unsearched`** has the pass, the side and the ids of each pool that was over the limit. That's
  only a notice, and those records are also in a match, a contest or the leftovers.

## Settling a contest
A contest's `left` and `right` list its *contenders*, each of which is a record or a totaled group.
`contest.candidates(:left, "o2")` lists what a record could be matched with, and
`contest.rivals(:left, "o2")` lists who else could be matched with those.

A contest of a pass that combines lists each partner once, and each combined record on its own.
- A partner's candidates are the combinations that fit it. Its rivals are the partners whose fits
  share a record with its own.
- A combined record's candidates are the partners that it's in a fit with. Its rivals are the
  combinations without it that fit one of those.

`standings` gives both answers for every contender on one side. For a pass that combines, that's far
quicker than asking about each one.

```stet
import local/pairing { Pass, Record, Side, amount_within, pair }

fn line(id: Str, cents: Int) -> Record { Record(id).amount("cents", cents) }

fn main() {
  invoices = [line("i1", 100), line("i2", 200), line("i3", 300)]
  lump = Pass { name: "lump", tolerances: [amount_within("cents", 0)], left: :combined_up_to(2) }
  for contest in pair(invoices, [line("p1", 300), line("p2", 500)], [lump]).contests {
    for side in Side.all {
      for each in contest.standings(side) {
        Console.print("{each.ids}: candidates {each.candidates}, rivals {each.rivals}")
      }
    }
  }
}
```
```text
["i1"]: candidates [["p1"]], rivals [["i3"]]
["i2"]: candidates [["p1"], ["p2"]], rivals [["i3"]]
["i3"]: candidates [["p1"], ["p2"]], rivals [["i1", "i2"]]
["p1"]: candidates [["i1", "i2"], ["i3"]], rivals [["p2"]]
["p2"]: candidates [["i2", "i3"]], rivals [["p1"]]
```

## Refusals
`pair` fails with a `Problem`, which prints as a message, if the input has one of these mistakes.

| `Problem` | The mistake |
|-|-|
| `repeated_pass` | Two passes have the same name. |
| `repeated_id` | Two records in one list have the same id. |
| `missing_field` | A record lacks a field that a pass names. Set it to `blank` if it isn't known. |
| `wrong_kind` | Such a field holds values of mixed kinds, or of the wrong kind for its tolerance. |
| `mixed_tolerances` | A field has tolerances both as an amount and as a date. |
| `equal_amount_in_group` | A pass that totals or combines has an amount in `equal`. Take it out, and give it a tolerance of 0. |
| `both_combined` | A pass combines both lists. |
| `too_few_combined` | A pass combines with an N below 2. |
| `combined_without_amount` | A pass combines, and has no amount tolerance. |
| `floor_too_low` | A floor is below 1. |
| `floor_without_tolerance` | A floor's field has no amount tolerance in that pass. |

A negative tolerance, or a range that ends before it starts, is a mistake in the calling code, and
panics where it's made.

## Limits, and what to do about them
A pass judges only the records that take part in it, and their amounts alone don't say what belongs
together. So the outcome can mislead you in these four ways.

**A looser pass can match a payment whose pool wasn't searched.** A payment of 900 may go to an
invoice of 905, although a 300 and a 600 in that pool add up to it exactly. The notice names only
the pool, and the match looks like any other. So look at `outcome.unsearched` first, and doubt any
later match of that pool's customer. To get the pool searched, lower N, name another equal field, or
put a stricter pass first.

**A total leaves out a record that was contested earlier, or is blank in a grouping field,** so the
rest can look exact. If deliveries of 100, 200 and 50 are totaled by van, and the 50's van is blank,
the other two match an order of 300 with a residual of 0. Fill in the grouping fields, or group by
fewer. Put a pass that totals before any that could contest its records. Before you trust a total,
look for records of the same order in the contests and the leftovers.

**A record that was contested earlier, or that sits a pass out, is no rival there.** If two invoices
of 900 are contested for a payment of 900, a looser pass can match a payment of 901 with an invoice
of 905, although one of the two will lose its contest. Settle the contests, take out the pairs that
you chose, and run `pair` again on the rest. Fill in blanks where you can, or check a match by
running its pass alone on the whole lists, without its floor or the fields that have blanks.

**A credit note that cancels an invoice can turn lump matches into contests.** An invoice of 5000
and a credit of -5000 add up to zero, so they join any combination that has room for two more. A
floor doesn't help, since neither is under it. Take such pairs out of the list before you call
`pair`, or keep N too small to have room for them.

## Speed
A pass with two tolerances takes 2 to 15 seconds on one core for a million records in each list, in
2 to 3 GB, even with no equal field to go by. Combining 100,000 invoices, ten to a customer and up
to four at a time, takes about a second. To time your own machine, run
`stet build bench/main.stet -o tmp/bench && tmp/bench 1000000`.

These shapes are slow.
- **Many loose tolerances that rule out most pairs only together** take up to four times as long for
  twice the records. Sixteen of them take minutes on 200,000 records. Add an equal field, or one
  tolerance that leaves each record only a few candidates.
- **Dozens of tolerances that each rule out a few pairs** are slow in the same way, if the records
  are otherwise nearly all candidates. The cure is the same.
- **Pools near the limit** take time for every combination. Those 100,000 invoices take 15 seconds
  to a minute in pools of 84 with an N of 3. Keep pools and N small.
- **Asking about each contender of a pass that combines** makes the combinations again on every
  call, which takes up to a tenth of a second at the limit. Use `standings`, which makes them once.
- **Listing a contest in which everything fits everything** gives n answers that are each n long,
  and `standings` holds them all at once. Print the contest's two sides instead, or ask about just
  the contenders that you need.

## What's proved
These hold for every call of `pair`. Here a lone record counts as a group of one. So does each
record of a combined list, and its candidates are the partners that it's in a fit with.
- **One place each.** Every record is in exactly one match, one contest or the leftovers, and no
  other id appears.
- **Shuffling** either list gives the identical outcome, or the same `Problem`.
- **The passes run in order.** Each gets just the records that had no candidate in any earlier one,
  and the leftovers are those that had none in any.
- **Sitting out.** A record sits out a pass for these reasons, and no others:
  - It's blank in a field that the pass names for its list.
  - It's under the floor and, if its list is totaled, so is the rest of its group.
  - Its list is totaled, and another record of its group is blank in a field that has a tolerance.
  - Its pool is over the limit.
- **Groups.** If a pass totals a list, each group is just the remaining records that agree on the
  grouping fields. Otherwise each record stands alone.
- **Floors.** A record that's under a pass's floor is matched or contested there only in a
  totaled group that has a record that isn't, and that pass never lists it as unsearched. A floor
  never keeps out a group that has such a record, or changes what's in it.
- **No partial totals.** A totaled group in a match or a contest is the whole group, and none of it
  is blank in a field that has a tolerance in that pass. A record that an earlier pass took, or
  that's blank in a grouping field, isn't part of the group.
- **Matches.** In a pass that doesn't combine, two groups are matched if, and only if, each is the
  other's sole candidate. Candidates have equal fields and are within every tolerance. In any pass,
  a match names its own pass and records, and its residuals are the exact differences between totals
  and the widest gaps between dates.
- **Combinations.** A fit in a searched pool is matched if, and only if, nothing else fits its
  partner and none of its records is in another fit. Those are the only matches of such a pass.
- **Contests.** All other candidates and fits are in a contest of their pass. A contest has just the
  groups that chains of candidates join, so it has no bystander and isn't two contests in one. Its
  `candidates` and `rivals` leave nothing out, and list nothing that doesn't belong. Nor does
  `standings`, which has each contender of its side once, in order.
- **The limit.** A pool is reported as unsearched, with its pass, side and ids, if and only if it
  has over 100,000 combinations. So a combination that fits a partner is always matched, contested
  or reported in that pass, and the limit never hides a rival of one of that pass's matches.
- **Refusals.** Input is refused if, and only if, it has one of the mistakes that "Refusals" lists,
  and the `Problem` names a mistake that it really has.
- **Records and tolerances** hold just the ids, values and limits that you built them with. Setting
  a field leaves the others alone.
- **`pair` never panics or loops forever,** whatever the amounts and dates. Nor do the outcome's
  methods.

The claims are at the top of the public functions, and in promises.stet. Most of their terms are
defined in rules.stet, combined_rules.stet and mistakes.stet. The files in proofs/ only hold the
steps that prove them.

### Where the proofs stop
- Candidates, fits and rivals are only found among the records that take part in a pass. So a match
  may have had a rival that sat out, and a leftover may have had a partner, as the limits above say.
  Pools over the limit are reported, but records that a blank or a floor keeps out aren't.
- Shuffling supposes that each record keeps its id, which it doesn't if the ids are row numbers.
- A negative tolerance, or a range that ends before it starts, is checked at run time where it's
  made, and panics there.
- The proofs say nothing about time or memory. The package recurses at most 65 calls deep, and the
  caller has to leave stack for that.
- They trust Stet's standard library, a few of whose claims are assumed.
- A program that has its own `must not panic` line can't call `pair`, since its build doesn't accept
  the guards that are proved from this package's claims. `must only panic explicitly` and
  `must terminate` both work.

## What's only tested
- The order of the matches, contests, unsearched pools and a contest's combinations is only tested,
  and so is that no pool or combination is listed twice. A slow model that compares everything with
  everything checks the whole outcome, and each contest's answers, on generated lists. The lists
  have blanks, empty texts, equal amounts, several tolerances on a field, floors, and values at the
  ends of their ranges.
- Tests check that changing the ids, or swapping the two lists, doesn't change who is paired with
  whom.
- They check a `Problem`'s wording, and that following its advice cures it.
- They check that large lists of awkward shapes are paired quickly, also with tolerances that rule
  out little, and that large contests answer quickly.
- They check what the demo prints.

## Working on the package
Start at `pair` in pairing.stet, whose first lines list the package's parts. NOTES.md has the rules
that must always hold, and tests/README.md says where a test belongs. A change has to pass
`stet prove --thorough` and `stet test --thorough --scripts`.
