# Reviews

## 2027-01-08, of commit 4ca5cf6
I found one bug, which is about speed, and no wrong answer, lost record or panic.

### What I tried
All of it ran in a separate program that imports the package.
- 2,000 random inputs against a new slow model, with up to 120 records a list. They had blanks,
  ties, every kind of grouping, floors, open-ended tolerances and amounts at the ends of Int. The
  outcomes, their order and every contender's candidates and rivals all agreed.
- Both sides of each pool limit in README.md, empty and accented ids, the largest N, six refusals,
  README.md's two examples, and what it says of an importer's `must` lines.
- The benchmark at a million records. At 200,000, passes with up to 16 tolerances, on amounts that
  are skewed, mostly zero or alike in their low bits. Pools at the limit, for five values of N.

### Bug: a pass takes minutes if it has tolerances on a few amounts that are usually zero
**Input.** A ledger where each record has a total and a day, and also a fee, a discount, freight and
a refund. Each of those four is zero in 99 records of 100. The ledger is paired with itself:

```stet
extras: List<Text> = ["fee", "discount", "freight", "refund"]
var rng = random.new(1), records = List<Record>()
for at in 0..200_000 {
  var record = Record("{at}")
    .amount("cents", rng.below(500_000))
    .date("day", Date.from_day_number(rng.below(365)))
  for field in extras {
    record = record.amount(field, if rng.below(100) == 0 { rng.below(100_000) } else { 0 })
  }

  records.push(record)
}

near = [amount_within("cents", 5), days_within("day", 1)]
exact = extras.map(field => amount_within(field, 0))
slow = pair(records, records, [Pass { name: "p", tolerances: near + exact }])
quick = pair(records, records, [Pass { name: "p", equal: extras, tolerances: near }])
```

**The right answer** is 193,513 matches and 3,206 contests, in a few seconds. README.md gives 2 to
15 seconds for a pass over a million records, even with no equal field, and `quick` finds the same
matches, contests and leftovers in one second. A pass that totals or combines can't be written as
`quick` is, since it's refused for having an amount in `equal`.

**What it did.** `slow` gave that answer after 136 seconds. Doubling the records more than triples
the time. With fewer extra fields, I used the first of those above.

| Records a list | Extra fields | `slow` | `quick` |
|-|-|-|-|
| 50,000 | 4 | 12 s | 0.2 s |
| 100,000 | 4 | 41 s | 0.6 s |
| 200,000 | 4 | 136 s | 1.0 s |
| 1,000,000 | 2 | 93 s | 8.9 s |
| 1,000,000 | 3 | 464 s | 9.1 s |

On a like ledger of 200,000, the pass with four such tolerances took 2 seconds when those amounts
were never zero, and 66 when they were zero in 19 records of 20.

### For the owner to decide
These follow the rules as they're written, but could hurt a user. Amounts are in cents, and every
record is of one customer.
1. **A floor can turn a contest into a match, with no sign of the rival.** Take an order of 300, van
   A with 100 and 200, and van B with 150, 150 and 0. The pass totals by van, within 0, with a floor
   of 1. It matches the order with van A, and leaves all of van B over. Without the floor, or without
   the line of 0, it's a contest of the two vans. The ticket keeps out only the tiny record, but here
   two records of 150 stop being rivals. This bears on the open question in NOTES.md, as does the
   simpler case: an order of 300, with totaled deliveries of 100, 200 and 0, is all left over.
2. **A looser pass can take the payment of a pool that wasn't searched.** Take invoices of 300, 600
   and 905, 82 more of 10000, and a payment of 900. The first pass combines up to 3, within 0, and
   the second takes records singly, within 10. The payment is matched with the 905. With one invoice
   of 10000 fewer, it's matched with 300 and 600. The ticket asks for this, and the pool is reported
   as unsearched, but the notice doesn't name the payment, and the match looks like any other.
3. **Listing a contest of combinations takes far longer than finding it.** With 446 invoices
   combined up to 2, and 3,000 payments that are each the sum of two, `pair` took 0.1 seconds.
   Asking for each contender's candidates and rivals then took 60. README.md gives the cost of a call.

## 2027-01-08, a second review, of commit 071ee4f
I found one more bug about speed, and no wrong answer, lost record or panic. The code hasn't changed
since the review above, so its bug still stands.

### What I tried
All of it ran in a separate program that imports the package.
- 28,000 odd texts as both ids and keys, with NUL bytes, combining accents, emoji and long shared
  prefixes. They matched and sorted rightly, also when shuffled and from eight tasks at once.
- No passes, a pass that names no field, dates 10,000 years apart, an amount in `totaled_by`, and the
  wording of five refusals. `pair` in a constant, and an importer's dev build and release.
- Records that reach a pass after an earlier one contested their neighbors, and amounts that cancel.
- Timing very wide and one-sided tolerances, with ids in order and at random. A thousand pools of 16
  with N of 16 took 5 seconds. One pool of 446 against a million payments, of which none fit, took 36.

### Bug: asking for residuals makes a pass take minutes, if it finds the range that a value is in
**Input.** Each left record is a slot of one minute, and each right record is a reading taken during
one slot. Two one-sided tolerances say that the reading is neither before the slot nor after it.
Three more amounts get a very wide tolerance, which README.md advises for getting a residual. No
amount is usually zero, as in the bug above. The ids are random, as UUIDs are.

```stet
extras: List<Text> = ["liters", "km", "cents"]
var rng = random.new(1), slots = List<Record>(), readings = List<Record>()
for at in 0..200_000 {
  second = at * 60 + rng.below(60)
  var slot = Record("s{rng.below(1 << 60)}").amount("from", at * 60).amount("to", at * 60 + 59)
  var reading = Record("r{rng.below(1 << 60)}").amount("from", second).amount("to", second)
  for field in extras {
    slot = slot.amount(field, rng.below(100_000))
    reading = reading.amount(field, rng.below(100_000))
  }

  slots.push(slot)
  readings.push(reading)
}

most = Int.max_value()
inside = [amount_over("from", 0, most), amount_over("to", -most, 0)]
wide = extras.map(field => amount_within(field, most))
quick = pair(slots, readings, [Pass { name: "p", tolerances: inside }])
slow = pair(slots, readings, [Pass { name: "p", tolerances: inside + wide }])
```

**The right answer** is 200,000 matches, in a few seconds. The wide tolerances rule nothing out, and
`quick` finds the same pairs in one second. README.md gives 2 to 15 seconds for a pass over a million
records, even with no equal field. With 59 in place of `most` in `inside`, `slow` gives an identical
outcome in 2 seconds, or takes 13 for a million records.

**What it did.** `slow` gave that answer after 73 to 80 seconds. Doubling the records nearly
quadruples the time, and so does each wide tolerance.

| Records a list | Wide tolerances | `slow` | `quick` |
|-|-|-|-|
| 50,000 | 3 | 5 s | |
| 100,000 | 3 | 22 s | |
| 200,000 | 3 | 80 s | 1.2 s |
| 1,000,000 | 1 | 61 s | 7.9 s |
| 1,000,000 | 2 | 353 s | 7.9 s |

It's about as slow with a trillion for `most`. Ids that follow the slots' order hide much of it: with
those, 200,000 records and three wide tolerances took 3 seconds.

### For the owner to decide
These follow the rules as they're written, but could hurt a user. Amounts are in cents, and every
record is of one customer unless it's said otherwise.
1. **A contest can make the rest of an order look exact.** Take an order of 300 with deliveries of
   100, 200 and 50, and two other customers' orders of 50. The first pass compares amounts alone,
   within 0, and contests the 50. The second totals by customer, and matches the 300 with 100 and
   200, with a residual of 0. Nothing has shown that the 50 belongs elsewhere, and the second pass
   alone matches nothing. A blank or a floor holds a group back to prevent this, but a contest doesn't.
2. **So can a blank in `totaled_by`.** With the same order and deliveries, put 100 and 200 in one van
   and leave the 50's van blank. Totaled by van, the order is matched with a residual of 0, and the
   50 is left over, though it may have come in that van.
3. **A contested record is no rival in a later pass.** Take invoices of 900, 900 and 905, payments of
   900 and 901, and passes within 0 and then within 5. Both invoices of 900 are contested for the
   payment of 900, and then the 901 is matched with the 905. But one invoice of 900 must lose its
   contest, and it fits the 901 too. The second pass alone makes one contest of all five.
4. **Nor is a record with a blank.** Of two invoices of 900, one is undated. A pass with a tolerance
   on dates matches a payment of 900 with the other, and nothing says that it had a rival.
5. **A credit note that cancels an invoice spoils that customer's lump matches.** Take invoices of
   600, 300 and 5000, a credit of -5000 and a payment of 900, combined up to 4 with a floor of 100.
   All five are contested. The two act as an amount of zero does, but the floor can't keep them out,
   and README.md doesn't warn of them.
