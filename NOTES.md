# Notes

## Open questions
- **Does a contested record go on to later passes?** SPEC.md says that passes run "over whatever
  remains", and not whether a contested record remains. Here it doesn't. A looser pass could
  otherwise give it to a worse candidate than the ones that a stricter pass refused to choose
  between. The price is that a later pass can't break a tie, so a tie-breaker has to come first.
- **What is a group?** Here it's all the remaining records of one list that agree on some fields.
  The package doesn't search for a subset that happens to add up, since that would be a guess.
- **May a group be matched without a record that's blank?** Here it may. Say an order of 100 has
  deliveries of 100 and 50, and the second has no date. A pass that totals them and compares dates
  matches the first with a residual of 0, and leaves the second over. The alternative is for the
  whole group to sit the pass out.
- **Must a field have one kind in both lists, even if they're never compared on it?** Here it must,
  so grouping each list by its own "batch", a text in one and a date in the other, is refused. The
  alternative is to check a field that's only in `totaled_by` within each list.
- **Should a backwards tolerance be a `Problem`?** Here it panics where it's made, so a program that
  reads its tolerances from a file has to check them first.

## Rules that must always hold
1. Every record ends up in exactly one match, one contest or the leftovers.
2. A match is made only when each side is the other's sole candidate in that pass.
3. Shuffling either list never changes the result, or the problem that input is refused for.
4. A match keeps to its pass: the fields are equal, the differences are within the tolerances, and
   the residual that's reported is the true one.
5. Nothing is passed over: a record that has a candidate in a pass is matched or contested there,
   and no looser pass gets it.
6. A contest has just the groups that chains of candidates join. A record with no candidate goes on
   to the next pass.
7. Input is refused if it has a mistake, and only for one that it has. No input makes `pair` panic.

## Other rules
- Ids are sorted as text, byte by byte, so "10" comes before "9". Matches and contests are listed by
  pass, and then by their first left id.
- Input is checked against every pass before any runs, so a mistake in a late pass is refused even if
  no record would reach it. Fields that no pass names aren't checked.
- In a pass that groups a list, a record of that list is a candidate only as part of its group. A
  group that finds no candidate comes apart for the next pass.
- A pass with no equal fields and no tolerances is allowed, and makes everything a candidate.
- If the widest gaps between two groups' dates are as wide in both directions, the residual is the
  positive one.
- If a pass has two tolerances on one field, both apply, and each gets a residual.
- A field that has an amount tolerance in any pass is an amount, even if there are no records. So a
  pass that totals can't have it in `equal`.
- Input with several mistakes is refused for just one of them.
