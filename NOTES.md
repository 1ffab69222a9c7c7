# Notes

## Rules that must always hold
1. Every record ends up in exactly one match, one contest or the leftovers.
2. A match is made only when each side is the other's sole candidate in that pass. A combination
   is matched only if it's the only way: nothing else fits its partner, and none of its records is
   in another fit.
3. Shuffling either list never changes the result, or the problem that input is refused for.
4. A match keeps to its pass: the fields are equal, the differences are within the tolerances, and
   the residual that's reported is the true one.
5. Nothing is passed over: a record that has a candidate in a pass is matched or contested there,
   and no looser pass gets it. No fit in a searched pool is missed, and no pool goes unsearched
   without being reported.
6. A contest has just the groups that chains of candidates join, or in a pass that combines, just
   the fits that chains of shared partners or shared records join. A record with no candidate goes
   on to the next pass.
7. Input is refused if it has a mistake, and only for one that it has. No input makes `pair` panic.
8. A totaled group takes part in a pass whole or not at all, with every remaining record that agrees
   with it on the grouping fields. A floor keeps it out only if all of it is under the floor, and a
   record that's under the floor takes part only in a totaled group that has a record that isn't.

## Other rules
- Ids are sorted as text, byte by byte, so "10" comes before "9". Matches and contests are listed by
  pass, and then by their first left id.
- A pass with no equal fields and no tolerances is allowed, and makes everything a candidate.
- If a pass has two tolerances on one field, both apply, and each gets a residual.
- If the widest gaps between two groups' dates are as wide in both directions, the residual is the
  positive one.
- In a pass that totals a list, a record of that list is a candidate only as part of its group. A
  group that finds no candidate comes apart for the next pass.
- A pool that's over the limit is reported by each pass that it sits out, even if it has no would-be
  partner.
- N has no upper limit. If it's more than a pool's size, the pool has just the combinations that its
  records can make.
- Input is checked against every pass before any runs, so a mistake in a late pass is refused even
  if no record would reach it. Fields that no pass names aren't checked. Input with several mistakes
  is refused for just one of them.
- A field that a pass names has one kind in both lists, even if it's only in `totaled_by`. One that
  has an amount tolerance in any pass is an amount, even if there are no records.
