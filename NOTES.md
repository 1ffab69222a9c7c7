# Notes

## Open questions
None.

## Rules that must always hold
1. Every record ends up in exactly one match, one contest or the leftovers.
2. A match is made only when each side is the other's sole candidate in that pass. A combination
   is matched only if it's the only way: nothing else fits its partner, and none of its records is
   in another fit.
3. Shuffling either list never changes the result, or the problem that input is refused for.
4. A match keeps to its pass: the fields are equal, the differences are within the tolerances, and
   the residual that's reported is the true one.
5. Nothing is passed over: a record that has a candidate in a pass is matched or contested there,
   and no looser pass gets it. No fit in a searched pool is missed, and no pool goes unsearched
   without being reported.
6. A contest has just the groups that chains of candidates join, or in a pass that combines, just
   the fits that chains of shared partners or shared records join. A record with no candidate goes
   on to the next pass.
7. Input is refused if it has a mistake, and only for one that it has. No input makes `pair` panic.
8. A totaled group in a match or a contest has every remaining record that agrees with it on the
   grouping fields, which are the pass's equal fields and any that its list is totaled by. No blank
   or floor ever makes a total leave one out.
9. A floor never keeps a totaled group out while one of its records isn't under that floor.
10. A record that's under a pass's floor is matched or contested there only as part of a totaled
    group that has a record that isn't.

## Other rules
- If any record of a totaled group is blank in a field that has a tolerance in the pass, or all of
  them are under its floor, the whole group sits the pass out. It's nobody's candidate or rival, and
  it comes apart for the next pass.
- A floor is compared with each record's own amount, in both lists, and never with a total. A record
  is under it if that amount is nearer to zero than the floor is.
- A floor that's below 1, or whose field has no amount tolerance in its own pass, is refused with a
  problem that names the pass. It doesn't panic, as a backwards tolerance does.
- A record that's blank in a grouping field belongs to no group. It sits out alone and holds nothing
  back, even if that field also has a tolerance. Nor is a group held back by a blank in a field that
  the pass doesn't name. A record that an earlier pass matched or contested neither holds a group
  back nor lifts it over a floor.
- A totaled group is the whole group, even as the partner of a combination. Only a list that's
  combined is searched for a few records that add up.
- A pool with more than 100,000 combinations is reported as unsearched by each pass that it sits
  out, even if it has no would-be partner. Records that are blank or under the floor, or that an
  earlier pass matched or contested, aren't in it and don't count toward its size.
- N has no upper limit. If it's more than a pool's size, the pool has just the combinations that its
  records can make.
- If a pass combines with no equal fields, the whole list is one pool.
- A contested record doesn't go on to later passes, where a looser one could give it to a worse
  candidate. So a tie-breaker has to come first.
- A field that a pass names has one kind in both lists, even if it's only in `totaled_by`.
- A backwards tolerance is a mistake in the calling code, and panics where it's made.
- Ids are sorted as text, byte by byte, so "10" comes before "9". Matches and contests are listed by
  pass, and then by their first left id.
- Input is checked against every pass before any runs, so a mistake in a late pass is refused even
  if no record would reach it. Fields that no pass names aren't checked.
- In a pass that totals a list, a record of that list is a candidate only as part of its group. A
  group that finds no candidate comes apart for the next pass.
- A pass with no equal fields and no tolerances is allowed, and makes everything a candidate.
- If the widest gaps between two groups' dates are as wide in both directions, the residual is the
  positive one.
- If a pass has two tolerances on one field, both apply, and each gets a residual.
- A field that has an amount tolerance in any pass is an amount, even if there are no records. So a
  pass that totals or combines can't have it in `equal`.
- Input with several mistakes is refused for just one of them.
