# Notes

## Open questions
- **Does a contested record go on to later passes?** SPEC.md says that passes run "over whatever
  remains", and not whether a contested record remains. Here it doesn't. A looser pass could
  otherwise give it to a worse candidate than the ones that a stricter pass refused to choose
  between. The price is that a later pass can't break a tie, so a tie-breaker has to come first.
- **What is a group?** Here it's all the remaining records of one list that agree on some fields.
  The package doesn't search for a subset that happens to add up, since that would be a guess.

## Rules that must always hold
1. Every record ends up in exactly one match, one contest or the leftovers.
2. A match is made only when each side is the other's sole candidate in that pass.
3. Shuffling either list never changes the result.
4. A match keeps to its pass: the fields are equal, the differences are within the tolerances, and
   the residual that's reported is the true one.
5. Nothing is passed over: a record that has a candidate in a pass is matched or contested there,
   and no looser pass gets it.
