# pairing
Pairs two lists of records through an ordered table of matching rules, and refuses to guess between
rivals. SPEC.md describes it.
