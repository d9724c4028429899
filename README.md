# Close Cousins

A word game for three or more players, served over TCP. SPEC.md describes it.
