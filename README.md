# Bricks That Must Follow

A number duel on a triangle of sums, for the terminal. SPEC.md describes it.
