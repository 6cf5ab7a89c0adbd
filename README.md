# Chores With Rising Rewards

A cooperative house's job board, as an HTTP service. SPEC.md describes it.
