# Notes

A *chore* is something that keeps needing to be done. Each time that it comes round, it's posted on the board as a *job*.

## Open questions

- **Does a drop follow someone to the chore's next turn?** Taken as no: it holds down their reward for that job only. Otherwise one drop would keep them at an old price for good.
- **Is it the starting values or the payouts that add up to the pool?** Taken as the starting values. Rewards climb and are fixed when claimed, so a house can earn more than its pool in a month.
- **Do debts carry over?** Taken as no. Each month stands alone, and the steward can read any month's balances.
- **Who owes the pool when nobody is at home all month?** Nobody. That month's pool is reported as 0.

## Rules that must always hold

1. I'm paid the reward that I claimed at, whatever changes afterward.
2. If I drop a job, I can never earn more by getting it back later.
3. Our shares add up exactly to the month's pool, in proportion to our days at home.
4. Work is paid once, and only after a housemate other than the worker confirms it.
5. The starting values of a month's chores add up to its pool, whatever has been learned about them.
6. An urgent leftover goes to whoever is furthest behind, and never to someone who is away.
