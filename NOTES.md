# Notes

A *chore* is something that keeps needing to be done. Each time that it comes round, it's posted on the board as a *job*.

## Open questions

- **Does a drop follow someone to the chore's next turn?** Taken as no: it holds down their reward for that job only. Otherwise one drop would keep them at an old price for good.
- **Is it the starting values or the payouts that add up to the pool?** Taken as the starting values. Rewards climb and are fixed when claimed, so a house can earn more than its pool in a month.
- **Should the starts that are really posted add up to the pool too?** Taken as no: only the plan does. Each job is priced from the plan on its own day, so the first chore of a new list, if it's added for today, is posted as if it had the pool to itself. The alternative is to fix each month's plan on the 1st, and have new chores and values wait.
- **Can a member refuse an assignment?** Taken as yes, at no cost, and the job goes to the next furthest behind. Members are also trusted about today: one can mark it as away just before an assignment, and as home just after. The alternatives are a penalty, and letting only the steward change today.
- **What if nobody confirms a job, or its worker keeps reporting work that isn't done?** The chore waits, and isn't posted again meanwhile. The steward can only remove the chore or move the worker out. The alternatives are a time limit, and letting the steward take a job back.
- **Does a slightly late report count?** Taken as yes, until the server has taken the job back, which is within seconds. But time keeps running while the server is down, so an outage can cost someone a job that they've done. The alternatives are a strict deadline, and extra time after an outage.
- **Should a reward climb past three times its start?** Taken as no. If the house asks far more than its pool, the dearest chores keep being assigned until the steward raises it.
- **Do debts carry over?** Taken as no. Each month stands alone, and the steward can read any month's balances.
- **Who owes the pool when nobody is at home all month?** Nobody. That month's pool is reported as 0.

## Rules that must always hold

1. I'm paid the reward that I claimed at, whatever changes afterward.
2. If I drop a job, I can never earn more by getting it back later.
3. Our shares add up exactly to the month's pool, in proportion to our days at home.
4. Work is paid once, and only after a housemate other than the worker confirms it. All of it shows in its month's balances.
5. The starting values in a month's plan add up to its pool, whatever has been learned about the chores.
6. An urgent leftover goes to whoever is furthest behind, and never to someone who is away. It passes someone over only if it has already been assigned to them.
7. A job that I hold stays mine until I give it up, report it, run out of time or move out.
8. A chore isn't posted more often than it comes round, even if `TIME_ZONE` changes or the clock is set back.
9. The house has one steward.

## Other rules

- A house that opens partway through a month shares the whole pool over what's left of it. The steward can set a smaller one.
- Points are whole. Those left over by rounding go to whoever lost the most by it. A job whose start rounds to 0 still climbs to 2.
- A job stops counting as its holder's pending work the moment that their time runs out.
- A tie for furthest behind goes to whoever is first in the list of members.
- An assigned job pays what a claim would have at that moment. If nobody is at home, it stays open and is tried again each hour.
- A job that's due to be assigned can't be claimed, even by someone who has just dropped it. If nobody is at home, it can be claimed between the hourly tries.
- Work counts in the month in which it was last reported done, even if it's confirmed later. Nothing is confirmed automatically.
- A job that's sent back gives its worker a fresh `hours_to_finish`, at the same reward.
- Turns that pass while a chore's job is unfinished, or while the server is down, don't pile up. At most one is posted.
- After `TIME_ZONE` moves east, each chore's next turn is still posted at the old midnight.
- New terms apply from a chore's next job. A new `effort` replaces what was learned, and nothing is learned from a job that was posted at the old one. A new `every_days` counts from `first_day`.
- Learning never takes a chore's value below a tenth of its effort.
- Removing a chore withdraws its open job. Someone who has taken the job can still finish it and be paid.
- The steward owes a share like anyone else. The day of joining is a day at home, and the day of moving out isn't.
- A leaver's held jobs go back on the board, and their reported work can still be confirmed. Their name stays taken. They're in the balances of any month in which they lived here or have points.
- A steward has to hand over before moving out, and a handover withdraws all invitations.
- Passwords can't be changed or reset. A member who loses theirs is moved out and invited under a new name. A lost steward is replaced by starting the server with a new `STEWARD_NAME`, which is a handover too, even in a full house. The old steward stays a member until they're moved out.
- A house has at most 500 members, 500 unused invitations and 200 chores. Days away are within 731 days of today, and a chore's first day within the next 366.
