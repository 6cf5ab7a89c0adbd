# Notes

A *chore* is something that keeps needing to be done. Each time that it comes round, it's posted on the board as a *job*.

## Open questions

- Should chores that are always *claimed* equally late end up level too? They don't: if both go at 36 hours whatever they pay, monthly Drains stay at about half of daily Dishes. Equal climbs at different starts are also just what a settled house looks like, so leveling them would undo what's learned. A claim is taken to show that the reward was enough.
- Should a frequent chore catch up with a rare one that's dear for good reason? It does, so about eight days in which nobody claims the daily Dishes make them level with the Drains, until claims bring them down again. Otherwise a chore whose jobs were confirmed late could stay cheap, against rule 20.

## Rules that must always hold

1. I'm paid the reward that I claimed at, whatever changes afterward.
2. If I drop a job, I can never earn more by getting it back later.
3. Our shares add up exactly to the month's pool, in proportion to our days at home.
4. Work is paid once, and only after a housemate other than the worker confirms it. All of it shows in its month's balances.
5. The starting values in a month's plan add up to its pool, whatever has been learned about the chores.
6. An urgent leftover goes to whoever is furthest behind, and never to someone who is away. It passes someone over only if it has already been assigned to them.
7. A job that I hold stays mine until I give it up, report it, run out of time or move out.
8. No turn is posted twice, even if `TIME_ZONE` changes or the clock is set back.
9. The house has one steward.
10. A chore never waits for a confirmation.
11. Only a chore's newest job is ever open.
12. Once anyone has taken a job, nothing that the steward does changes its start or their reward.
13. In every month the standings add up to exactly 0, and so does what's carried forward.
14. Once a month is closed, nothing in its balances ever changes.
15. What I carry out of one month is exactly what I bring into the next.
16. A job is handed over only when its holder and the housemate have both agreed.
17. Handing a job over never buys more time to finish it.
18. Accepting a job pays exactly the `offered_reward` that it showed.
19. Whoever is assigned a job that they've never had gets its top reward.
20. Chores that keep having to be assigned don't stay cheaper for coming round less often, or being confirmed later.

## Other rules

- Once a chore's newest job is reported, its next turn is the first after the day of that report, as it's recorded. If the house's date has gone back, it's the first after the day on which that job was posted. Confirming neither brings a turn forward nor adds one.
- While a chore's newest job is open or held, even after being sent back, the chore waits.
- Any number of reported jobs can wait on the board. They count as pending, and can be judged in any order.
- An older job that's sent back doesn't affect posting. If its worker drops it, runs out of time or moves out, it's withdrawn and pays nothing.
- A confirmed job isn't learned from if another job of its chore has been learned from since it was posted. It still adds to a run of assignments, or ends it, so late confirmations can't hold up catching up.
- A run of assignments goes by the order of confirming. A job counts as assigned if it ever was, whoever did it in the end. A new `effort` ends the run, and jobs that an earlier version confirmed aren't part of one.
- A chore that an earlier version left waiting on a reported job comes round again when the server starts.
- When the steward adds, changes or removes a chore, or sets the pool, each open job that was posted today and has never been taken gets the start that the plan now gives its chore for today, if it gives one. Its other terms, its wait and the moment when it's urgent stay.
- The plan's starts add up to the pool. The starts that are really posted needn't, and nor need payouts.
- A month with nobody at home has a pool of 0, and each member's fair share in it is what they earned.
- Standings run from the month in which the house opened, which is the earliest in which anyone moved in. An earlier month is never closed, and nothing is carried out of it.
- Members who have moved out by a month's last day, and those whom the steward clears, carry 0. The total of their standings is divided among the other listed members who moved in before that month, or among all the others if none did. It goes by days at home, or equally if none of those who take a part has any. A negative total is divided as if positive, and then subtracted.
- Furthest behind means the lowest standing this month, plus all of that member's pending work, from whichever month.
- While the house's date is back in a closed month, leftovers go by the first open month's standings. Who's at home still goes by the house's date.
- Only the steward closes a month, and never reopens one. Months close in order, once they've ended and all the work reported in them has been judged.
- Marking days away or home is refused whole if any of them is in a closed month. Someone who may not mark those days at all gets 403, and days that are too far off get 400.
- If the house's date goes back into a closed month, or to before one, any report, joining, moving out or new pool is recorded as of the first day after the closed months. A held job is pending in that day's month. `?month=` still defaults to the month of the house's date.
- A closing's body with an unknown field is malformed.
- A reward stops at three times its start.
- A drop binds that job only, and not the chore's next turn.
- A holder can offer a job to one other current member at a time, however they came by it. The offer ends when they replace or withdraw it, report or lose the job, or that housemate moves out.
- An offer can't be accepted once the holder's time has run out, even if the job hasn't been taken back yet.
- Whoever accepts an offer steps into the holder's place, even if they're away, and it doesn't count as an assignment. The old holder may judge their report. Both keep their first reward if they get the job again.
- A handover neither raises nor lowers a first reward, and the chore learns from the worker's own first one.
- An offer's `"to": null` withdraws it, as `{}` does. No body at all, or an unknown field, is malformed.
- An assignment can be refused without penalty, and members are trusted about today's absence.
- The steward can't take a job from its worker. Repeated false reports are for the house meeting.
- A report counts until the job has been taken back, and an outage doesn't stop the clock.
- A house that opens partway through a month shares the whole pool over what's left of it. The steward can set a smaller one.
- Points are whole. Those left over by rounding go to whoever lost the most by it. A job whose start rounds to 0 still climbs to 2.
- A job stops counting as its holder's pending work the moment that their time runs out.
- A tie for furthest behind goes to whoever is first in the list of members.
- If nobody is at home, an urgent job stays open and is tried again each hour. A claim between those tries pays by the climb, like any other.
- A job that's due to be assigned can't be claimed, even by someone who has just dropped it. If nobody is at home, it can be claimed between the hourly tries.
- Work counts in the month in which it was last reported done, even if it's confirmed later. Nothing is confirmed automatically.
- A job that's sent back gives its worker a fresh `hours_to_finish`, at the same reward.
- Turns that pass while a chore's newest job is open or held, or while the server is down, don't pile up. At most one is posted.
- After `TIME_ZONE` moves east, each chore's next turn is still posted at the old midnight.
- New terms apply from a chore's next job. A new `effort` replaces what was learned, and nothing is learned from a job that was posted at the old one, even if it got a new start. A new `every_days` counts from `first_day`.
- If `every_days` changes while a chore awaits a turn and has no report on record, that turn is the first on the new spacing after today. That includes a chore whose last job was confirmed under the first version, which didn't record a chore's newest job.
- A new chore, or a new `effort`, is valued at the other chores' average for its effort, over all their turns, and never below the effort itself.
- Learning never takes a chore's value below a tenth of its effort.
- Removing a chore withdraws its open job. Someone who has taken the job can still finish it and be paid.
- The steward owes a share like anyone else. The day of joining is a day at home, and the day of moving out isn't.
- A leaver's held jobs go back on the board, unless a newer job has replaced them, and their reported work can still be confirmed. Their name stays taken. They're in the balances of any month in which they lived here, have points or bring points forward.
- A steward has to hand over before moving out, and handing over the office withdraws all invitations.
- Passwords can't be changed or reset. A member who loses theirs is moved out and invited under a new name. A lost steward is replaced by starting the server with a new `STEWARD_NAME`, which is a handover too, even in a full house. The old steward stays a member until they're moved out.
- A house has at most 500 members, 500 unused invitations and 200 chores. Days away are within 731 days of today, and a chore's first day within the next 366.
