# Notes

README.md explains the terms and gives the main rules.

## Rules that must always hold

1. I'm paid the reward at which I took a job, whatever changes afterward. Once anyone has taken a job, its start never changes either.
2. If I drop a job, I can never earn more by getting it back later.
3. Our shares add up exactly to the month's pool, in proportion to our days at home.
4. Work is paid once, and only after a housemate other than the worker confirms it. All of it shows in its month's balances.
5. The starts in a month's plan add up to its pool, whatever has been learned about the chores.
6. An urgent leftover goes to whoever is furthest behind, and never to someone who is away. It passes someone over only if it has already been assigned to them. If they've never had it, it pays its top reward.
7. A job that I hold stays mine until I give it up, report it, run out of time or move out.
8. A job is handed over only when its holder and the housemate have both agreed. That never buys more time to finish it, and pays exactly the `offered_reward` that it showed.
9. No turn is posted twice, even if `TIME_ZONE` changes or the clock is set back.
10. A chore never waits for a confirmation, and only its newest job is ever open.
11. Chores that keep having to be assigned don't stay cheaper for coming round less often, or being confirmed later.
12. In every month the standings add up to exactly 0, and so does what's carried forward. What I carry out of one month is exactly what I bring into the next.
13. Once a month is closed, nothing in its balances ever changes.
14. The house has one steward.

## Other rules

### Chores and posting

- New terms apply from a chore's next job. A repriced job keeps its other terms, its wait and the moment when it's urgent, and a job isn't repriced if its chore has no turn today.
- A new `every_days` counts from `first_day`. If the chore awaits a turn and has no report on record, that turn is the first on the new spacing after today, unless it's already due. That includes a chore whose last job was confirmed under a version that didn't record a chore's newest job.
- A newest job that's sent back makes its chore wait again. An older one doesn't affect posting.
- Removing a chore withdraws its open job. Someone who has taken the job can still finish it and be paid. A withdrawn job shows its start, and a `reward` of 0.

### Holding a job

- A drop binds that job only, and not the chore's next turn.
- A report counts until the job has been taken back, but an offer can't be accepted once the holder's time has run out. An outage doesn't stop that clock.
- Work counts in the month in which it was last reported done, even if it's confirmed later. Nothing is confirmed automatically.
- A job that's sent back gives its worker a fresh `hours_to_finish`, at the same reward.
- The steward can't take a job from its worker. Repeated false reports are for the house meeting.
- A holder can offer a job however they came by it. `"to": null` withdraws an offer, as `{}` does. No body at all, or an unknown field, is malformed.

### Leftovers

- A tie for furthest behind goes to whoever is first in the list of members.
- An assignment can be refused without penalty, and members are trusted about today's absence.
- A job that's due to be assigned can't be claimed, even by someone who has just dropped it. If nobody is at home, it stays open and is tried again each hour. Between those tries it can be claimed, and pays by the climb like any other.

### Learning

- A chore learns from the climb at which its worker's own first reward was fixed, even if they got that reward by a handover.
- A lesson never takes a chore's value below a tenth of its effort.
- A run of assigned jobs goes by the order of confirming, and a job that gives no lesson still adds to it or ends it. A job counts as assigned if it ever was, whoever did it in the end. Jobs that were confirmed under a version with no catching up aren't part of a run.
- A new chore, or a new `effort`, is valued at the other chores' average for its effort, over all their turns, and never below the effort itself.
- A new `effort` replaces what was learned, and ends the run. Nothing is learned from a job that was posted at the old one, even if it was repriced.

### Balances and closing

- Points are whole. Those left over by rounding go to whoever lost the most by it. A job whose start rounds to 0 still climbs to 2.
- The steward owes a share like anyone else. The day of joining is a day at home, and the day of moving out isn't.
- The house opened in the earliest month in which anyone moved in. If that was partway through, the whole pool is shared over what's left of it, unless the steward sets a smaller one.
- Someone counts as a leaver if they've moved out by the month's last day. What leavers and cleared members leave behind is divided equally if none of those who take a part has any days at home. A negative total is divided as if positive, and then subtracted.
- Marking days away or home is refused whole if any of them is in a closed month. Someone who may not mark those days at all gets 403, and days that are too far off get 400.
- A closing's body with an unknown field is malformed.

### When the clock or `TIME_ZONE` changes

- A chore's next turn is after the day of its report, as that's recorded. If the house's date has gone back, it's also after the day on which that job was posted.
- After `TIME_ZONE` moves east, each chore's next turn is still posted at the old midnight.
- If the house's date goes back into a closed month, or to before one, any report, joining, moving out or new pool is recorded as of the first day after the closed months. A held job is pending in that day's month, and leftovers go by that month's standings. Who's at home, and the default for `?month=`, still go by the house's date.

### Members

- A leaver's held jobs go back on the board, unless a newer job has replaced them, and their reported work can still be confirmed. Their name stays taken, and asking for a name that's taken doesn't use up an invitation.
- A steward has to appoint another before moving out. Any appointment withdraws all invitations, even if the steward appoints themselves.
- Passwords can't be changed or reset. A member who loses theirs is moved out and invited under a new name. A lost steward is replaced by starting the server with a new `STEWARD_NAME`, which is an appointment too, even in a full house. The old steward stays a member until they're moved out.

### Limits

- A house has at most 500 members, 500 unused invitations and 200 chores. An invitation that has expired doesn't count.
- Days away are within 731 days of today, and a chore's first day is today or within the next 366.
