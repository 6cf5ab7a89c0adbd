# Reviews

## 2027-01-09, after handovers were added (29fe1fd)

**No bug found.** Six gaps that could hurt a member are listed below, for the owner to decide.

### What was tried

On the built server:

- README.md's example. Odd names, malformed bodies, the edges of each date limit, the months 0000-01 and 9999-12, and paging.
- 150 races of accepting against offering again and dropping, eight confirmations at once, and a repeated `Idempotency-Key`. Each job had one holder, and was paid once.
- Restarts with `STEWARD_NAME` set to a former steward, a leaver, a member and a new name. There was always one steward.
- A crash, a second server on the same data, data behind a link, and a journal cut short. The second server was refused, and the cut was reported.
- 500 members, 499 of them away for the longest time allowed, with 200 chores and one job handed on 498 times. Its reward and `finish_by` stayed, reads took under 0.1 s, and a restart took 0.7 s.

On a simulated clock: handing over a job that was sent back, replaced by a newer one, and then lost its chore, across a month's closing and a move out. Also days whose midnight is skipped, and the cases below.

### For the owner to decide

Each of these was seen, and follows from README.md or NOTES.md. Unless it says otherwise, Sam (the steward), Ann and Bo share a pool of 900, and Drains is posted at 900 with the default hours.

1. **A handover can pay half of what the job showed.** Ann claims at 900 and drops. Bo claims at 1,800 and offers it to her. She sees `reward` 1,800, accepts, and gets 900. If she offers it on to Sam, he gets 900 too. The ticket says "the same `reward`", but that would break the spec's rule on drops (the open question in NOTES.md). Should the job show her what she'd get before she accepts?
2. **A clock that's briefly ahead can silence a chore.** With daily Dishes, set the clock a year ahead for a few seconds, and then correct it. The job that was posted meanwhile hadn't climbed or been assigned five days later. Once it was done, no other came in the next month, since the next turn is a year off. Nothing warns of it, and the steward would have to remove the chore and add it again. Should a posting that's far in the future still count?
3. **Sitting on a job makes someone else do it cheaply.** Ann claims Drains at once, and drops and reclaims it every 23 hours. At her third drop, 21 hours after it became urgent, it's assigned to Sam for 900. Had she left it alone he'd have had 2,700, and it costs her nothing. Should an assignee get the full climb?
4. **Whoever is furthest behind can dodge a leftover for free.** Ann is lowest. She marks today away an hour before a job falls due, and home again afterward. It goes to Sam, and she still has 31 days at home. Should a day that has passed someone over be theirs to change back?
5. **A wrong pool can't be undone once a job is taken.** Sam sets the pool to 900,000, claims and reports Drains, and sets it back to 900. Ann confirms it. Shares are 300 each, but standings are 600,000, −300,000 and −300,000, and they carry forward unless members are cleared at a closing. A slip or a dishonest steward could do this. Should a large change of pool wait for the next month?
6. **A late send-back can wipe out pay while its worker can't respond.** Ann reports daily Dishes. Twenty days later Sam sends it back, and the server is then down for 25 hours. At the restart the job is withdrawn, and pays nothing. Should an outage stop that clock?
