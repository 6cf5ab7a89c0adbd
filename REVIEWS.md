# Reviews

## 2027-01-09, after handovers were added (29fe1fd)

**No bug found.** Six gaps that could hurt a member are listed below, for the owner to decide.

### What was tried

On the built server:

- README.md's example. Odd names, malformed bodies, the edges of each date limit, the months 0000-01 and 9999-12, and paging.
- 150 races of accepting against offering again and dropping, eight confirmations at once, and a repeated `Idempotency-Key`. Each job had one holder, and was paid once.
- Restarts with `STEWARD_NAME` set to a former steward, a leaver, a member and a new name. There was always one steward.
- A crash, a second server on the same data, data behind a link, and a journal cut short. The second server was refused, and the cut was reported.
- 500 members, 499 of them away for the longest time allowed, with 200 chores and one job handed on 498 times. Its reward and `finish_by` stayed, reads took under 0.1 s, and a restart took 0.7 s.

On a simulated clock: handing over a job that was sent back, replaced by a newer one, and then lost its chore, across a month's closing and a move out. Also days whose midnight is skipped, and the cases below.

### For the owner to decide

Each of these was seen, and follows from README.md or NOTES.md. Unless it says otherwise, Sam (the steward), Ann and Bo share a pool of 900, and Drains is posted at 900 with the default hours.

1. **A handover can pay half of what the job showed.** Ann claims at 900 and drops. Bo claims at 1,800 and offers it to her. She sees `reward` 1,800, accepts, and gets 900. If she offers it on to Sam, he gets 900 too. The ticket says "the same `reward`", but that would break the spec's rule on drops (the open question in NOTES.md). Should the job show her what she'd get before she accepts?
2. **A clock that's briefly ahead can silence a chore.** With daily Dishes, set the clock a year ahead for a few seconds, and then correct it. The job that was posted meanwhile hadn't climbed or been assigned five days later. Once it was done, no other came in the next month, since the next turn is a year off. Nothing warns of it, and the steward would have to remove the chore and add it again. Should a posting that's far in the future still count?
3. **Sitting on a job makes someone else do it cheaply.** Ann claims Drains at once, and drops and reclaims it every 23 hours. At her third drop, 21 hours after it became urgent, it's assigned to Sam for 900. Had she left it alone he'd have had 2,700, and it costs her nothing. Should an assignee get the full climb?
4. **Whoever is furthest behind can dodge a leftover for free.** Ann is lowest. She marks today away an hour before a job falls due, and home again afterward. It goes to Sam, and she still has 31 days at home. Should a day that has passed someone over be theirs to change back?
5. **A wrong pool can't be undone once a job is taken.** Sam sets the pool to 900,000, claims and reports Drains, and sets it back to 900. Ann confirms it. Shares are 300 each, but standings are 600,000, −300,000 and −300,000, and they carry forward unless members are cleared at a closing. A slip or a dishonest steward could do this. Should a large change of pool wait for the next month?
6. **A late send-back can wipe out pay while its worker can't respond.** Ann reports daily Dishes. Twenty days later Sam sends it back, and the server is then down for 25 hours. At the restart the job is withdrawn, and pays nothing. Should an outage stop that clock?

## 2027-01-09, a second look, where the first didn't go (a077e12)

**One bug found,** in what's learned. Six more gaps for the owner follow it.

### Bug: a chore that nobody will take can lose over half its start, for good

**Input.** On a simulated clock, Sam and Ann open a house on 1 March 2027, with the default pool. Sam adds Dishes (daily) and then Drains (every 30 days), both with effort 5, the default hours and the default first day. Nobody claims anything. Each job is assigned at three times its start, and is reported and confirmed at once.

**Right answer.** The two keep about the same start, 323. Every job climbed exactly as far as every other. SPEC.md learns values "from how quickly each chore goes", and README.md raises one only if it climbed "further than is usual in the house". The name of a test in src/learning.tests also says that "a chore doesn't end up dearer just by coming round more often".

**What it did.** Drains was posted at 323 on 2 March, and at 136 on 1 April. From then until the run ended a year on, the plan for June 2027 had Dishes at 329 and Drains at 135. So whoever is made to do the drains gets 41% of what the dishes pay.

Two variations went wrong too:

- Ann claims each Dishes after 36 hours, and Drains is still always assigned. Drains is now plainly the less wanted, but its start falls from 323 to 177, and it doesn't pass Dishes until the end of September.
- Nobody claims, and both chores come every 30 days, so only their order differs. They begin at 5,000 each. A year later Dishes, which is always confirmed first, is at 6,245, and Drains is at 3,755.

The owner's case 4 in an earlier ticket (5b21773) does have a chore rise twice on equal climbs. But no other chore has been posted there.

### What else was tried, and was right

On the built server:

- An hour on the real clock, with a crash halfway. Midnight's turns were posted on time. Claimed, sent-back and handed-over jobs timed out, and five leftovers went to the right members, one of them while it was being claimed and dropped.
- Data written by four earlier versions (81d7048, abf49f9, f09002c and f5aea93), each alone and all in turn, with jobs in every state, removed chores and a leaver.
- 150 jobs claimed, reported and confirmed with retries, while the pool kept changing and the server was killed 13 times. Each paid its claimed reward, once.
- Requests whose sender lost the office or moved out while the body was arriving, 100 races to hand over the office, six people joining with one code, and odd bodies for changing a chore and offering a job.
- 73,000 reported jobs, and 200 leftovers due at once. They were all assigned within 32 s, and other writes took under 0.2 s.

### For the owner to decide

Each of these was seen. They're numbered on from the first review's, and 7 to 10 were on a simulated clock.

7. **A chore that's urgent before anyone wakes takes the pool.** Dishes and Cat are daily, and Drains is every 30 days, all with effort 5. Cat has `hours_until_urgent` 6. Ann does everything at 08:00, so Cat has always been assigned by then. In two weeks Cat goes from 164 to 326, Dishes from 164 to 6, and Drains from 163 to 51. Should hours at night count toward a climb?
8. **Someone can send finished work back, and be paid for it themselves.** Ann reports Drains at 900, and goes away for four days. Bo sends it back the next night. Her 24 hours run out, he claims and reports it, and Sam confirms. Bo earns 900 and Ann nothing, and the job no longer shows that she had it. Should that clock wait until she's home?
9. **A newcomer can inherit all of a leaver's debt.** Sam, Ann and Bo bring −600, 1,200 and −600 into April. Sam and Ann are away all month, Bo moves out on the 1st, and Cy joins on the 30th. Cy carries −600 for her one day, and the other two take none of it. Should it go to those who lived here when it arose?
10. **Making a chore more frequent can skip a month.** Drains comes every 31 days, was done on 1 March, and is due on 1 April. On 31 March Sam changes that to 30. The plan then shows a turn for today, but none is posted until 30 April. Should a turn that the change makes due today, or overdue, be posted at once?
11. **The first version's data can still have two stewards.** Replace Sam by a new `STEWARD_NAME` under 81d7048, which left him in office, and then upgrade. Both are stewards, and moving Sam out gives 403. It's cured if the new one calls `make-steward` on themselves, but nothing says so. Does any house have such data?
12. **At README.md's limit of 365,000 reported jobs, more fails than it says.** `GET /me/balance` gives 507 too, closing a month gives 413 where `unconfirmed_work` is due, and each assignment takes over a second. Confirming still works. Is a limit on unconfirmed work still unwanted?
