# Chores With Rising Rewards

This is a job board for one cooperative house, as a JSON service over HTTP. It's for a house where everyone volunteers to water the plants and nobody cleans the drains. Work is paid in points. A chore's reward climbs until someone claims it, and past claims set what it starts at next time. Each member owes a share of the month's points, by their days at home, and whoever is furthest behind is given what nobody claims.

One member is the *steward*, who invites the others, keeps the list of chores and closes each month.

## Running it

    stet build
    STEWARD_NAME=sam STEWARD_PASSWORD='a long password' TIME_ZONE=UTC tmp/main

The steward's account is made at the first start. For real use, set `TIME_ZONE` to the house's, such as `Europe/Berlin`. `HOST`, `PORT` and `DATA` default to 127.0.0.1, 8080 and the folder data/.

Paste this into another shell. Sam invites Ann, sets the month's pool to 900 points and adds a chore. Ann does it, and Sam confirms her work.

```sh
api() { token=$1 route=$2; shift 2; curl -s -w '\n' "127.0.0.1:8080$route" -H "Authorization: Bearer $token" "$@"; }
field() { grep -o "\"$1\":\"[^\"]*" | head -1 | cut -d'"' -f4; }

sam=$(curl -s 127.0.0.1:8080/login --json '{"name":"sam","password":"a long password"}' | field token)
code=$(api $sam /invitations -X POST | field invitation)
ann=$(curl -s 127.0.0.1:8080/join --json '{"name":"ann","password":"her own password","invitation":"'$code'"}' | field token)

api $sam /pool -X PUT --json '{"points":900}'
api $sam /chores --json '{"name":"Drains","effort":5,"every_days":31,"first_day":"'$(date -u +%F)'"}'
sleep 2
job=$(api $ann /board | field id)
api $ann /jobs/$job/claim -X POST
api $ann /jobs/$job/done -X POST
api $sam /jobs/$job/confirm -X POST
api $sam /balances
```

It prints the new chore, and then its job three times, with a `status` of `held`, `reported` and `confirmed`. The `reward` is 900, since this is the month's only job and Ann claimed it at once. The last line has the balances. Each of them has a `share` of 450, and Ann has `earned` 900, so her `standing` is 450 and Sam's is −450.

## How a job gets done

A *chore* is something that keeps needing to be done. Each day on which it's due is a *turn*, and each turn is posted on the board as a *job*.

1. **It's posted.** A chore goes on the board at midnight, every `every_days` from its `first_day`. It waits while its newest job is open or held, and the turns that pass meanwhile don't pile up. Once that job is reported done, the next turn is the first after that day, whether or not the work has been confirmed.
2. **Its reward climbs.** The reward rises evenly from its *start* to its *top*, which is three times as much, over `hours_until_urgent`. It stands still while someone holds the job.
3. **Someone claims it.** A claim fixes your reward, and gives you `hours_to_finish`. You can drop the job, and running out of time counts as a drop. If you get a dropped job back, it's at your first reward.
4. **Or it's assigned.** A job that's open `hours_until_urgent` after posting is a *leftover*. It goes to whoever is at home and furthest behind, which means the lowest standing once all their pending work from any month is added. It pays them its top reward, however long others held it, unless they've had it before and so get their own first reward. If they drop it or run out of time, they're passed over until the others at home have been assigned it as often.
5. **Its worker reports it done.** It stays on the board until a housemate judges it, and reports can be judged in any order. A job that's held or reported counts as its worker's *pending* work.
6. **A housemate confirms it, or sends it back.** Confirming pays the worker. A job that's sent back returns to its worker. If a newer job has replaced it, it never reopens: it's withdrawn, and pays nothing, if its worker drops it, runs out of time or moves out.

### Handing a job over

If a housemate says that they'll do a job that you hold, offer it to them by their `id` from `GET /members`, and have them accept it. Both routes return the job. Here Ann holds a job, and offers it to Sam.

```sh
api $ann /jobs/JOB_ID/offer --json '{"to":"SAMS_ID"}'
api $sam /jobs/JOB_ID/accept -X POST
```

Until they accept, it's still yours, and shows `offered_to` and `offered_reward`, which is what they'd get by accepting. A later offer replaces that one, and `{}` withdraws it. It also ends if you report or lose the job, or they move out.

They can accept even if they're away. They step into your place, with the same `reward` and `finish_by`, and `held_because` is `handed_over`. It's then theirs to report, drop or offer on, and you may judge their report. Accepting doesn't count as being assigned the job.

**Someone who has had the job before gets their own first reward back,** whether that's lower or higher than yours. Otherwise they could drop a job, and have a friend hand it back for more. So before you accept, look at `offered_reward` and not at `reward`.

A refusal changes nothing. An offer with a malformed body is 400, and otherwise it's the first of these that applies: 404 for an unknown job, 409 `not_held`, 403 `not_yours`, and 400 if `to` isn't another current member. Accepting gives 404 for an unknown job, and 409 `not_offered` for one that isn't on offer to you.

## What a job starts at

Each chore has a *value*, which begins at the steward's guess of its `effort`. The month's *plan* lists every turn, and rescales the values so that those turns' starts add up to exactly the *pool*. The pool is 10,000 points until the steward sets it. A job takes its start from the plan as it stands when it's posted.

The house learns the values from the jobs that are confirmed, in two ways. Time in someone's hands counts toward neither.

- **Lessons.** A job's *lesson* raises its chore's value if the reward had to climb further than is usual in the house, and lowers it if it climbed less. A job that had to be assigned never lowers it. A job gives no lesson if another of its chore's jobs has given one since it was posted.
- **Catching up.** A chore with a *run* of assigned jobs catches up with the *dearest*, which is the chore with the highest value for its effort. When its second assigned job in a row is confirmed, its value doubles, but not past the dearest. From the third on, each makes it level with the dearest. If the lesson gives more, it gets that.

When the steward adds, changes or removes a chore, or sets the pool, today's jobs are *repriced*. Each open job that was posted today and has never been taken gets the start that the plan now gives its chore for today. A job that's taken before the list is finished keeps its start, as does one from an earlier day, so the starts that are really posted needn't add up to the pool.

If a chore's `every_days` changes after its newest job was reported, its next turn is the first on the new spacing after the day of that report. If that's today or past, one job is posted at once, as it is after an outage.

### The limits of catching up

- It happens only when one of the chore's own jobs is confirmed, and doesn't change a job that's already posted. A chore that's still rising can pull ahead in between.
- Only time on the board counts. If the job had climbed halfway when its worker first took it, the chore closes half of the gap, and if it hadn't climbed, none. So a chore that's always sat on can take more than three jobs, or never catch up.
- A job that wasn't assigned ends the run. A chore that's always claimed, however late, is taken to pay enough, and isn't made level. So if monthly Drains and daily Dishes both go after 36 hours whatever they pay, the Drains stay at about half of the Dishes. That looks just like a house whose values have settled.
- It can overshoot. A frequent chore catches up with a rare one even if that's dear for good reason. About eight days in which nobody claims the daily Dishes make them level with the Drains, and it takes claims to bring them down again.
- With a pool so small that even top rewards fall short of what the house asks, values don't settle, so raise the pool.
- No value goes above 10,000, on the scale of `effort`.

## Balance or standing?

**Watch your `standing`.** It says whether you're doing your part, it decides who gets the leftovers, and it follows you into the next month.

- `balance` is `earned` − `share`, where `share` is your part of the month's pool, by your days at home. It starts again each month. Rewards climb, so a house usually earns more than its pool, and your balance can be positive while you do less than your part.
- `standing` is `brought_forward` + `earned` − `fair_share`, where `fair_share` is your part of all that the house has really earned this month. Below 0, others have been doing your part. It falls when a housemate's work is confirmed, and the house's standings always add up to 0.

Say that three members share a pool of 900, and Ann earns 1,400, Bo 400 and Sam nothing. Bo's balance is 100, but a fair share is 600, so his standing is −200.

`carried_forward` is next month's `brought_forward`. It's your standing, unless someone has moved out or been cleared. They carry 0, and their standings are divided among the rest by days at home. Whoever moved in that month takes no part, unless all of the rest did. Until a reply says `"closed": true`, its figures can still change.

## Ending a month

Once a month is over, the steward closes it, and its figures never change again. Nothing closes by itself, months close in order, and none can be reopened. Standings are carried forward either way.

1. Have housemates confirm or send back every job that was reported in that month. `GET /board` shows them as `reported`, with their `done_on`.
2. Correct anyone's days away, which can't be done afterward.
3. Check the figures, and close the month. The reply is its final balances.

```sh
api $sam '/balances?month=2027-03'
api $sam /months/2027-03/close -X POST
```

To let members start afresh, perhaps because they've paid a fine or the term has ended, close it with their `member` ids instead:

```sh
api $sam /months/2027-03/close --json '{"clear":["MEMBER_ID"]}'
```

A refusal changes nothing. A malformed month or body is 400, and otherwise it's the first of these that applies: 404 for a month before the house opened, 409 `already_closed`, `month_not_over`, `earlier_month_open` or `unconfirmed_work`, and 400 if someone to be cleared isn't in that month's balances.

## Routes

All but the first three need `Authorization: Bearer TOKEN`. Those marked † take `?month=2027-03`, and default to this month. An error is `{"error": CODE, "message": TEXT}`.

| Route | Who | What it does |
|-|-|-|
| `GET /healthz` | anyone | Answers 200 while the server is up |
| `POST /login` | anyone | Takes `name` and `password`, and returns a `token` |
| `POST /join` | anyone | Does the same for a newcomer, who also sends an `invitation` |
| `POST /logout` | members | Ends the session |
| `GET /board` | members | Lists the open, held and reported jobs, with each chore's oldest first. An open one's `reward` is what you'd get now |
| `GET /jobs`, `GET /jobs/:id` | members | Lists all jobs, newest first, or shows one. Page with `?limit=` (1 to 200, and 50 by default) and `?from=`, which takes the last page's `next` |
| `POST /jobs/:id/claim` | members | Takes an open job |
| `POST /jobs/:id/drop`, `…/done` | its holder | Gives it up, or reports it done |
| `POST /jobs/:id/offer` | its holder | Offers it `to` another current member, by id, in place of any earlier offer. `{}` withdraws the offer |
| `POST /jobs/:id/accept` | whoever it's offered to | Takes it over from its holder |
| `POST /jobs/:id/confirm`, `…/send-back` | other members | Pays for reported work, or returns it to its worker |
| `GET /me/balance` † | members | Shows your `days_at_home`, `share`, `earned`, `pending`, `balance`, `fair_share`, `brought_forward`, `standing` and `carried_forward`, and whether the month is `closed` |
| `GET /chores`, `GET /plan` † | members | Lists the chores, or each turn's starting reward at today's values |
| `GET /members`, `GET /members/:id/away` † | members | Lists everyone who has lived here, or one member's days away |
| `POST /members/:id/away`, `…/home` | that member, steward | Marks `first_day` to `last_day`, inclusive. Only the steward can change past days, and any day in a closed month gives 409 `month_closed` |
| `GET /balances` † | steward | Shows everyone's balances, and whether the month is `closed` |
| `POST /months/:month/close` | steward | Closes a month, and returns its balances. Optionally takes `clear`, a list of members |
| `PUT /pool` | steward | Sets `points`, from this month on |
| `POST /chores` | steward | Takes `name`, `effort` (1 to 100), `every_days` (1 to 366), and optionally `hours_until_urgent` (48), `hours_to_finish` (24) and `first_day` (tomorrow) |
| `PATCH /chores/:id`, `DELETE /chores/:id` | steward | Changes any of those but `first_day`, or removes the chore |
| `POST /invitations`, `DELETE /invitations` | steward | Makes a code that works once within a week, or withdraws them all |
| `POST /members/:id/move-out` | steward | Ends their access, and their share from today |
| `POST /members/:id/make-steward` | steward | Makes them the only steward |

## Watch out for these

- **A chore that's urgent before anyone wakes takes over the pool.** Jobs are posted at midnight, and the night counts toward their climb. With `hours_until_urgent` at 6, say, a chore is always assigned, so it keeps gaining value while those that people claim lose theirs. Give every chore enough hours for someone to claim it.
- **A clock that was ahead can silence a chore.** A job that was posted meanwhile doesn't climb, and no later turn is posted, until the real time gets there. Remove the chore and add it again.
- **A huge backlog of unconfirmed work stops the board, the balances and closing.** Nothing limits how much can await confirmation, and those read all of it. Measured by hand, 73,000 reported jobs (200 daily chores, unconfirmed for a year) take half a second to list. At five times that, `GET /board`, `GET /balances` and `GET /me/balance` pass a request's memory limit and answer 507, and closing a month answers 413. Jobs can still be found through `GET /jobs` and confirmed.

## Upgrading

The server opens data that was saved by any *earlier version*, meaning an older build of this program. Going back to that version can take a backup, so make one first. A new house can skip the rest of this section.

- Standings run from the month in which the house opened, even if the version that it ran then had none.
- The oldest versions made a chore wait until its job was confirmed. A chore that they left waiting on a reported job comes round again when the server starts.
- **Data from the very first version can have two stewards.** That version left the old steward in office when it was started with a new `STEWARD_NAME`. To cure it, the one who should stay calls `POST /members/:id/make-steward` with their own id.

## What's proved, and what's tested

`stet prove --thorough` checks the proofs, and `stet test --thorough --scripts` runs the tests.

The proofs trust the library's store, sign-in, dates and division of points. They take the time and the house's day as given, and cover calls that don't panic. For every rule below, three things are only tested: that each route does the action that it's named for, that its reply or refusal is the right one, and that things still work after a crash or a disk fault, or when members act at once.

### Proved for every route and timer

No request, and nothing that the server does by itself, can break these rules.

- **Rewards.** You're paid the reward at which you first took a job, even if you drop it and get it back. Once anyone has taken a job, its start never changes.
- **Claims.** Nobody else can claim a job for you. A claim fixes the reward that the job has for you at that moment. Nobody can claim a job that's due to be assigned. It's only tested that a job falls due `hours_until_urgent` after posting.
- **Holding a job.** Only someone who lives here is given a job. It stays yours until you drop it, hand it over, report it, run out of time or move out, and only you can report it. It's only tested that your time is `hours_to_finish`, and that you do lose the job if you're late or move out.
- **Handovers.** A job is handed over only when its holder has offered it to another current member, and that member accepts. An offer ends when its holder reports or loses the job. A handover keeps `finish_by`, and doesn't count as an assignment. The new holder gets the old holder's reward, or their own first one if they've had the job before. It's only tested that the offer goes to the member whom you named, and ends when they move out.
- **Pay.** A job is confirmed only once, after it's reported, by a current member other than its worker. Your earnings for a month are the sum of your confirmed rewards for it. It's only tested that a report is dated on the right day.
- **Members.** Everyone who has lived here stays on record, and their days of moving in and out never change once set. It's only tested that the right days are recorded for a move or an absence.
- **Posting.** Only a chore's newest job is ever opened, and no newer one is posted while it's open or held. A chore waits only during that time, and has a next turn as soon as the job is reported. It's only tested that this turn is the right one and is posted on time, and that an older job is withdrawn when its worker loses it.
- **Closed months.** A closed month's figures, days away, pool and earnings never change. A month closes only when all the work reported in it has been judged, and every later report and move is dated after it. It's only tested that months close in order from the house's first, and that a report or a move is dated no later than it has to be.

### Proved of the calculations

These are proved of the code that works out each answer. It's only tested that the routes and timers give that code the right month, chores and day.

- **Climbing.** If you haven't had a job before, its reward is between its start and three times that, or between 0 and 2 if it starts at 0. The formula for the climb begins at the start, never falls, and ends at the top. It's only tested that a job's reward follows that formula, evenly, by the time that it has waited.
- **Turns.** A chore's next turn is the first that's due after a given day, and after the day on which its newest job was posted. Confirming a job never moves a turn. It's only tested that no turn is posted twice.
- **The plan.** A month's plan has every turn that's due in it, and no others. If it has any, their starts add up exactly to the pool, in proportion to the chores' values. Repricing a job changes only its start. It's only tested that jobs are posted at the plan's starts, and that the right jobs are repriced to them.
- **Lessons.** The formula for a lesson never raises a value after a quicker claim than usual, or lowers it after a slower one. Confirming a job that had to be assigned never lowers its chore's value, and confirming one that was posted at another `effort` leaves the value alone. It's only tested that the right claim is used, that "usual" is worked out rightly, that values do move and settle at what the house asks, and that a new `effort` gives the right value.
- **Late confirmations.** When a lesson changes a chore's value, the chore remembers which job was then its newest. That job and older ones can change the value again only by adding to a run of assigned jobs. It's only tested that the chore goes on remembering this, and that it applies to just the jobs that had been posted by then.
- **Catching up.** Each assigned job that's confirmed at its chore's current `effort` adds to the run. From the third on, if the job had climbed to the top when its worker first took it, the chore's value ends up at least level with every other's, for their efforts, or at its limit. The formula for catching up never goes past the dearest, and adds nothing for a lone assignment or a job that hadn't climbed. It's only tested that the second job doubles the value, that part of the climb closes that part of the gap, and that a run ends when it should.
- **Accepting a job.** Accepting fixes exactly the reward that's worked out for the offer at that moment. It's only tested that every reply shows that reward as `offered_reward`.
- **Leftovers.** A leftover goes to a current member who's at home, if there is one. Of those at home who have been assigned that job least, it's the one with the lowest standing plus pending work. It pays the top reward, or their own first one if they've had the job before. A job whose time has run out isn't anyone's pending work. It's only tested that a job is assigned when it's urgent and not before, that assignments are counted rightly, and that a tie goes to the right member.
- **Balances.** An open month's balances list, once each, everyone who lived here for a day of it, has points in it or brings any forward. Their days at home, earnings and pending points match the records, so no confirmed work is left out. A balance is earnings less the share. It's only tested that nobody else is listed.
- **Shares.** Shares add up exactly to the pool, and each is within a point of its exact part by days at home. Someone with no days at home owes nothing, and if that's everyone, the pool is 0. Otherwise it's the last one set for that month or before. It's only tested that the points left over by rounding go to the right members, and that a new pool is set for the current month.
- **Standings.** A standing is what's brought forward, plus earnings, less the fair share. A fair share is within a point of its exact part of the month's earnings, or is your own earnings if nobody was at home. In every month, the standings add up to 0.
- **Carrying forward.** What's carried forward adds up to 0, and leavers and cleared members carry 0. Someone who moved in that month and stays carries just their own standing, if anyone who came earlier stays too. What you carry out of one month is exactly what you bring into the next. That rests on a closed month's members still being on record, which is checked on every call. It's only tested that what leavers and cleared members leave behind is divided rightly, that everyone otherwise carries just their own standing, and that nothing is carried out of the months before the house opened.
- **Closing.** A month closes only once it's over. Closing saves figures that follow all the rules above, and the month shows just those from then on.

### The wider tests

- **The rules together.** src/long_run.tests runs the real server through 100 days of random claims, drops, handovers, timeouts, absences, moves, pools, changed chores, closings and crashes, from up to 128 seeds. After each event, the board, every assignment and the balances have to match a plain model. The model takes each turn's start from the server's plan, so it doesn't check what's learned. Its date never goes back, which src/closing.tests tries.
- **Settling.** src/settling.tests runs the server for 32 weeks, with assignments and skipped turns, and again with three weeks in which nobody claims. src/catching_up.tests runs it for over a year with chores that are always assigned, and tries catching up in randomly drawn houses.
- **Access.** src/main.tests checks who may use each route, and that a leaver may use none. Other tests check that there's one steward, that a stranger can't tell who lives here, and that invitation codes and passwords reach neither the log nor the disk.
- **Size.** test/largest_house.py runs the built server with 500 members and 200 chores, reprices the whole board, hands every job over and respaces every chore. test/five_years.py gives it 500 rooms that change hands every year and five years of open months, requires balances and the average assignment to take under a second, and then closes every month. Balances and an assignment each take about 0.2 s. Neither script builds up unconfirmed work.
- **Old data.** src/upgrade.tests starts the server on data that an earlier version wrote, and checks that their chores keep coming round, with no turn posted twice. src/catching_up.tests starts it on a house that was left with an underpriced chore.

NOTES.md lists the rules that must always hold, and the smaller ones that this page leaves out.
