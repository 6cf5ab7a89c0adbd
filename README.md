# Chores With Rising Rewards

A job board for one cooperative house, as a JSON service over HTTP. A chore's reward climbs until someone claims it, and past claims set what it starts at next time. Each member owes a share of the month's points, by their days at home, and carries their standing from one month to the next.

## Running it

    stet build
    STEWARD_NAME=sam STEWARD_PASSWORD='a long password' TIME_ZONE=UTC tmp/main

The steward's account is made at the first start. Set `TIME_ZONE` to the house's, such as `Europe/Berlin`. `HOST`, `PORT` and `DATA` default to 127.0.0.1, 8080 and the folder data/. It opens an earlier version's data, but going back to that version takes a backup.

In another shell, Sam invites Ann and adds two chores. Ann does one, and Sam confirms it.

```sh
api() { token=$1 route=$2; shift 2; curl -s "127.0.0.1:8080$route" -H "Authorization: Bearer $token" "$@"; }
field() { grep -o "\"$1\":\"[^\"]*" | head -1 | cut -d'"' -f4; }

sam=$(curl -s 127.0.0.1:8080/login --json '{"name":"sam","password":"a long password"}' | field token)
code=$(api $sam /invitations -X POST | field invitation)
ann=$(curl -s 127.0.0.1:8080/join --json '{"name":"ann","password":"her own password","invitation":"'$code'"}' | field token)

api $sam /chores --json '{"name":"Dishes","effort":2,"every_days":1,"hours_until_urgent":20}'
api $sam /chores --json '{"name":"Drains","effort":5,"every_days":14,"first_day":"'$(date -u +%F)'"}'
sleep 1
job=$(api $ann /board | field id)
api $ann /jobs/$job/claim -X POST
api $ann /jobs/$job/done -X POST
api $sam /jobs/$job/confirm -X POST
api $sam /balances
```

## Handing a job over

If a housemate says that they'll do a job that you hold, offer it to them by their `id` from `GET /members`, and have them accept it. Both routes return the job.

```sh
api $ann /jobs/$job/offer --json '{"to":"MEMBER_ID"}'
api $sam /jobs/$job/accept -X POST
```

Until they accept, it's still yours, and shows `offered_to` and `offered_reward`, which is what they'd get by accepting. A later offer replaces that one, and `{}` withdraws it. It also ends if you report or lose the job, or they move out.

They can accept even if they're away. They step into your place, with the same `reward` and `finish_by`, and `held_because` is `handed_over`. It's then theirs to report, drop or offer on, and you may judge their report. Accepting doesn't count as being assigned the job, and the chore learns from the climb at which the reward was fixed.

**Someone who has had the job before gets their own first reward back,** whether that's lower or higher than yours. Otherwise they could drop a job, and have a friend hand it back for more. So before you accept, look at `offered_reward` and not at `reward`.

A refusal changes nothing. An offer with a malformed body is 400, and otherwise it's the first of these that applies: 404 for an unknown job, 409 `not_held`, 403 `not_yours`, and 400 if `to` isn't another current member. Accepting gives 404 for an unknown job, and 409 `not_offered` for one that isn't on offer to you.

## Balance or standing?

**Watch your `standing`.** It says whether you're doing your part, it decides who gets the leftovers, and it follows you into the next month.

- `balance` is `earned` − `share`, where `share` is your part of the month's pool. It starts again each month. Rewards climb, so a house usually earns more than its pool, and your balance can be positive while you do less than your part.
- `standing` is `brought_forward` + `earned` − `fair_share`, where `fair_share` is your part of all that the house has really earned this month. Below 0, others have been doing your part. It falls when a housemate's work is confirmed, and the house's standings always add up to 0.

Say that three members share a pool of 900, and Ann earns 1,400, Bo 400 and Sam nothing. Bo's balance is 100, but a fair share is 600, so his standing is −200.

`carried_forward` is next month's `brought_forward`. It's your standing, unless someone has moved out or been cleared. They carry 0, and their standings are divided among the rest by days at home. Whoever moved in that month takes no part, unless all of the rest did. Until a reply says `"closed": true`, its figures can still change.

## Ending a month

Once a month is over, the steward closes it, and its figures never change again. Nothing closes by itself, months close in order, and none can be reopened. Standings are carried forward either way.

1. Have housemates confirm or send back every job that was reported in that month. `GET /board` shows them as `reported`, with their `done_on`.
2. Correct anyone's days away, which can't be done afterward.
3. Check the figures, and close the month. The reply is its final balances.

```sh
api $sam '/balances?month=2027-03'
api $sam /months/2027-03/close -X POST
```

To let members start afresh, perhaps because they've paid a fine or the term has ended, close it with their `member` ids instead:

```sh
api $sam /months/2027-03/close --json '{"clear":["MEMBER_ID"]}'
```

A refusal changes nothing. A malformed month or body is 400, and otherwise it's the first of these that applies: 404 for a month before the house opened, 409 `already_closed`, `month_not_over`, `earlier_month_open` or `unconfirmed_work`, and 400 if someone to be cleared isn't in that month's balances.

## How it works

- **Posting.** A chore goes on the board as a job at midnight, every `every_days` from its `first_day`. It waits while its newest job is open or held. Once that's reported done, its next turn is the first after that day, confirmed or not. If `every_days` then changes, it's the first on the new spacing after that same day. If that's today or past, one job is posted at once, as after an outage.
- **Confirming.** Reported jobs stay on the board, and count as pending, until a housemate judges them, in any order. One that's sent back returns to its worker. If a newer job has replaced it, it never reopens: it's withdrawn, and pays nothing, if its worker drops it, runs out of time or moves out.
- **Climbing.** The reward rises evenly to three times its start over `hours_until_urgent`. It stands still while someone holds the job, so that time counts neither toward a claim's reward nor toward what the chore learns.
- **Claiming.** A claim fixes your reward, and gives you `hours_to_finish`. Running out of time counts as a drop. If you get a dropped job back, it's at your first reward.
- **Leftovers.** A job that's open `hours_until_urgent` after posting goes to the member at home whose standing, with all their pending work from any month, is lowest. It pays them its top reward, however long others held it, unless they've had it before and so get their own first reward. If they drop it or run out of time, they're passed over until the others at home have been assigned it as often.
- **Learning.** A chore's value begins at the steward's guess of its `effort`. Each confirmed job raises it if the reward had to climb further than is usual in the house, and lowers it if it climbed less. A job that had to be assigned never lowers it. A job makes no such correction if another of its chore's jobs has been learned from since it was posted.
- **Catching up.** A chore that keeps having to be assigned catches up with the *dearest*, which is the chore with the highest value for its effort. When its second assigned job in a row is confirmed, its value doubles, but not past the dearest. From the third on, each makes it level with the dearest. If ordinary learning gives more, it gets that.
- **The pool.** The values are rescaled so that the month's planned turns start at exactly the pool, which is 10,000 points until the steward sets it. A job takes its start from the plan as it stands when it's posted.
- **Repricing.** When the steward adds, changes or removes a chore, or sets the pool, each open job that was posted today and has never been taken gets the start that the plan now gives its chore for today. A job that's taken before the list is finished keeps its price, as does one from an earlier day, so the starts that are really posted needn't add up to the pool.
- **Balances.** The same pool is shared out by days at home. A balance is the points earned that month less that share.
- **Standings.** They run from the month in which the house opened, even if that was under an earlier version. If the clock or `TIME_ZONE` takes the date back into a closed month, a report, a move or a new pool counts from the first day after the closed months.

### The limits of catching up

- It happens only when one of the chore's own jobs is confirmed, and doesn't change a job that's already posted. A chore that's still rising can pull ahead in between.
- Only time on the board counts. If the job had climbed halfway when its worker first took it, the chore closes half of the gap, and if it hadn't climbed, none. So a chore that's always sat on can take more than three jobs, or never catch up.
- A job that wasn't assigned ends the run. A chore that's always claimed, however late, is taken to pay enough, and isn't made level.
- It can overshoot. If nobody claims anything for a while, cheap chores become level with the dearest, and it takes claims to bring them down again. With a pool so small that even top rewards fall short of what the house asks, values don't settle, so raise the pool.
- No value goes above 10,000, on the scale of `effort`.

## Routes

All but the first two need `Authorization: Bearer TOKEN`. Those marked † take `?month=2027-03`, and default to this month. An error is `{"error": CODE, "message": TEXT}`.

| Route | Who | What it does |
|-|-|-|
| `POST /login` | anyone | Takes `name` and `password`, and returns a `token` |
| `POST /join` | anyone | The same for a newcomer, with an `invitation` |
| `POST /logout` | members | Ends the session |
| `GET /board` | members | Open, held and reported jobs, with each chore's oldest first. An open one's `reward` is what you'd get now |
| `GET /jobs`, `GET /jobs/:id` | members | All jobs, newest first. Page with `?limit=` and `?from=`, which takes the last page's `next` |
| `POST /jobs/:id/claim` | members | Takes an open job |
| `POST /jobs/:id/drop`, `…/done` | its holder | Gives it up, or reports it done |
| `POST /jobs/:id/offer` | its holder | Offers it `to` another current member, by id, in place of any earlier offer. `{}` withdraws the offer |
| `POST /jobs/:id/accept` | whoever it's offered to | Takes it over from its holder |
| `POST /jobs/:id/confirm`, `…/send-back` | other members | Pays for reported work, or returns it to its worker |
| `GET /me/balance` † | members | Your `days_at_home`, `share`, `earned`, `pending`, `balance`, `fair_share`, `brought_forward`, `standing` and `carried_forward`, and whether the month is `closed` |
| `GET /chores`, `GET /plan` † | members | The chores, and each turn's starting reward at today's values |
| `GET /members`, `GET /members/:id/away` † | members | Who lives here, and their days away |
| `POST /members/:id/away`, `…/home` | that member, steward | Marks `first_day` to `last_day`, inclusive. Only the steward can change past days, and any day in a closed month gives 409 `month_closed` |
| `GET /balances` † | steward | Everyone's balances, and whether the month is `closed` |
| `POST /months/:month/close` | steward | Closes a month, and returns its balances. Optionally takes `clear`, a list of members |
| `PUT /pool` | steward | Sets `points`, from this month on |
| `POST /chores` | steward | Takes `name`, `effort` (1 to 100), `every_days` (1 to 366), and optionally `hours_until_urgent` (48), `hours_to_finish` (24) and `first_day` (tomorrow) |
| `PATCH /chores/:id`, `DELETE /chores/:id` | steward | Changes any of those but `first_day`, or removes the chore |
| `POST /invitations`, `DELETE /invitations` | steward | Makes a code that works once within a week, or withdraws them all |
| `POST /members/:id/move-out` | steward | Ends their access, and their share from today |
| `POST /members/:id/make-steward` | steward | Makes them the only steward |

## Watch out for these

- **A chore that's urgent before anyone wakes takes over the pool.** Jobs are posted at midnight, and the night counts toward their climb. With `hours_until_urgent` at 6, say, a chore is always assigned, so it keeps gaining value while those that people claim lose theirs. Give every chore enough hours for someone to claim it.
- **A clock that was ahead can silence a chore.** A job that was posted meanwhile doesn't climb, and no later turn is posted, until the real time gets there. Remove the chore and add it again.
- **The first version's data can have two stewards,** if one was replaced by a new `STEWARD_NAME` under that version. To cure it, the one who should stay calls `POST /members/:id/make-steward` with their own id.
- **A huge backlog of unconfirmed work stops the board, the balances and closing.** Nothing limits how much can await confirmation, and those read all of it. Measured by hand, 73,000 reported jobs (200 daily chores, unconfirmed for a year) take half a second to list. At five times that, `GET /board`, `GET /balances` and `GET /me/balance` pass a request's memory limit and answer 507, and closing a month answers 413. Jobs can still be found through `GET /jobs` and confirmed.

## What's proved, and what's tested

The proofs trust the library's store, sign-in, dates and division of points. They take the time and the house's day as given, and cover calls that don't panic.

Three things are only tested, for all the rules below: that each route does the action that it's named for, that its reply or refusal is the right one, and that things still work after a crash or a disk fault, or when members act at once.

**No route or timer can break these rules:**

| Proved | Only tested |
|-|-|
| You're paid the reward at which you first took a job, even if you drop it and get it back. Once anyone has taken a job, its start never changes. | |
| Nobody else can claim a job for you. A claim fixes the reward that's on offer to you at that moment. Nobody can claim a job that's due to be assigned. | That it falls due `hours_until_urgent` after posting. |
| A job that you hold stays yours until you drop it, hand it over, report it, run out of time or move out. Only you can report it. Only someone who lives here is given a job. | That your time is `hours_to_finish`, and that you do lose the job if you're late or move out. |
| A job is handed over only when its holder has offered it to another current member, and that member accepts. An offer ends when its holder reports or loses the job. | That the offer goes to the member whom you named, and ends when they move out. |
| A handover keeps `finish_by`, and doesn't count as an assignment. The new holder gets the old holder's reward, or their own first one if they've had the job before. | |
| A job is confirmed only once, after it's reported, by a current member other than its worker. Your earnings for a month are the sum of your confirmed rewards for it. | That the report is dated on the right day. |
| Everyone who has lived here stays on record, and their days of moving in and out never change once set. | That the right days are recorded for a move or an absence. |
| Only a chore's newest job is ever opened, and no newer one is posted while it's open or held. | That an older job is withdrawn when its worker loses it. |
| A chore waits only while its newest job is open or held. It has a next turn as soon as that job is reported. | That the turn is the right one, and is posted on time. |
| A closed month's figures, days away, pool and earnings never change. A month closes only when all the work reported in it has been judged. Every later report and move is dated after it. | That months close in order from the house's first. That a report or a move is dated no later than it has to be. |

**These are proved of the code that works out each answer.** That the routes and timers give it the right month, chores and day is only tested.

| Proved | Only tested |
|-|-|
| If you haven't had a job before, its reward is between its start and three times that (or 0 and 2). The climb begins at the start, never falls, and ends at the top. | That a job's reward follows that climb, evenly, by the time that it has waited. |
| A chore's next turn is the first that's due after a given day, and after the day on which its newest job was posted. Confirming a job never moves a turn. | That no turn is posted twice. |
| A month's plan has every turn that's due in it, and no others. If it has any, their starts add up exactly to the pool, in proportion to the chores' values. | That jobs are posted at those starts. |
| Repricing a job changes only its start. | Which jobs are repriced, and that they get the plan's start. |
| A quicker claim than usual never raises a chore's value, and a slower one never lowers it. A job that had to be assigned never lowers it, and one that was posted at another `effort` leaves it alone. | Which claim is learned from, and what counts as usual. That values do move, and settle at what the house asks. The value that a new `effort` gives. |
| Each assigned job that's confirmed adds to its chore's run. From the third, one that had climbed to the top when its worker first took it leaves the chore's value at least level with every other's, for their efforts, or at its limit. Catching up never goes past the dearest, and a lone assignment or a job that hadn't climbed gives none. | The doubling, the part of the gap for a part of the climb, and what ends a run. |
| When a confirmation changes a chore's value, it marks all the chore's jobs so far as learned from. A marked job changes the value only if it was assigned and adds to a run. | That the mark is kept, and covers just the jobs that had been posted. |
| Accepting a job fixes exactly the reward that it has on offer at that moment. | That every reply shows that as `offered_reward`. |
| An assignment goes to a current member who's at home, if there is one. It pays the top reward, or their own first one if they've had the job before. Of those at home who have been assigned that job least, they have the lowest standing plus pending work. A job whose time has run out isn't anyone's pending work. | That a job is assigned when it's urgent, and not before. Counting assignments, and breaking a tie. |
| An open month's balances list, once each, everyone who lived here for a day of it, has points in it or brings any forward. Their days at home, earnings and pending points match the records, so no confirmed work is left out. A balance is earnings less the share. | That nobody else is listed. |
| Shares add up exactly to the pool, and each is within a point of its exact part by days at home. Someone with no days at home owes nothing, and if that's everyone, the pool is 0. Otherwise it's the last one set for that month or before. | Who gets the points left over by rounding. That a new pool is set for the current month. |
| A standing is what's brought forward, plus earnings, less the fair share. A fair share is within a point of its exact part of the month's earnings, or is your own earnings if nobody was at home. In every month, the standings add up to 0. | |
| What's carried forward adds up to 0, and leavers and cleared members carry 0. Someone who moved in that month and stays carries just their own standing, if anyone who came earlier stays too. What you carry out of one month is exactly what you bring into the next. (That a closed month's members are still on record is checked each time.) | How those members' standings are divided among those who take a part, and that the rest otherwise carry just their own. That nothing is carried out of the months before the house opened. |
| A month closes only once it's over. Closing saves figures that follow all the rules above, and the month shows just those from then on. | |

The wider tests cover:

- **The rules together.** src/long_run.tests runs the real server through 100 days of random claims, drops, handovers, timeouts, absences, moves, pools, changed chores, closings and crashes, from up to 128 seeds. After each event, the board, every assignment and the balances have to match a plain model. The model takes each turn's start from the server's plan, so it doesn't check what's learned. Its date never goes back, which src/closing.tests tries.
- **Settling.** src/settling.tests runs the server for 32 weeks, with assignments and skipped turns, and again with three weeks in which nobody claims. src/catching_up.tests runs it for over a year with chores that are always assigned, and src/house.tests draws houses of other shapes.
- **Access.** Who may use each route, that a leaver may use none, that there's one steward, that a stranger can't tell who lives here, and that invitation codes and passwords reach neither the log nor the disk.
- **Size.** test/largest_house.py runs the built server with 500 members and 200 chores, reprices the whole board, hands every job over and respaces every chore. test/five_years.py gives it 500 rooms that change hands every year and five years of open months, requires balances and the average assignment to take under a second, and then closes every month. Balances and an assignment each take about 0.2 s. Neither script builds up unconfirmed work.
- **Old data.** src/upgrade.tests starts the server on journals that an earlier version wrote, and checks that their chores keep coming round, with no turn posted twice. src/catching_up.tests starts it on a house that was left with an underpriced chore.

NOTES.md has the smaller rules.
