# Chores With Rising Rewards

A job board for one cooperative house, as a JSON service over HTTP. A chore's reward climbs until someone claims it, and past claims set what it starts at next time. Each member owes a share of the month's points, by their days at home, and carries their standing from one month to the next.

## Running it

    stet build
    STEWARD_NAME=sam STEWARD_PASSWORD='a long password' TIME_ZONE=UTC tmp/main

The steward's account is made at the first start. Set `TIME_ZONE` to the house's, such as `Europe/Berlin`. `HOST`, `PORT` and `DATA` default to 127.0.0.1, 8080 and the folder data/. It opens an earlier version's data, but going back to that version takes a backup.

In another shell, Sam invites Ann and adds two chores. Ann does one, and Sam confirms it.

```sh
api() { token=$1 route=$2; shift 2; curl -s "127.0.0.1:8080$route" -H "Authorization: Bearer $token" "$@"; }
field() { grep -o "\"$1\":\"[^\"]*" | head -1 | cut -d'"' -f4; }

sam=$(curl -s 127.0.0.1:8080/login --json '{"name":"sam","password":"a long password"}' | field token)
code=$(api $sam /invitations -X POST | field invitation)
ann=$(curl -s 127.0.0.1:8080/join --json '{"name":"ann","password":"her own password","invitation":"'$code'"}' | field token)

api $sam /chores --json '{"name":"Dishes","effort":2,"every_days":1,"hours_until_urgent":20}'
api $sam /chores --json '{"name":"Drains","effort":5,"every_days":14,"first_day":"'$(date -u +%F)'"}'
sleep 1
job=$(api $ann /board | field id)
api $ann /jobs/$job/claim -X POST
api $ann /jobs/$job/done -X POST
api $sam /jobs/$job/confirm -X POST
api $sam /balances
```

## Handing a job over

If a housemate says that they'll do a job that you hold, offer it to them by their `id` from `GET /members`, and have them accept it. Both routes return the job.

```sh
api $ann /jobs/$job/offer --json '{"to":"MEMBER_ID"}'
api $sam /jobs/$job/accept -X POST
```

Until they accept, it's still yours, and shows `offered_to`. A later offer replaces that one, and `{}` withdraws it. It also ends if you report or lose the job, or they move out.

They can accept even if they're away. They step into your place, with the same `reward` and `finish_by`, and `held_because` is `handed_over`. It's then theirs to report, drop or offer on, and you may judge their report. Accepting doesn't count as being assigned the job, and the chore learns from the climb at which the reward was fixed.

**Someone who has had the job before gets their own first reward back,** whether that's lower or higher than yours. Otherwise they could drop a job, and have a friend hand it back for more.

A refusal changes nothing. An offer with a malformed body is 400, and otherwise it's the first of these that applies: 404 for an unknown job, 409 `not_held`, 403 `not_yours`, and 400 if `to` isn't another current member. Accepting gives 404 for an unknown job, and 409 `not_offered` for one that isn't on offer to you.

## Balance or standing?

**Watch your `standing`.** It says whether you're doing your part, it decides who gets the leftovers, and it follows you into the next month.

- `balance` is `earned` − `share`, where `share` is your part of the month's pool. It starts again each month. Rewards climb, so a house usually earns more than its pool, and your balance can be positive while you do less than your part.
- `standing` is `brought_forward` + `earned` − `fair_share`, where `fair_share` is your part of all that the house has really earned this month. Below 0, others have been doing your part. It falls when a housemate's work is confirmed, and the house's standings always add up to 0.

Say that three members share a pool of 900, and Ann earns 1,400, Bo 400 and Sam nothing. Bo's balance is 100, but a fair share is 600, so his standing is −200.

`carried_forward` is next month's `brought_forward`. It's your standing, unless someone has moved out or been cleared. They carry 0, and their standings are divided among the rest by days at home. Until a reply says `"closed": true`, its figures can still change.

## Ending a month

Once a month is over, the steward closes it, and its figures never change again. Nothing closes by itself, months close in order, and none can be reopened. Standings are carried forward either way.

1. Have housemates confirm or send back every job that was reported in that month. `GET /board` shows them as `reported`, with their `done_on`.
2. Correct anyone's days away, which can't be done afterward.
3. Check the figures, and close the month. The reply is its final balances.

```sh
api $sam '/balances?month=2027-03'
api $sam /months/2027-03/close -X POST
```

To let members start afresh, perhaps because they've paid a fine or the term has ended, close it with their `member` ids instead:

```sh
api $sam /months/2027-03/close --json '{"clear":["MEMBER_ID"]}'
```

A refusal changes nothing. A malformed month or body is 400, and otherwise it's the first of these that applies: 404 for a month before the house opened, 409 `already_closed`, `month_not_over`, `earlier_month_open` or `unconfirmed_work`, and 400 if someone to be cleared isn't in that month's balances.

## How it works

- **Posting.** A chore goes on the board as a job at midnight, every `every_days` from its `first_day`. It waits while its newest job is open or held. Once that's reported done, its next turn is the first after that day, confirmed or not.
- **Confirming.** Reported jobs stay on the board, and count as pending, until a housemate judges them, in any order. One that's sent back returns to its worker. If a newer job has replaced it, it never reopens: it's withdrawn, and pays nothing, if its worker drops it, runs out of time or moves out.
- **Climbing.** The reward rises evenly to three times its start over `hours_until_urgent`. It stands still while someone holds the job.
- **Claiming.** A claim fixes your reward, and gives you `hours_to_finish`. Running out of time counts as a drop. If you get a dropped job back, it's at your first reward.
- **Leftovers.** A job that's open `hours_until_urgent` after posting goes to the member at home whose standing, with all their pending work from any month, is lowest. If they drop it or run out of time, they're passed over until the others at home have been assigned it as often.
- **Learning.** A chore's value begins at the steward's guess of its `effort`. Each confirmed job raises it if the reward had to climb further than is usual in the house, and lowers it if it climbed less. A job that had to be assigned never lowers it. A job teaches nothing if another of its chore's jobs has been learned from since it was posted.
- **The pool.** The values are rescaled so that the month's planned turns start at exactly the pool, which is 10,000 points until the steward sets it. A job takes its start from the plan as it stands when it's posted.
- **Repricing.** When the steward adds, changes or removes a chore, or sets the pool, each open job that was posted today and has never been taken gets the start that the plan now gives its chore for today. A job that's taken before the list is finished keeps its price, as does one from an earlier day, so the starts that are really posted needn't add up to the pool.
- **Balances.** The same pool is shared out by days at home. A balance is the points earned that month less that share.
- **Standings.** They run from the month in which the house opened, even if that was under an earlier version. If the clock or `TIME_ZONE` takes the date back into a closed month, a report, a move or a new pool counts from the first day after the closed months.

## Routes

All but the first two need `Authorization: Bearer TOKEN`. Those marked † take `?month=2027-03`, and default to this month. An error is `{"error": CODE, "message": TEXT}`.

| Route | Who | What it does |
|-|-|-|
| `POST /login` | anyone | Takes `name` and `password`, and returns a `token` |
| `POST /join` | anyone | The same for a newcomer, with an `invitation` |
| `POST /logout` | members | Ends the session |
| `GET /board` | members | Open, held and reported jobs, with each chore's oldest first. An open one's `reward` is what you'd get now |
| `GET /jobs`, `GET /jobs/:id` | members | All jobs, newest first. Page with `?limit=` and `?from=`, which takes the last page's `next` |
| `POST /jobs/:id/claim` | members | Takes an open job |
| `POST /jobs/:id/drop`, `…/done` | its holder | Gives it up, or reports it done |
| `POST /jobs/:id/offer` | its holder | Offers it `to` another current member, by id, in place of any earlier offer. `{}` withdraws the offer |
| `POST /jobs/:id/accept` | whoever it's offered to | Takes it over from its holder |
| `POST /jobs/:id/confirm`, `…/send-back` | other members | Pays for reported work, or returns it to its worker |
| `GET /me/balance` † | members | Your `days_at_home`, `share`, `earned`, `pending`, `balance`, `fair_share`, `brought_forward`, `standing` and `carried_forward`, and whether the month is `closed` |
| `GET /chores`, `GET /plan` † | members | The chores, and each turn's starting reward at today's values |
| `GET /members`, `GET /members/:id/away` † | members | Who lives here, and their days away |
| `POST /members/:id/away`, `…/home` | that member, steward | Marks `first_day` to `last_day`, inclusive. Only the steward can change past days, and any day in a closed month gives 409 `month_closed` |
| `GET /balances` † | steward | Everyone's balances, and whether the month is `closed` |
| `POST /months/:month/close` | steward | Closes a month, and returns its balances. Optionally takes `clear`, a list of members |
| `PUT /pool` | steward | Sets `points`, from this month on |
| `POST /chores` | steward | Takes `name`, `effort` (1 to 100), `every_days` (1 to 366), and optionally `hours_until_urgent` (48), `hours_to_finish` (24) and `first_day` (tomorrow) |
| `PATCH /chores/:id`, `DELETE /chores/:id` | steward | Changes any of those but `first_day`, or removes the chore |
| `POST /invitations`, `DELETE /invitations` | steward | Makes a code that works once within a week, or withdraws them all |
| `POST /members/:id/move-out` | steward | Ends their access, and their share from today |
| `POST /members/:id/make-steward` | steward | Makes them the only steward |

## What's proved, and what's tested

The proofs trust the library's store, sign-in, dates and division of points. They take the time and the house's day as given, and cover calls that don't panic. The first eight rows hold for every route and timer.

| Proved | Where the proof stops, and tests take over |
|-|-|
| The reward at which you first took a job never changes, even if you drop it and get it back, and it's what you're paid. Once anyone has taken a job, its start never changes. | That the routes and replies show that reward. |
| Only you can claim a job for yourself, at the reward that's on offer to you at that moment. Nobody can claim one that's due to be assigned. | That it falls due `hours_until_urgent` after posting. |
| A job that you hold stays yours until you drop it, hand it over, report it, run out of time or move out, and only you can report it. Only someone who lives here is given a job. | That your time is `hours_to_finish`, and that a late holder or a leaver does lose the job. |
| Only its holder offers a job, and only to another current member. An offer never outlasts the hold in which it was made. A job is handed over only when the housemate to whom it's on offer accepts it. It keeps its `finish_by`, nobody's count of assignments changes, and they take the old holder's reward unless they have a first reward of their own. | That the offer goes to the member whom you named, and ends when they move out. Which refusal comes first, and what the replies show. |
| A job is confirmed once, after it's reported, by a current member other than its worker. Every change keeps each member's earnings for a month in step with their confirmed rewards. Nobody leaves the record, and their days of moving in and out never change once set. | That the right days are recorded for a report, a move or an absence. Crashes, disk faults, and members who act at once. |
| A job is posted or reopened only as its chore's newest, and isn't replaced while it's open or held. | That an older job is withdrawn when its worker loses it, and that a chore saved by an earlier version learns which job is its newest. |
| A chore stops only while its newest job is open or held, and has a next turn as soon as that job is reported. | That the turn is counted from the day of the report, and is posted on time. Restarting a chore that an earlier version left waiting. |
| A closed month's saved figures never change, and nor do its days away, its pool or its earnings. A month closes only when no work reported in it awaits judgment. Every later report and move is dated after it. | That months close in order from the house's first, and which refusal comes first. That each route records the first open day, and no later one. |
| The next turn after a given day is the first that's due after both that day and the one on which the newest job was posted. Confirming a job moves no chore's next turn. | Recording the day of posting, and so that no turn is posted twice. |
| Giving a job a new start changes nothing else about it. | Which untaken jobs get one, and that it's the plan's. |
| An assignment records the reward that's on offer to you. That's your first reward if you've had the job before, and otherwise it's within the job's climb. From the same start, a longer wait never lowers a reward, which goes from its start to three times that (or from 0 to 2). | Measuring the wait, and that the climb is even. |
| An open month's balances list, once each, everyone on record who lived here for a day of it, has points in it or brings any forward. Their days at home, earnings and pending points are those of the stored rows, and a balance is earnings less the share. Everyone with earnings is on record, so no confirmed work is left out. Closing saves figures of which all that is true, only once the month is over, and a closed month shows just what was saved. | That the routes ask for the right month, and show you your own row. That nobody else is listed. |
| A standing is what's brought forward, plus earnings, less the fair share. Each fair share is within a point of its exact part of the month's earnings, or is the member's own earnings if nobody was at home. In every month, open or closed, the standings add up to 0, and so does what's carried forward. Leavers and cleared members carry 0. | How their standings are divided among the rest, and that the rest otherwise carry just their standing. That a closed month's members are still on record is checked whenever a later month starts from it. |
| What you bring into an open month, or into one as it's closed, is exactly what you carry out of the month before. | That nothing is carried out of the months before the house opened. |
| Shares add up exactly to the pool, each within a point of its exact proportion by days at home. The pool is the last one stored for that month or before. Someone with no days at home owes nothing, and if that's everyone, the pool is 0. | Who gets the points left over by rounding, and that a new pool is stored for the current month. |
| A month's plan has every turn that's due in it, and no others. If it has any, their starting rewards add up exactly to the pool, in proportion to the chores' values. | Posting them once, on time and at those rewards. |
| A quicker claim than usual never raises a chore's value, and a slower one never lowers it. Confirming a job that had to be assigned never lowers it, and confirming one that was posted at another `effort` leaves it alone. A confirmation that changes a value notes the chore's newest job, and while that note stands, no job up to that one changes the value. | That jobs' ids are in the order of posting, which claim is learned from, what counts as usual, the value that a new `effort` gives, and that values move and settle at what the house asks. |
| An urgent job's assignee lives here, is at home, and has the lowest standing plus pending work of those at home who have been assigned it least. There's one whenever anyone is at home. Who's at home and what's pending come from the stored rows, and a job whose time has run out counts for nobody. | Counting those assignments, breaking a tie, and handing the job over on time. |

These are only tested:

- **The rules together.** src/long_run.tests runs the real server through 100 days of random claims, drops, handovers, timeouts, absences, moves, pools, changed chores, closings and crashes, from up to 128 seeds. After each event, the board, every assignment and the balances have to match a plain model. The model takes each turn's start from the server's plan, so it doesn't check what's learned. Its date never goes back, which src/closing.tests tries.
- **Settling.** src/settling.tests runs the server for 32 weeks, with assignments and skipped turns.
- **Access.** Who may use each route, that a leaver may use none, that there's one steward, that a stranger can't tell who lives here, and that invitation codes and passwords reach neither the log nor the disk.
- **Size.** test/largest_house.py runs the built server with 500 members and 200 chores, reprices the whole board and hands every job over. test/five_years.py gives it 500 rooms that change hands every year and five years of open months, requires balances and the average assignment to take under a second, and then closes every month. They take about 0.2 s. Neither builds up unconfirmed work.
- **Old data.** src/upgrade.tests starts the server on journals that an earlier version wrote.

Nothing limits how much work can await confirmation, but the board and the balances read all of it. Measured by hand, 73,000 reported jobs (200 daily chores, unconfirmed for a year) take half a second to list. At five times that, both routes pass a request's memory limit and answer 507, though jobs can still be found through `GET /jobs` and confirmed.

NOTES.md has the smaller rules.
