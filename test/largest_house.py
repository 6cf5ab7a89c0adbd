#!/usr/bin/env python3
"""Runs the built server with the most members and chores that it allows, and the largest pool."""
import datetime
import time
from concurrent.futures import ThreadPoolExecutor

from built_server import PASSWORD, call, start

MEMBERS, CHORES, POOL, FURTHEST_DAY = 500, 200, 1_000_000_000, 731

# The house is put where it's about noon, so that the day can't end during the run.
utc_now = datetime.datetime.now(datetime.timezone.utc)
today = utc_now.date()
TIME_ZONE = f"Etc/GMT{utc_now.hour - 12:+d}"


def day(offset):
    return str(today + datetime.timedelta(days=offset))


def join(steward, number, status=201):
    code = call(steward, "POST", "/invitations", status=201)["invitation"]
    form = {"name": f"member{number}", "password": PASSWORD, "invitation": code}
    return call(None, "POST", "/join", form, status)


def fill_house(steward):
    with ThreadPoolExecutor(4) as threads:
        members = list(threads.map(lambda number: join(steward, number), range(1, MEMBERS)))
    join(steward, MEMBERS, status=409)

    longest_stay = {"first_day": day(-FURTHEST_DAY), "last_day": day(FURTHEST_DAY)}
    for member in members[-100:]:
        call(steward, "POST", f"/members/{member['id']}/away", longest_stay, 204)
    return members


def fill_board(steward):
    call(steward, "PUT", "/pool", {"points": POOL}, 204)
    for number in range(CHORES + 1):
        chore = {"name": "é" * 200, "effort": 1 + number % 100, "every_days": 1, "first_day": day(0)}
        call(steward, "POST", "/chores", chore, 201 if number < CHORES else 409)

    for _ in range(600):
        jobs = call(steward, "GET", "/board")["jobs"]
        if len(jobs) == CHORES:
            return jobs
        time.sleep(0.1)
    raise AssertionError("not every chore was posted")


def check_starts(steward):
    turns = call(steward, "GET", "/plan")["turns"]
    planned = {turn["chore"]: turn["starting_reward"] for turn in turns if turn["day"] == day(0)}
    jobs = call(steward, "GET", "/board")["jobs"]
    assert {job["chore"]: job["starting_reward"] for job in jobs} == planned


def reprice_board(steward, chore):
    """Each of these changes gives every job on the board a new start."""
    check_starts(steward)
    for points in (POOL // 2, POOL):
        call(steward, "PUT", "/pool", {"points": points}, 204)
        check_starts(steward)
    call(steward, "PATCH", f"/chores/{chore}", {"effort": 100})
    check_starts(steward)


def do_job(steward, member, housemate, job):
    reward = call(member, "POST", f"/jobs/{job['id']}/claim")["reward"]
    offered = call(member, "POST", f"/jobs/{job['id']}/offer", {"to": housemate["id"]})
    assert offered["offered_reward"] == reward
    call(housemate, "POST", f"/jobs/{job['id']}/accept")
    call(housemate, "POST", f"/jobs/{job['id']}/done")
    call(steward, "POST", f"/jobs/{job['id']}/confirm")
    return reward


def main():
    server = start(TIME_ZONE)
    try:
        steward = call(None, "POST", "/login", {"name": "sam", "password": PASSWORD})
        members, jobs = fill_house(steward), fill_board(steward)
        turns = call(steward, "GET", f"/plan?month={day(31)[:7]}")["turns"]
        assert sum(turn["starting_reward"] for turn in turns) == POOL
        reprice_board(steward, jobs[0]["chore"])
        handovers = zip(members, members[1:], jobs)
        with ThreadPoolExecutor(8) as threads:
            promised = sum(threads.map(lambda handover: do_job(steward, *handover), handovers))
        for job in jobs:
            call(steward, "PATCH", f"/chores/{job['chore']}", {"every_days": 2})
        assert call(steward, "GET", "/board")["jobs"] == []

        server.kill()
        server.wait()
        server = start(TIME_ZONE)
        balances = call(steward, "GET", "/balances")["balances"]
        assert len(balances) == MEMBERS
        assert sum(row["share"] for row in balances) == POOL
        assert sum(row["share"] == 0 for row in balances) == 100
        assert sum(row["earned"] for row in balances) == promised

        server.terminate()
        assert server.wait(30) == 0
    finally:
        server.kill()


main()
