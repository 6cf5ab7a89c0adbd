#!/usr/bin/env python3
"""Times the built server in a house of 500 that hasn't closed a month in five years."""
import pathlib
import subprocess
import time

from built_server import PASSWORD, call, start

MEMBERS, LEFTOVERS = 500, 50
SEED = pathlib.Path(__file__).resolve().parent / "seed" / "five_years.stet"


def check_prompt(what, seconds):
    print(f"{what} took {seconds:.3f} s")
    assert seconds < 1, what


def timed_call(*request):
    began = time.monotonic()
    reply = call(*request)
    check_prompt(request[2], time.monotonic() - began)
    return reply


def wait_for_assignments(steward, began):
    while not all(job["status"] == "held" for job in call(steward, "GET", "/board")["jobs"]):
        assert time.monotonic() - began < LEFTOVERS, "the leftovers weren't all assigned"
        time.sleep(0.1)
    check_prompt("the average assignment", (time.monotonic() - began) / LEFTOVERS)
    assert len(call(steward, "GET", "/board")["jobs"]) == LEFTOVERS


def points(statement, figure):
    return {row["member"]: row[figure] for row in statement["balances"] if row[figure] != 0}


def close_every_month(steward, this_month):
    """Returns what's carried out of the last one."""
    members = call(steward, "GET", "/members")["members"]
    month, carried = min(member["moved_in"] for member in members)[:7], {}
    while month < this_month:
        closed = call(steward, "POST", f"/months/{month}/close")
        assert points(closed, "brought_forward") == carried
        carried = points(closed, "carried_forward")
        assert sum(points(closed, "standing").values()) == sum(carried.values()) == 0
        year, number = map(int, month.split("-"))
        month = f"{year + number // 12}-{number % 12 + 1:02}"
    return carried


def main():
    subprocess.run(["stet", "run", SEED], check=True)
    server, began = start("UTC"), time.monotonic()
    try:
        steward = call(None, "POST", "/login", {"name": "sam", "password": PASSWORD})
        wait_for_assignments(steward, began)
        timed_call(steward, "GET", "/me/balance")
        assert len(timed_call(steward, "GET", "/balances?month=9999-12")["balances"]) == MEMBERS
        current = timed_call(steward, "GET", "/balances")
        assert close_every_month(steward, current["month"]) == points(current, "brought_forward")
    finally:
        server.kill()


main()
