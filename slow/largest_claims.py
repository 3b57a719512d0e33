#!/usr/bin/env python3
"""Reserves and then sends 99,999 claims that have long names and five undone inspections each.

It makes 1.2 million calls, so the gate leaves it out. Run it in an empty folder, with the built
program's path in PROGRAM and a free port in PORT.
"""
import sys
from pathlib import Path

sys.path.insert(0, str(Path(__file__).resolve().parent.parent / "test"))
from harness import CONTRACTORS, LIMIT_REACHED, PASSES, call, repeat, roof, server

COUNT = 99_999
NAME_SIZE = 240  # With longer ones, TOKENS wouldn't fit in an environment variable.
FAILS = {"area": 10_000, "r_before": 2000, "r_after": 2000}


def inspect(connection, claim_id, measured):
    assert connection.call("inspector", f"POST /claims/{claim_id}/inspection", measured)[0] == 200


def reopen(connection, claim_id):
    assert connection.call("office", f"POST /claims/{claim_id}/reopen")[0] == 200


def submit_and_fail_five_times(connection, n):
    claim_id = connection.call(CONTRACTORS[n % 500], "POST /claims", roof(n))[1]["id"]
    for _ in range(4):
        inspect(connection, claim_id, FAILS)
        reopen(connection, claim_id)
    inspect(connection, claim_id, FAILS)


with server("largest", NAME_SIZE):
    assert call("office", "POST /deposits", {"ref": "first", "amount": 110_000})[0] == 201
    repeat(COUNT, submit_and_fail_five_times)

    # The last claim reserves all the money, so the others wait when they're reopened.
    assert call(CONTRACTORS[500], "POST /claims", dict(roof(COUNT), area=100))[1]["status"] == "reserved"
    repeat(COUNT, lambda connection, n: reopen(connection, n + 1))
    assert call("office", "GET /fund")[1]["waiting_count"] == COUNT

    moved = call("office", f"POST /claims/{COUNT}/dwelling", {"dwelling": "Z" * 32})[1]
    assert (moved["dwelling"], moved["position"], len(moved["voided"])) == ("Z" * 32, COUNT, 5)

with server("largest", NAME_SIZE):
    assert call("office", "POST /deposits", {"ref": "rest", "amount": 1100 * COUNT})[0] == 201
    assert call("office", "GET /fund")[1]["waiting_count"] == 0
    repeat(COUNT, lambda connection, n: inspect(connection, n + 1, PASSES))
    assert call("office", "POST /claims/1/reopen") == LIMIT_REACHED
    status, run = call("office", "POST /payments", {"ref": "all", "total": 1100 * COUNT})
    assert status == 201 and sum(line["count"] for line in run["lines"]) == COUNT

with server("largest", NAME_SIZE):
    assert call("office", "GET /payments/all") == (200, run)
    page = call("office", "GET /claims?payment=all&limit=200")[1]
    assert [len(claim["voided"]) for claim in page["claims"]] == [5] * 200
