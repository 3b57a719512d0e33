#!/usr/bin/env python3
"""Fills the built program to each of SPEC.md's limits, and kills it when it's full."""
import shutil
import sys

sys.dont_write_bytecode = True
from harness import CONTRACTORS, LIMIT_REACHED, call, kill_while_saving, repeat, roof, server

DEPOSIT_FOR_ALL_BUT_ONE = ("office", "POST /deposits", {"ref": "all", "amount": 109_999_999})


def a_kill_leaves_all_of_a_promotion_or_none(folder):
    """P6, for 99,999 claims at once."""
    is_answered = kill_while_saving(folder, *DEPOSIT_FOR_ALL_BUT_ONE)
    with server(folder):
        fund = call("office", "GET /fund")[1]
        found = (fund["deposited"], fund["reserved"], fund["waiting_count"])
        print("after the kill:", found, is_answered)
        assert found == (109_999_999, 109_998_900, 1) or (found == (0, 0, 100_000) and not is_answered)


def one_deposit_reserves_the_longest_waiting_list():
    def submit(connection, n):
        assert connection.call(CONTRACTORS[n % 500], "POST /claims", roof(n))[0] == 201

    with server("claims"):
        repeat(100_000, submit)
        assert call(CONTRACTORS[500], "POST /claims", roof(100_000)) == LIMIT_REACHED
        page = call("office", "GET /claims?status=waiting&after=99799&limit=200")[1]
        assert [claim["position"] for claim in page["claims"]] == list(range(99_800, 100_000))
        assert page["next"] == 99_999

        # The limit on claims doesn't stop a correction, and the last claim keeps its place.
        last = call("office", "GET /claims/100000")[1]
        taken = {"dwelling": page["claims"][0]["dwelling"]}
        assert call("office", "POST /claims/100000/dwelling", taken) == (409, {"error": "duplicate_claim"})
        free = {"dwelling": "Z" * 32}
        assert call("office", "POST /claims/100000/dwelling", free) == (200, {**last, **free})

    shutil.copytree("claims", "killed")
    a_kill_leaves_all_of_a_promotion_or_none("killed")

    with server("claims"):
        assert call(*DEPOSIT_FOR_ALL_BUT_ONE)[0] == 201

    with server("claims"):
        fund = call("office", "GET /fund")[1]
        assert (fund["reserved"], fund["available"], fund["waiting_count"]) == (109_998_900, 1099, 1)
        measured = {"area": 1, "r_before": 101, "r_after": 600}
        assert call("inspector", "POST /claims/1/inspection", measured)[1]["payout"] == 1097
        assert call("office", "GET /claims/100000")[1]["status"] == "reserved"
        assert call("office", f"GET /dwellings/{free['dwelling']}")[1]["held"] == 1100
        assert call("office", "POST /claims/100000/cancel")[0] == 200
        assert call(CONTRACTORS[500], "POST /claims", roof(100_000)) == LIMIT_REACHED


def one_contractor_makes_20_000_claims():
    def submit_and_cancel(connection, n):
        status, claim = connection.call(CONTRACTORS[0], "POST /claims", roof(n))
        assert status == 201
        assert connection.call(CONTRACTORS[0], f"POST /claims/{claim['id']}/cancel")[0] == 200

    with server("contractor"):
        repeat(20_000, submit_and_cancel)
        assert call(CONTRACTORS[0], "POST /claims", roof(0)) == LIMIT_REACHED
        assert call(CONTRACTORS[1], "POST /claims", roof(0))[1]["id"] == 20_001


def the_largest_fund_is_exact():
    def deposit(n, amount=1_000_000_000):
        return "office", "POST /deposits", {"ref": f"{n:040}", "amount": amount}

    def add(connection, n):
        assert connection.call(*deposit(n))[0] == 201

    with server("deposits"):
        repeat(10_000, add)
        assert call(*deposit(10_000)) == LIMIT_REACHED
        assert call(*deposit(0))[0] == 200
        assert call(*deposit(0, 1)) == (409, {"error": "ref_conflict"})
        assert call(CONTRACTORS[0], "POST /claims", roof(0))[0] == 201
        fund = call("office", "GET /fund")[1]
        assert (fund["deposited"], fund["available"]) == (10**13, 10**13 - 1100)

        # A body far over the limit is refused in the same order as one just over it.
        assert call(CONTRACTORS[0], "POST /deposits", "x" * 3_000_000)[0] == 403
        assert call("office", "POST /deposits", "x" * 3_000_000)[0] == 413


one_deposit_reserves_the_longest_waiting_list()
one_contractor_makes_20_000_claims()
the_largest_fund_is_exact()
