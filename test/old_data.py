#!/usr/bin/env python3
"""Opens data that was saved before there were payment runs, and corrects, sends and reopens its claims.

before_runs.tar.xz is the data folder that commit 1a5a54a left after a deposit of 3,300 and four
claims for 1,100, by contractors 0 and 1 in turn. Claims 1 and 2 are paid, 3 has failed and 4 is
reserved.
"""
import sys
import tarfile
from pathlib import Path

sys.dont_write_bytecode = True
from harness import CONTRACTORS, call, server

HALF_THE_GAIN = {"area": 1, "r_before": 350, "r_after": 600}


def listed(name, query):
    return [claim["id"] for claim in call(name, f"GET /claims?{query}")[1]["claims"]]


def the_data_opens_with_its_paid_claims_due():
    with server("data"):
        claims = call("office", "GET /claims")[1]["claims"]
        assert [claim["status"] for claim in claims] == ["paid", "paid", "failed", "reserved"]
        assert all(claim["payment"] is None and claim["voided"] == [] for claim in claims)
        assert call("office", "GET /fund")[1]["due"] == 2200
        assert listed("office", "due=true") == [1, 2] and listed(CONTRACTORS[1], "due=true") == [2]


def an_old_claim_is_corrected():
    with server("data"):
        was = call("office", "GET /claims/4")[1]
        corrected = call("office", "POST /claims/4/dwelling", {"dwelling": "NEW"})
        assert corrected == (200, dict(was, dwelling="NEW"))

    with server("data"):
        assert call("office", "GET /claims/4") == corrected
        assert call("office", "GET /dwellings/NEW")[1]["held"] == 1100
        assert call("office", f"GET /dwellings/{was['dwelling']}")[1]["held"] == 0


def old_claims_are_reopened_or_sent():
    with server("data"):
        untouched = call("office", "GET /claims/4")
        assert call("office", "POST /claims/3/reopen")[1]["status"] == "waiting"
        assert call("office", "POST /claims/2/reopen")[1]["voided"][0]["payout"] == 1100
        status, run = call("office", "POST /payments", {"ref": "first", "total": 1100})
        assert (status, run["lines"]) == (201, [{"contractor": CONTRACTORS[0], "count": 1, "total": 1100}])

    with server("data"):
        fund = {"deposited": 3300, "paid": 1100, "due": 0, "reserved": 2200, "available": 0, "waiting_count": 1}
        assert call("office", "GET /fund") == (200, fund)
        assert listed("office", "payment=first") == [1] and listed("office", "status=reserved") == [2, 4]
        assert call("office", "GET /claims/4") == untouched


def an_old_claim_is_reopened_in_a_full_dwelling():
    with server("data"):
        assert call("inspector", "POST /claims/4/inspection?voided=0", HALF_THE_GAIN)[1]["payout"] == 550
        wall = {"dwelling": "NEW", "element": "wall", "area": 10_000, "r_before": 0, "r_after": 500}
        assert call(CONTRACTORS[0], "POST /claims", wall)[1]["amount"] == 499_450
        assert call("office", "POST /claims/4/reopen?voided=0")[1]["amount"] == 550


def late_copies_leave_old_claims_alone():
    out_of_date = (409, {"error": "out_of_date"})
    with server("data"):
        assert call("inspector", "POST /claims/4/inspection?voided=0", HALF_THE_GAIN) == out_of_date
        assert call("office", "POST /claims/2/reopen?voided=0") == out_of_date
        assert call("office", "GET /claims/4")[1]["amount"] == 550


with tarfile.open(Path(__file__).resolve().parent / "before_runs.tar.xz") as archive:
    archive.extractall()

# Each check starts from the data that the one before it left.
the_data_opens_with_its_paid_claims_due()
an_old_claim_is_corrected()
old_claims_are_reopened_or_sent()
an_old_claim_is_reopened_in_a_full_dwelling()
late_copies_leave_old_claims_alone()
