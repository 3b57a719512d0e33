#!/usr/bin/env python3
"""Sends 100,000 claims in one payment run, and kills the built program while it saves that."""
import sys

sys.dont_write_bytecode = True
from harness import CONTRACTORS, PASSES, call, kill_while_saving, repeat, roof, server

COUNT = 100_000
TOTAL = COUNT * 1100
REF = "r" * 40
RUN = ("office", "POST /payments", {"ref": REF, "total": TOTAL})


def submit_and_inspect(connection, n):
    claim_id = connection.call(CONTRACTORS[n % 500], "POST /claims", roof(n))[1]["id"]
    assert connection.call("inspector", f"POST /claims/{claim_id}/inspection", PASSES)[0] == 200


with server("data"):
    assert call("office", "POST /deposits", {"ref": "all", "amount": TOTAL})[0] == 201
    repeat(COUNT, submit_and_inspect)
    assert call("office", "POST /claims/1/reopen")[1]["status"] == "reserved"
    assert call("inspector", "POST /claims/1/inspection", PASSES)[0] == 200

is_answered = kill_while_saving("data", *RUN)
with server("data"):
    due = call("office", "GET /fund")[1]["due"]
    assert due == 0 or (due == TOTAL and not is_answered)
    assert len(call("office", "GET /claims?due=true&limit=200")[1]["claims"]) == (200 if due else 0)
    status, sent = call(*RUN)
    assert status == (201 if due else 200)
    assert sent["total"] == TOTAL and sum(line["count"] for line in sent["lines"]) == COUNT
    assert [line["contractor"] for line in sent["lines"]] == sorted(CONTRACTORS[:500])

with server("data"):
    assert call("inspector", f"GET /payments/{REF}") == (200, sent)
    assert call(CONTRACTORS[0], f"GET /payments/{REF}")[1]["lines"] == sent["lines"][:1]
    assert call("office", "GET /claims?due=true")[1]["claims"] == []
    assert call("office", f"GET /claims?payment={REF}&after=99799&limit=200")[1]["next"] == 99_999
    assert call("office", f"POST /claims/{COUNT}/reopen") == (409, {"error": "already_sent"})
