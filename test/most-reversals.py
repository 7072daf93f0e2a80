#!/usr/bin/env python3
"""Reverses all 1,000 of a case's payments with the longest reason, and lists them."""
import os
import sys

sys.dont_write_bytecode = True
from service import ADMIN, Client, running

PORT = int(os.environ["PORT"])
PAYMENTS, MOST = 1000, 100_000_000
REASON = "\x01" * 4000  # In JSON, no character is longer than one of these.

with running(PORT):
    admin = Client(PORT, ADMIN)
    case = admin.open_housing_case()
    payments = f"{case}/interim-payments"

    payment = {"paid_on": "2020-03-01", "amount": MOST}
    ids = [admin.ok("POST", payments, {"reference": f"R{n}", **payment})["id"] for n in range(PAYMENTS)]
    assert admin.ok("POST", f"{case}/claims")["due"] == -PAYMENTS * MOST
    for each in ids:
        assert admin.ok("POST", f"{payments}/{each}/reversal", {"reason": REASON})["due"] == MOST

    assert [each["reversal_reason"] for each in admin.ok("GET", payments)["items"]] == [REASON] * PAYMENTS
    status, reply = admin.send("POST", payments, {"reference": "R0", **payment})
    assert (status, reply["code"]) == (409, "over_quota")
