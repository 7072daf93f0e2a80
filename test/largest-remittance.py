#!/usr/bin/env python3
"""Records and reverses remittances of 500 items, through two copies of the server."""
import os
import sys
import time
from concurrent.futures import ThreadPoolExecutor

sys.dont_write_bytecode = True
from service import ADMIN, Client, load, running

PORTS = [int(os.environ["PORT"]), int(os.environ["PORT"]) + 1]
CASES, MOST = 500, 100_000_000
IDS = range(1, CASES + 1)
NAME, NOTE = "\U0001F4C1" * 200, "\U0001F4C1" * 4000

# This many of the cases have all the lines that they may, and room for just one more payment.
FULL = 10

# Each case has a claim for 200.
CLAIMED = f"""
    insert into legal_case (reference, reading_hash, client, scheme_id)
    select 'H/' || n, int4send(n), 'Jo', 1 from generate_series(1, {CASES}) n;
    insert into approval (case_id, stage_id, kind, starts_on, ends_on, amount)
    select id, 1, 'time', day, day, 60
    from legal_case, generate_series(0, case when id <= {FULL} then 199 else 0 end) n,
      lateral (select date '2020-01-01' + n) one (day);
    insert into fee_claim
    select id, 1, 1, now(), 'fixed_fee', 60, 200, 0, 0, 200 from legal_case;
    insert into claim_stage select id, 1, 1, 60, 200, 0, 0 from legal_case;
    insert into line (case_id, stage_id, kind, worked_on, minutes, description, value, recorded_by, claim_number)
    select id, 1, 'time', '2020-01-01', 60, 'Work', 60, 1, 1
    from legal_case, generate_series(1, case when id <= {FULL} then 10000 else 1 end)
    """

PAID_BY_HAND = f"""
    insert into interim_payment (case_id, reference, paid_on, amount)
    select id, left(n || '{NAME}', 200), '2020-03-01', 1
    from generate_series(1, {FULL}) id, generate_series(1, 999) n
    """


def remittance(reference, kind, amount, ids):
    items = [{"case_id": each, "kind": kind, "amount": amount} for each in ids]
    return {"reference": reference, "paid_on": "2020-06-01", "amount": amount * len(items), "items": items}


def send(path, body, port=PORTS[0], token=ADMIN):
    start = time.monotonic()
    status, reply = Client(port, token, timeout=900).send("POST", path, body)
    print(f"{time.monotonic() - start:6.3f} s  {status} POST {path}")
    return status, reply


def at_once(*requests):
    """Each is sent by another manager, and the copies take them in turn."""
    tokens = [Client(PORTS[0], ADMIN).new_token("manager") for _ in requests]
    with ThreadPoolExecutor(len(requests)) as pool:
        sent = [pool.submit(send, *each, PORTS[i % 2], tokens[i]) for i, each in enumerate(requests)]
        return [each.result()[0] for each in sent]


def owed():
    totals = Client(PORTS[0], ADMIN).ok("GET", "/reports/outstanding-totals")
    return totals["owed_to_office"] - totals["owed_to_funder"]


def submit(case_id):
    return Client(PORTS[case_id % 2], ADMIN).ok("POST", f"/cases/{case_id}/claims")


with running(PORTS[0]), running(PORTS[1]):
    Client(PORTS[0], ADMIN).add_housing_scheme()
    load(CLAIMED)

    halves = [remittance("RA1", "claim", 100, IDS), remittance("RA2", "claim", 100, reversed(IDS))]
    assert at_once(*(("/remittances", half) for half in halves)) == [201, 201]
    assert Client(PORTS[0], ADMIN).ok("GET", "/reports/outstanding")["items"] == []
    for ids in ([], range(1, CASES + 2)):
        status, reply = send("/remittances", remittance("RA3", "claim", 100, ids))
        assert status == 400 and reply.get("code") != "unknown_case", reply

    load(PAID_BY_HAND)

    # Each claim item is compared with all of its case's payments. The last case has one that matches.
    by_hand = {"reference": "ra4", "paid_on": "2020-03-01", "amount": 1}
    status, payment = send(f"/cases/{CASES}/interim-payments", by_hand)
    status, reply = send("/remittances", remittance("RA4", "claim", 1, IDS))
    assert (status, reply["code"]) == (409, "reference_taken") and str(CASES) in reply["error"].split()
    Client(PORTS[0], ADMIN).ok("DELETE", f"/cases/{CASES}/interim-payments/{payment['id']}")

    before = owed()
    largest = remittance(NAME, "interim", MOST // CASES, IDS)
    status, recorded = send("/remittances", largest)
    assert status == 201 and recorded["items"] == largest["items"], (status, recorded)
    assert owed() == before - MOST
    assert Client(PORTS[0], ADMIN).ok("GET", f"/remittances/{recorded['id']}") == recorded

    status, reply = send("/remittances", remittance("RA3", "interim", 1, range(CASES, FULL - 1, -1)))
    assert (status, reply["code"]) == (409, "over_quota") and str(FULL) in reply["error"].split()

    # Once its payments are deducted, reversing it makes a claim on every case.
    with ThreadPoolExecutor(4) as pool:
        assert all(claim["interim_deducted"] >= MOST // CASES for claim in pool.map(submit, IDS))
    reversal = f"/remittances/{recorded['id']}/reversal", {"reason": NOTE}
    assert sorted(at_once(reversal, reversal)) == [200, 409]
    assert owed() == before
    for case_id in (1, CASES):
        latest = Client(PORTS[0], ADMIN).ok("GET", f"/cases/{case_id}/claims")["items"][0]
        assert (latest["number"], latest["total"], latest["due"]) == (3, 200, MOST // CASES)
