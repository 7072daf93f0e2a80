#!/usr/bin/env python3
"""Eight people work on one case at once, through two copies of the server. The books must balance."""
import os
import random
import sys
from concurrent.futures import ThreadPoolExecutor

sys.dont_write_bytecode = True
from service import ADMIN, Client, running

PORTS = [int(os.environ["PORT"]), int(os.environ["PORT"]) + 1]
THRESHOLD, FIXED_FEE = 1500, 200


def act(seed, case, stage_id, assessor_token):
    rng = random.Random(seed)
    office, assessor = Client(PORTS[seed % 2], ADMIN), Client(PORTS[seed % 2], assessor_token)

    def may_lose_race(client, path, body=None):
        status, reply = client.send("POST", path, body)
        assert status in (200, 201, 409), (path, status, reply)

    for turn in range(15):
        work = {"stage_id": stage_id, "worked_on": "2020-02-01", "minutes": 30, "description": "Call"}
        line = office.ok("POST", f"{case}/time", work)
        payment = {"reference": f"{seed}-{turn}", "paid_on": "2020-03-01", "amount": 7}
        office.ok("POST", f"{case}/interim-payments", payment)
        may_lose_race(office, f"{case}/claims")
        assessor.ok("POST", f"{case}/lines/{line['id']}/cuts", {"amount": 10, "reason": "Long"})
        correction, right = f"{case}/lines/{line['id']}/correction", {"minutes": 28, "reason": "Typo"}
        status, reply = office.send("POST", correction, {**right, "cut": 10})
        if status == 200:
            assert reply["cut"] == 10, reply
        else:  # Someone else has already won 4 of it back.
            assert reply["code"] == "cut_not_confirmed", reply
            assert office.ok("POST", correction, {**right, "cut": 6})["cut"] == 6
        cut = rng.choice(office.every(f"{case}/cuts"))
        may_lose_race(office, f"{case}/cuts/{cut['id']}/appeal", {"grounds": "Needed"})
        may_lose_race(assessor, f"{case}/cuts/{cut['id']}/decision", {"restored": 4})
        # Everyone goes for the same few, which have been deducted by now.
        wrong = office.ok("GET", f"{case}/interim-payments")["items"][turn]
        may_lose_race(office, f"{case}/interim-payments/{wrong['id']}/reversal", {"reason": "Typo"})


with running(PORTS[0]), running(PORTS[1]):
    admin = Client(PORTS[0], ADMIN)
    stages = [{"name": "Advice", "fixed_fee": FIXED_FEE, "hourly_rate": 60}]
    scheme = admin.ok("POST", "/schemes", {"name": "Housing", "threshold": THRESHOLD, "stages": stages})
    stage_id = scheme["stages"][0]["id"]
    opened = admin.ok("POST", "/cases", {"reference": "H/1", "client": "Jo", "scheme_id": scheme["id"]})
    case = f"/cases/{opened['id']}"
    dates = {"starts_on": "2020-01-01", "ends_on": "2020-12-31"}
    admin.ok("POST", f"{case}/approvals", {"stage_id": stage_id, "kind": "time", "amount": 9000, **dates})
    token = admin.new_token("assessor")

    with ThreadPoolExecutor(8) as pool:
        list(pool.map(lambda seed: act(seed, case, stage_id, token), range(8)))

    admin = Client(PORTS[1], ADMIN)
    claims = admin.every(f"{case}/claims")
    decided = sum(cut["appeal"] == "decided" for cut in admin.every(f"{case}/cuts"))
    earned = 120 * (28 - 10) + 4 * decided
    assert {claim["basis"] for claim in claims} == {"fixed_fee", "hourly"}
    assert claims[0]["total"] == earned
    assert sum(claim["interim_deducted"] for claim in claims) == 120 * 7
    assert sum(claim["interim_reversed"] for claim in claims) == 15 * 7
    assert sum(claim["due"] for claim in claims) == earned - (120 - 15) * 7

    # Each reference is sent by hand through one copy, and in a remittance through the other.
    def enter(is_by_hand, number):
        paid = {"reference": f"RA{number}", "paid_on": "2020-03-01", "amount": 1}
        items = [{"case_id": opened["id"], "kind": "claim", "amount": 1}]
        request = (f"{case}/interim-payments", paid) if is_by_hand else ("/remittances", {**paid, "items": items})
        return Client(PORTS[is_by_hand], ADMIN).send("POST", *request)[0]

    with ThreadPoolExecutor(2) as pool:
        for number in range(100):
            assert sorted(pool.map(enter, [False, True], [number] * 2)) == [201, 409]
    assert admin.ok("GET", f"{case}/balance")["outstanding"] == earned - (120 - 15) * 7 - 100
