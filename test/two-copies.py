#!/usr/bin/env python3
"""Runs two races on one case, through two copies of the server.

In the first, eight people work on the case at once, and the books must balance. In the second, each
of 100 references is sent both by hand and in a remittance, and only one of the two may count.
"""
import os
import random
import sys
from concurrent.futures import ThreadPoolExecutor

sys.dont_write_bytecode = True
from service import ADMIN, Client, running

PORTS = [int(os.environ["PORT"]), int(os.environ["PORT"]) + 1]


def act(seed, case, assessor_token):
    rng = random.Random(seed)
    office, assessor = Client(PORTS[seed % 2], ADMIN), Client(PORTS[seed % 2], assessor_token)

    def may_lose_race(client, path, body=None):
        status, reply = client.send("POST", path, body)
        assert status in (200, 201, 409), (path, status, reply)

    for turn in range(15):
        work = {"stage_id": 1, "worked_on": "2020-02-01", "minutes": 30, "description": "Call"}
        line = office.ok("POST", f"{case}/time", work)
        payment = {"reference": f"{seed}-{turn}", "paid_on": "2020-03-01", "amount": 7}
        office.ok("POST", f"{case}/interim-payments", payment)
        may_lose_race(office, f"{case}/claims")
        assessor.ok("POST", f"{case}/lines/{line['id']}/cuts", {"amount": 10, "reason": "Long"})
        correction, right = f"{case}/lines/{line['id']}/correction", {"minutes": 28, "reason": "Typo"}
        status, reply = office.send("POST", correction, {**right, "cut": 10})
        if status == 200:
            assert reply["cut"] == 10, reply
        else:  # Someone else has already won 4 of it back.
            assert reply["code"] == "cut_not_confirmed", reply
            assert office.ok("POST", correction, {**right, "cut": 6})["cut"] == 6
        cut = rng.choice(office.every(f"{case}/cuts"))
        may_lose_race(office, f"{case}/cuts/{cut['id']}/appeal", {"grounds": "Needed"})
        may_lose_race(assessor, f"{case}/cuts/{cut['id']}/decision", {"restored": 4})
        # Everyone goes for the same few, which have been deducted by now.
        wrong = office.ok("GET", f"{case}/interim-payments")["items"][turn]
        may_lose_race(office, f"{case}/interim-payments/{wrong['id']}/reversal", {"reason": "Typo"})


def race_to_work(case):
    """Returns what the case is owed afterward."""
    token = Client(PORTS[0], ADMIN).new_token("assessor")
    with ThreadPoolExecutor(8) as pool:
        list(pool.map(lambda seed: act(seed, case, token), range(8)))

    admin = Client(PORTS[1], ADMIN)
    claims = admin.every(f"{case}/claims")
    decided = sum(cut["appeal"] == "decided" for cut in admin.every(f"{case}/cuts"))
    earned = 120 * (28 - 10) + 4 * decided
    assert {claim["basis"] for claim in claims} == {"fixed_fee", "hourly"}
    assert claims[0]["total"] == earned
    assert sum(claim["interim_deducted"] for claim in claims) == 120 * 7
    assert sum(claim["interim_reversed"] for claim in claims) == 15 * 7
    owed = earned - (120 - 15) * 7
    assert sum(claim["due"] for claim in claims) == owed
    return owed


def race_to_enter_payments(case, owed):
    """Each reference is sent by hand through one copy, and in a remittance through the other."""

    def enter(is_by_hand, number):
        paid = {"reference": f"RA{number}", "paid_on": "2020-03-01", "amount": 1}
        items = [{"case_id": 1, "kind": "claim", "amount": 1}]
        request = (f"{case}/interim-payments", paid) if is_by_hand else ("/remittances", {**paid, "items": items})
        return Client(PORTS[is_by_hand], ADMIN).send("POST", *request)[0]

    with ThreadPoolExecutor(2) as pool:
        for number in range(100):
            assert sorted(pool.map(enter, [False, True], [number] * 2)) == [201, 409]
    assert Client(PORTS[1], ADMIN).ok("GET", f"{case}/balance")["outstanding"] == owed - 100


with running(PORTS[0]), running(PORTS[1]):
    case = Client(PORTS[0], ADMIN).open_housing_case(approved_time=9000, threshold=1500)
    owed = race_to_work(case)
    race_to_enter_payments(case, owed)
