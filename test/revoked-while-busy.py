#!/usr/bin/env python3
"""Revokes an assessor while their cuts queue for one case. None may be saved after the answer."""
import os
import sys
import time
from concurrent.futures import ThreadPoolExecutor

sys.dont_write_bytecode = True
from service import ADMIN, Client, running

PORTS = [int(os.environ["PORT"]), int(os.environ["PORT"]) + 1]


def cut_until_refused(token, path):
    assessor, saved = Client(PORTS[0], token), 0
    for _ in range(1000):
        status, reply = assessor.send("POST", path, {"amount": 0.01, "reason": "Long"})
        if status == 401:
            return saved
        assert status == 201, (status, reply)
        saved += 1
    raise AssertionError("the revocation never took effect")


with running(PORTS[0]), running(PORTS[1]):
    admin = Client(PORTS[1], ADMIN)
    case = admin.open_housing_case(approved_time=9000)
    work = {"stage_id": 1, "worked_on": "2020-02-01", "minutes": 1440, "description": "Hearing"}
    cuts = f"{case}/lines/{admin.ok('POST', f'{case}/time', work)['id']}/cuts"
    admin.ok("POST", f"{case}/claims")
    account = admin.ok("POST", "/accounts", {"name": "Asa", "role": "assessor"})
    token_path = f"/accounts/{account['id']}/token"

    def count_cuts():  # Each one makes a claim.
        return admin.ok("GET", f"{case}/claims?limit=1")["items"][0]["number"] - 1

    for method in ("DELETE", "POST"):
        token, before = admin.ok("POST", token_path)["token"], count_cuts()
        with ThreadPoolExecutor(8) as pool:
            senders = [pool.submit(cut_until_refused, token, cuts) for _ in range(8)]
            while count_cuts() < before + 20 and not any(sender.done() for sender in senders):
                time.sleep(0.01)
            admin.ok(method, token_path)
            when_answered = count_cuts()
            saved = sum(sender.result() for sender in senders)

        assert count_cuts() == when_answered, f"{count_cuts() - when_answered} cuts were saved late"
        assert when_answered == before + saved and saved >= 20
