#!/usr/bin/env python3
"""Starts on 50,000 cases whose references have no hashes yet, and opens, finds and renames cases."""
import os
import sys
import time
from concurrent.futures import ThreadPoolExecutor

sys.dont_write_bytecode = True
from service import ADMIN, Client, run_sql, running

PORTS = [int(os.environ["PORT"]), int(os.environ["PORT"]) + 1]
CASES = 50_000


def open_case(client, reference):
    return client.send("POST", "/cases", {"reference": reference, "client": "Jo", "scheme_id": 1})[0]


def change_reference(client, case_id, reference):
    return client.send("PATCH", f"/cases/{case_id}", {"reference": reference})[0]


def find(client, number):
    return [case["reference"] for case in client.ok("GET", f"/cases?reference=h%2F{number}")["items"]]


def race(spelling):
    client = Client(PORTS[spelling % 2], ADMIN)
    return [open_case(client, f"R/{number}" + " " * spelling) for number in range(100)]


def race_with_changes(spelling):
    """Half of the callers open a case, and the others each change the reference of another one."""
    client = Client(PORTS[spelling % 2], ADMIN)
    references = [f"S/{number}" + " " * spelling for number in range(100)]
    if spelling < 4:
        return [open_case(client, reference) for reference in references]
    return [change_reference(client, 100 * spelling + n, each) for n, each in enumerate(references)]


def best_times(*calls):
    """Takes the calls in turn, and the best time of each, so that a busy machine doesn't matter."""
    times = [[] for _ in calls]
    for number in range(200):
        for call, taken in zip(calls, times):
            start = time.monotonic()
            assert call(number)
            taken.append(time.monotonic() - start)
    return [min(taken) for taken in times]


with running(PORTS[0]):
    Client(PORTS[0], ADMIN).add_housing_scheme()

# The rules stay on, to show that the database lets a stored case lose its hash, as README.md advises.
# They refuse a new case that has none, so each starts with a made-up one.
run_sql(f"""
    insert into legal_case (reference, reading_hash, client, scheme_id)
    select 'H/' || n, int4send(n), 'Jo', 1 from generate_series(1, {CASES}) n
    """)
run_sql("update legal_case set reading_hash = null")

start = time.monotonic()
with running(PORTS[0]), running(PORTS[1]):
    print(f"{time.monotonic() - start:6.3f} s  to start")
    admin = Client(PORTS[0], ADMIN)
    assert all(find(admin, number) == [f"H/{number}"] for number in [*range(1, CASES, 499), CASES])

    by_id, finding, adding_account, opening, refusing, changing = best_times(
        lambda n: admin.ok("GET", f"/cases/{CASES - n}"),
        lambda n: find(admin, CASES - n),
        lambda n: admin.ok("POST", "/accounts", {"name": "Ann", "role": "caseworker"}),
        lambda n: open_case(admin, f"N/{n}") == 201,
        lambda n: open_case(admin, f"h/{CASES - n}") == 409,
        lambda n: change_reference(admin, n + 1, f"V/{n}") == 200,
    )
    print(f"{finding * 1000:6.3f} ms to find a case, and {opening * 1000:.3f} ms to open one")
    assert finding < 5 * by_id, (finding, by_id)
    assert max(opening, refusing, changing) < 10 * adding_account, (opening, refusing, changing, adding_account)

    with ThreadPoolExecutor(8) as pool:
        for statuses in zip(*pool.map(race, range(8))):
            assert sorted(statuses) == [201] + [409] * 7, statuses
        for statuses in zip(*pool.map(race_with_changes, range(8))):
            assert sorted(statuses) in ([200] + [409] * 7, [201] + [409] * 7), statuses
