#!/usr/bin/env python3
"""Fills one case to every quota with the largest amounts, and takes it through each route.

Filling the case takes most of the time, so the steps share it. The end of this file runs them in
order, and each says what it needs from the earlier ones.
"""
import os
import sys
import time
from concurrent.futures import ThreadPoolExecutor

sys.dont_write_bytecode = True
from service import ADMIN, Client, run_sql, running

PORT = int(os.environ["PORT"])
STAGES, LINES, PAYMENTS, MOST = 50, 10_000, 1000, 100_000_000
KINDS, DAYS = ("time", "expense"), ("2020-01-01", "2020-01-02")
APPROVALS = STAGES * len(KINDS) * len(DAYS)
NAME, NOTE = "\U0001F4C1" * 200, "\U0001F4C1" * 4000


def timed(client, method, path, body=None):
    start = time.monotonic()
    reply = client.ok(method, path, body)
    print(f"{time.monotonic() - start:6.3f} s  {method} {path}")
    return reply


def send_all(requests):
    def send_share(share):
        client = Client(PORT, ADMIN)
        for path, body in requests[share::4]:
            client.ok("POST", path, body)

    with ThreadPoolExecutor(4) as pool:
        list(pool.map(send_share, range(4)))


def is_over_quota(request):
    status, reply = Client(PORT, ADMIN).send("POST", *request)
    return (status, reply["code"]) == (409, "over_quota")


def approval(case, stage_id, kind, day):
    limits = {"starts_on": day, "ends_on": day, "amount": MOST}
    return f"{case}/approvals", {"stage_id": stage_id, "kind": kind, **limits}


def line(case, stage_id, kind, day, description):
    body = {"stage_id": stage_id, "worked_on": day, "description": description}
    if kind == "time":
        return f"{case}/time", {**body, "minutes": 1440}
    return f"{case}/expenses", {**body, "amount": MOST}


def payment(case, number):
    body = {"reference": f"{number}{NAME}"[:200], "paid_on": "2020-03-01", "amount": MOST}
    return f"{case}/interim-payments", body


def open_full_case(admin):
    """Returns the case's path. Each approval has 50 lines, which come to more than it allows."""
    stages = [{"name": NAME, "fixed_fee": MOST // STAGES, "hourly_rate": 1_000_000}] * STAGES
    scheme = timed(admin, "POST", "/schemes", {"name": NAME, "threshold": MOST, "stages": stages})
    opened = admin.ok("POST", "/cases", {"reference": NAME, "client": NAME, "scheme_id": scheme["id"]})
    case = f"/cases/{opened['id']}"
    scopes = [(stage["id"], kind, day) for stage in scheme["stages"] for kind in KINDS for day in DAYS]

    # Each scope's first and last lines are sent. Sending the rest too would take over a minute.
    send_all([line(case, *scope, NOTE) for scope in scopes])
    copies = f"""
        insert into line (case_id, stage_id, kind, worked_on, minutes, description, value, recorded_by)
        select case_id, stage_id, kind, worked_on, minutes, 'Work', value, recorded_by
        from line, generate_series(1, {LINES // APPROVALS - 2})
        """
    run_sql(copies)  # The rules stay on, to show that these are lines that the database would take.
    send_all([line(case, *scope, "Work") for scope in scopes])
    send_all([approval(case, *scope) for scope in scopes])
    send_all([payment(case, n) for n in range(PAYMENTS)])

    assert is_over_quota(approval(case, scopes[0][0], "time", "2020-01-03"))
    assert is_over_quota(line(case, *scopes[0], "Work")) and is_over_quota(payment(case, PAYMENTS))
    return case


def change_reference(admin, case):
    """Needs the case to have no claim yet."""
    assert timed(admin, "PATCH", case, {"reference": "\ufdfa" * 200})["reference"] == "\ufdfa" * 200


def submit(admin, case):
    """Needs the case to have no claim yet. Bills every line, and deducts every payment."""
    assert timed(admin, "GET", "/reports/unbilled-work")["items"][0]["lines"] == LINES
    estimate = timed(admin, "GET", f"{case}/estimate")
    claim = timed(admin, "POST", f"{case}/claims")
    assert estimate["due"] == claim["due"] == (APPROVALS - PAYMENTS) * MOST


def cut_and_restore(admin, assessor, case, billed):
    """Needs a billed line, and leaves it worth what it was."""
    cut = timed(assessor, "POST", f"{case}/lines/{billed['id']}/cuts", {"amount": 1, "reason": NOTE})
    timed(admin, "POST", f"{case}/cuts/{cut['id']}/appeal", {"grounds": NOTE})
    timed(assessor, "GET", "/reports/open-appeals")
    timed(assessor, "POST", f"{case}/cuts/{cut['id']}/decision", {"restored": 1})


def withdraw_approval(admin, case, billed):
    """Withdraws that line's approval. Needs every line to be billed, and none cut or corrected."""
    amended, left = f"{case}/approvals/{billed['approval_id']}", APPROVALS - 1
    timed(admin, "PATCH", amended, {"amount": 1})
    timed(admin, "DELETE", amended)
    assert timed(admin, "GET", f"{case}/claims")["items"][0]["total"] == left * MOST

    [unfunded] = timed(admin, "GET", "/reports/unfunded-work")["items"]
    all_work = LINES // 2 * (MOST + 24 * 1_000_000)
    assert unfunded["no_approval"] == LINES // APPROVALS * billed["value"]
    assert unfunded["no_approval"] + unfunded["over_amount"] == all_work - left * MOST
    assert len(timed(admin, "GET", f"{case}/approvals")["items"]) == left
    assert len(timed(admin, "GET", "/reports/approvals-nearly-used?ends_from=2020-01-01")["items"]) == 100


def reverse_payment(admin, case):
    """Needs the payments to be deducted. One that's reversed still counts toward the quota."""
    payments = timed(admin, "GET", f"{case}/interim-payments")["items"]
    assert len(payments) == PAYMENTS
    reversal = f"{case}/interim-payments/{payments[0]['id']}/reversal"
    assert timed(admin, "POST", reversal, {"reason": NOTE})["due"] == MOST
    assert is_over_quota(payment(case, 0))


def correct_expense(admin, case):
    """Needs the lines to be billed, and the payments deducted. Leaves one approval's lines worth nothing."""
    listed = admin.ok("GET", f"{case}/lines")["items"]
    expense = next(each for each in listed if each["kind"] == "expense" and each["approval_id"])

    # Once the other lines under its approval are worth nothing, each correction makes a claim.
    others = f"""
        update line set value = 0, corrected_from = value, correction_reason = 'Twice',
          corrected_by = 1, corrected_at = now()
        where (stage_id, kind, worked_on) = ({expense['stage_id']}, 'expense', '{expense['worked_on']}')
          and id <> {expense['id']}
        """
    run_sql(others)  # The rules stay on, to show that the latest claim is still right.
    for amount, due in (MOST - 1, -1), (0, 1 - MOST):
        right = {"amount": amount, "reason": NOTE}
        assert timed(admin, "POST", f"{case}/lines/{expense['id']}/correction", right)["corrected_from"] == MOST
        assert admin.ok("GET", f"{case}/claims?limit=1")["items"][0]["due"] == due


def main():
    case = open_full_case(Client(PORT, ADMIN))

    # These connect now, since the server may close a connection that's idle while the case fills.
    admin = Client(PORT, ADMIN)
    assessor = Client(PORT, admin.new_token("assessor"))
    change_reference(admin, case)
    submit(admin, case)
    billed = timed(admin, "GET", f"{case}/lines")["items"][0]
    cut_and_restore(admin, assessor, case, billed)
    withdraw_approval(admin, case, billed)
    reverse_payment(admin, case)
    correct_expense(admin, case)


with running(PORT):
    main()
