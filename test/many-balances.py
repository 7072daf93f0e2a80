#!/usr/bin/env python3
"""Times the reports of what's owed among 50,000 claimed cases, when few are settled and when most are."""
import os
import sys
import time

sys.dont_write_bytecode = True
from service import ADMIN, Client, load, running

PORT = int(os.environ["PORT"])
CASES = 50_000

# Each case has three claims, for 700, 800 and 900, and an interim payment of 50.
CLAIMED = f"""
    insert into legal_case (reference, reading_hash, client, scheme_id)
    select 'H/' || n, int4send(n), 'Jo', 1 from generate_series(1, {CASES}) n;
    insert into fee_claim
    select id, n, 1, date '2020-06-01' + n, 'hourly', 600 + 100 * n, 600 + 100 * n, previous, deducted,
      600 + 100 * n - previous - deducted
    from (values (1, 0, 50), (2, 700, 0), (3, 800, 0)) made (n, previous, deducted), legal_case;
    insert into interim_payment (case_id, reference, paid_on, amount, deducted_in)
    select id, 'R1', '2020-06-01', 50, 1 from legal_case
    """


def remitted(first_id, amount, cases, reason="null"):
    """Remittances of 50 items each, which pay the amount on that many cases."""
    return f"""
        insert into remittance
        select id, 'RA' || id, int4send(id), '2020-07-01', 50 * {amount}, {reason}
        from generate_series({first_id}, {first_id + cases // 50 - 1}) id;
        insert into remittance_item
        select {first_id} + n / 50, n % 50, n + 1, 'claim', {amount} from generate_series(0, {cases - 1}) n
        """


def quick(path):
    """Goes by the best of three, so that a busy machine matters less."""
    admin, times = Client(PORT, ADMIN), []
    for _ in range(3):
        start = time.monotonic()
        reply = admin.ok("GET", path)
        times.append(time.monotonic() - start)
    print(f"{min(times):6.3f} s  GET {path}")
    assert min(times) < 3, (path, times)
    return reply


def check(owed, first_owed):
    assert quick("/reports/outstanding-totals") == {"owed_to_office": owed, "owed_to_funder": 0}
    for query in ("", "?unpaid_before=2020-06-04"):
        assert quick(f"/reports/outstanding{query}")["items"][0]["case_id"] == first_owed
    assert quick("/reports/outstanding?unpaid_before=2020-06-03")["items"] == []
    assert quick(f"/cases/{CASES}/balance")["unpaid_since"].startswith("2020-06-03")
    assert quick(f"/remittances?case_id={CASES}")["items"][-1]["id"] == CASES // 50


with running(PORT):
    Client(PORT, ADMIN).add_housing_scheme()

    load(CLAIMED, remitted(1, 700, CASES), remitted(1001, 9, CASES, reason="'Typo'"))
    check(owed=CASES * 150, first_owed=1)

    load(remitted(2001, 150, CASES - 50), "analyze legal_case, fee_claim, interim_payment, remittance, remittance_item")
    check(owed=50 * 150, first_owed=CASES - 49)
