"""Starts the built program, and calls it. The scripts beside this file share it."""
import contextlib
import decimal
import http.client
import json
import os
import subprocess
import time

ADMIN = "a token for the test scripts"


class Client:
    """One connection, so each thread needs its own."""

    def __init__(self, port, token, timeout=60):
        self.connection = http.client.HTTPConnection("127.0.0.1", port, timeout=timeout)
        self.headers = {"authorization": f"Bearer {token}", "content-type": "application/json"}

    def send(self, method, path, body=None):
        # Escaped and indented, which is the longest that a usual JSON writer makes it.
        data = None if body is None else json.dumps(body, indent=4).encode()
        self.connection.request(method, path, data, self.headers)
        reply = self.connection.getresponse()
        return reply.status, json.loads(reply.read() or "null", parse_float=decimal.Decimal)

    def ok(self, method, path, body=None):
        status, reply = self.send(method, path, body)
        assert 200 <= status < 300, (method, path, status, reply)
        return reply

    def every(self, path):
        page = self.ok("GET", path)
        items = page["items"]
        while page.get("next"):
            page = self.ok("GET", f"{path}?after={page['next']}")
            items += page["items"]
        return items

    def new_token(self, role):
        account = self.ok("POST", "/accounts", {"name": role, "role": role})
        return self.ok("POST", f"/accounts/{account['id']}/token")["token"]

    def add_housing_scheme(self, threshold=600):
        """Adds scheme 1, with just stage 1. Its fixed fee is 200, and a minute is worth 1."""
        stages = [{"name": "Advice", "fixed_fee": 200, "hourly_rate": 60}]
        self.ok("POST", "/schemes", {"name": "Housing", "threshold": threshold, "stages": stages})

    def open_housing_case(self, approved_time=None, threshold=600):
        """Adds that scheme and case 1, and returns the case's path. Any approval is for all of 2020."""
        self.add_housing_scheme(threshold)
        opened = self.ok("POST", "/cases", {"reference": "H/1", "client": "Jo", "scheme_id": 1})
        case = f"/cases/{opened['id']}"
        if approved_time is not None:
            limits = {"starts_on": "2020-01-01", "ends_on": "2020-12-31", "amount": approved_time}
            self.ok("POST", f"{case}/approvals", {"stage_id": 1, "kind": "time", **limits})
        return case


def is_up(port):
    try:
        with contextlib.closing(http.client.HTTPConnection("127.0.0.1", port, timeout=5)) as probe:
            probe.request("GET", "/healthz")
            return probe.getresponse().status == 200
    except OSError:
        return False


@contextlib.contextmanager
def running(port):
    settings = dict(os.environ, PORT=str(port), ADMIN_TOKEN=ADMIN)
    with open(f"server-{port}.log", "w") as log:
        server = subprocess.Popen([os.environ["PROGRAM"]], env=settings, stderr=log)
    try:
        deadline = time.monotonic() + 60
        while not is_up(port):
            assert server.poll() is None and time.monotonic() < deadline, "the server didn't start"
            time.sleep(0.1)
        yield
    finally:
        server.kill()
        server.wait()


def run_sql(script):
    """Writes rows directly, in one transaction. The database checks them by its rules."""
    subprocess.run(["psql", os.environ["DATABASE_URL"], "-qc", script], check=True)


def load(*statements):
    """Like run_sql with the database's rules off, for rows that they would take minutes to check."""
    tables = "legal_case approval line interim_payment fee_claim claim_stage remittance remittance_item".split()
    off, on = ([f"alter table {table} {how} trigger user" for table in tables] for how in ("disable", "enable"))
    run_sql(";".join([*off, *statements, "set constraints all immediate", *on]))
