"""Starts the built program, and calls it. The scripts beside this file share it."""
import contextlib
import decimal
import http.client
import json
import os
import subprocess
import time

ADMIN = "a token for the test scripts"


class Client:
    """One connection, so each thread needs its own."""

    def __init__(self, port, token, timeout=60):
        self.connection = http.client.HTTPConnection("127.0.0.1", port, timeout=timeout)
        self.headers = {"authorization": f"Bearer {token}", "content-type": "application/json"}

    def send(self, method, path, body=None):
        # Escaped and indented, which is the longest that a usual JSON writer makes it.
        data = None if body is None else json.dumps(body, indent=4).encode()
        self.connection.request(method, path, data, self.headers)
        reply = self.connection.getresponse()
        return reply.status, json.loads(reply.read() or "null", parse_float=decimal.Decimal)

    def ok(self, method, path, body=None):
        status, reply = self.send(method, path, body)
        assert 200 <= status < 300, (method, path, status, reply)
        return reply

    def every(self, path):
        page = self.ok("GET", path)
        items = page["items"]
        while page.get("next"):
            page = self.ok("GET", f"{path}?after={page['next']}")
            items += page["items"]
        return items

    def new_token(self, role):
        account = self.ok("POST", "/accounts", {"name": role, "role": role})
        return self.ok("POST", f"/accounts/{account['id']}/token")["token"]


def is_up(port):
    try:
        with contextlib.closing(http.client.HTTPConnection("127.0.0.1", port, timeout=5)) as probe:
            probe.request("GET", "/healthz")
            return probe.getresponse().status == 200
    except OSError:
        return False


@contextlib.contextmanager
def running(port):
    settings = dict(os.environ, PORT=str(port), ADMIN_TOKEN=ADMIN)
    with open(f"server-{port}.log", "w") as log:
        server = subprocess.Popen([os.environ["PROGRAM"]], env=settings, stderr=log)
    try:
        deadline = time.monotonic() + 60
        while not is_up(port):
            assert server.poll() is None and time.monotonic() < deadline, "the server didn't start"
            time.sleep(0.1)
        yield
    finally:
        server.kill()
        server.wait()


def load(*statements):
    """Writes rows directly, without the database's rules, which would take minutes to check them."""
    tables = "legal_case approval line interim_payment fee_claim claim_stage remittance remittance_item".split()
    off, on = ([f"alter table {table} {how} trigger user" for table in tables] for how in ("disable", "enable"))
    script = ";".join([*off, *statements, "set constraints all immediate", *on])
    subprocess.run(["psql", os.environ["DATABASE_URL"], "-qc", script], check=True)
