"""Starts the built program, and calls it and its database, for the scripts."""
import json
import os
import subprocess
import time
import urllib.error
import urllib.request
from concurrent.futures import ThreadPoolExecutor
from contextlib import contextmanager
from decimal import Decimal

PORT = int(os.environ["PORT"])
MAX_BODY = 8 << 20
ADMIN = "the-token-of-the-administrator"


def encode(body):
    return json.dumps(body, separators=(",", ":")).encode()


def call(token, method, path, body=None, port=PORT):
    request = urllib.request.Request(
        f"http://127.0.0.1:{port}{path}",
        method=method,
        data=None if body is None else encode(body),
        headers={"authorization": f"Bearer {token}", "content-type": "application/json"},
    )
    began = time.monotonic()
    with urllib.request.urlopen(request) as reply:
        answer = json.loads(reply.read() or "null", parse_float=Decimal)
    print(f"{time.monotonic() - began:6.2f} s  {method} {path}", flush=True)
    return answer


def account(**fields):
    added = call(ADMIN, "POST", "/accounts", fields)
    return call(ADMIN, "POST", f"/accounts/{added['id']}/token")["token"]


def largest_batches(records):
    batch, size = [], 100
    for record in records:
        length = len(encode(record)) + 1
        if size + length > MAX_BODY:
            yield batch
            batch, size = [], 100
        batch.append(record)
        size += length
    yield batch


def load(token, name, records, at_once=1):
    path = "/" + name.replace("_", "-")
    with ThreadPoolExecutor(at_once) as pool:
        list(pool.map(lambda batch: call(token, "POST", path, {name: batch}), largest_batches(records)))


def load_network(engineer, customers):
    load(engineer, "lines", {c["line"]: {"id": c["line"], "region": c["region"]} for c in customers}.values())
    load(engineer, "transformers", {c["transformer"]: {"id": c["transformer"], "line": c["line"]} for c in customers}.values())
    load(engineer, "meters", [{key: c[key] for key in ["id", "transformer", "town", "street"]} for c in customers])


def sql(statement):
    """Runs a statement on the program's database, for what no route can do."""
    subprocess.run(["psql", "-q", os.environ["DATABASE_URL"], "-c", statement], check=True)


def outdate_interruptions():
    """Has the next start work them all out again, as after an upgrade."""
    sql("insert into outdated select id from transformer")


def wait_until_serving(server, port, patience):
    deadline = time.monotonic() + patience
    while server.poll() is None and time.monotonic() < deadline:
        try:
            return urllib.request.urlopen(f"http://127.0.0.1:{port}/healthz").close()
        except urllib.error.URLError:
            time.sleep(0.1)
    raise SystemExit("the server didn't start")


@contextmanager
def serving(port=PORT, patience=60):
    with subprocess.Popen([os.environ["PROGRAM"]], env={**os.environ, "ADMIN_TOKEN": ADMIN, "PORT": str(port)}) as server:
        try:
            wait_until_serving(server, port, patience)
            yield
        finally:
            server.terminate()
