#!/usr/bin/env python3
"""Two copies of the server share a database. Each is sent half of every outage, at the same time,
so an interruption is only right if the later load saw the earlier one's events. Then both start
at once on interruptions that are outdated, and neither may answer until all are up to date.
"""
from concurrent.futures import ThreadPoolExecutor

from service import PORT, account, call, load_network, outdate_interruptions, serving, sql

customers = [
    {"id": f"M{m}", "transformer": f"T{m // 10}", "line": "L1", "region": "Umbria", "town": "Todi", "street": "Via Roma"}
    for m in range(1000)
]

with serving(), serving(PORT + 1), ThreadPoolExecutor(2) as pool:
    engineer = account(name="elena", role="engineer")
    load_network(engineer, customers)
    for day in [f"2026-01-{n}" for n in range(10, 20)]:

        def send(port, kind, time):
            events = [{"meter": it["id"], "at": f"{day}T{time}:00Z", "kind": kind} for it in customers]
            call(engineer, "POST", "/events", {"events": events}, port)

        list(pool.map(send, [PORT, PORT + 1], ["off", "on"], ["08:00", "08:30"]))
        figures = call(engineer, "GET", f"/league/lines?from={day}&to={day}")["total"]["unplanned"]
        assert (figures["interruptions"], figures["customer_minutes"], figures["unresolved"]) == (1000, 30_000, 0), figures

sql("update interruption set minutes = 1")
outdate_interruptions()


def first_report(port):
    with serving(port):
        return call(engineer, "GET", "/league/lines?from=2026-01-01&to=2026-01-31", port=port)["total"]["unplanned"]


with ThreadPoolExecutor(2) as pool:
    for figures in pool.map(first_report, [PORT, PORT + 1]):
        assert (figures["interruptions"], figures["customer_minutes"]) == (10_000, 300_000), figures
