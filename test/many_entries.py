#!/usr/bin/env python3
"""One meter, and then one transformer, gets as many entries as the largest batch holds."""
from datetime import date, timedelta
from itertools import count

from service import account, call, largest_batches, load, load_network, serving

FIRST = date(2025, 1, 1)
ADDRESS = {"town": "Todi", "street": "Via Roma"}


def load_history(engineer, kind, id, fields_on):
    """Loads an entry for each day, twice over."""
    entries = next(largest_batches({"id": id, "from": str(FIRST + timedelta(n)), **fields_on(n)} for n in count()))
    for _ in range(2):
        load(engineer, f"{kind}s", entries)
    shown = call(engineer, "GET", f"/{kind}-history?id={id}")["items"]
    assert [it["from"] for it in shown] == [None] + [it["from"] for it in entries]


with serving():
    engineer = account(name="elena", role="engineer")
    load_network(engineer, [{"id": f"M{n}", "transformer": f"T{n}", "line": f"L{n}", "region": "Umbria", **ADDRESS} for n in range(3)])
    ends = [(f"{FIRST + timedelta(n)}T09:{minute}:00Z", kind) for n in range(10) for minute, kind in [("00", "off"), ("30", "on")]]
    load(engineer, "events", [{"meter": meter, "at": at, "kind": kind} for meter in ["M0", "M2"] for at, kind in ends])

    # Both of those meters are on L0 and L1 by turns.
    load_history(engineer, "meter", "M0", lambda n: {"transformer": f"T{n % 2}", **ADDRESS})
    load_history(engineer, "transformer", "T2", lambda n: {"line": f"L{n % 2}"})
    rows = call(engineer, "GET", "/league/lines?from=2025-01-01&to=2025-01-10")["rows"]
    shown = [(row["line"], row["customer_days"], row["unplanned"]["customer_minutes"]) for row in rows]
    assert shown == [("L0", 10, 300), ("L1", 20, 300)], shown
    assert len(call(engineer, "GET", "/interruptions")["items"]) == 20
    assert call(engineer, "GET", "/meters/M0")["in_service"]
