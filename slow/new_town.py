#!/usr/bin/env python3
"""Terni's 80,000 customers join a million in 50 towns, after Postgres has taken its statistics."""
import sys
import time
from pathlib import Path

sys.path.append(str(Path(__file__).parent.parent / "test"))
from service import account, call, load, load_network, serving

YEAR = "from=2025-01-01&to=2025-12-31"


def load_customers(engineer, numbers, town_of):
    customers = [
        {"id": f"IT001E{n:08}", "transformer": f"T{n // 100}", "line": f"L{n // 2000}", "region": "Umbria", "town": town_of(n), "street": f"Via {n // 5}"}
        for n in numbers
    ]
    load_network(engineer, customers)
    ends = [("2025-11-03T08:00:00Z", "off"), ("2025-11-03T08:30:00Z", "on")]
    load(engineer, "events", [{"meter": it["id"], "at": at, "kind": kind} for it in customers[::5] for at, kind in ends])


def timed(token, path):
    began = time.monotonic()
    return call(token, "GET", path), time.monotonic() - began


with serving():
    engineer = account(name="elena", role="engineer")
    load_customers(engineer, range(1_000_000), lambda n: f"Town {n // 20_000}")
    time.sleep(70)
    load_customers(engineer, range(1_000_000, 1_080_000), lambda n: "Terni")

    totals, totals_took = timed(account(name="olga", role="official", town="Terni"), f"/town-totals?{YEAR}")
    streets, streets_took = timed(engineer, f"/league/streets?{YEAR}&town=Terni")
    _, whole_took = timed(engineer, f"/league/streets?{YEAR}")
    assert (totals["customers"], totals["unplanned"]["customer_minutes"], totals["unplanned"]["minutes_per_customer"]) == (80_000, 480_000, 6), totals
    assert streets["row_count"] == 16_000
    assert max(totals_took, streets_took) <= whole_took, (totals_took, streets_took, whole_took)
