#!/usr/bin/env python3
"""A million customers are all in Roma. One in five has a planned and an unplanned outage."""
import sys
from pathlib import Path

sys.path.append(str(Path(__file__).parent.parent / "test"))
from service import account, call, load, load_network, serving

CUSTOMERS = 1_000_000
YEAR = "from=2025-01-01&to=2025-12-31"

with serving():
    engineer = account(name="elena", role="engineer")
    customers = [
        {"id": f"IT001E{n:08}", "transformer": f"T{n // 100}", "line": f"L{n // 2000}", "region": "Lazio", "town": "Roma", "street": f"Via {n // 5}"}
        for n in range(CUSTOMERS)
    ]
    load_network(engineer, customers)
    works = {"starts_at": "2025-03-01T08:00:00Z", "ends_at": "2025-03-01T12:00:00Z"}
    load(engineer, "planned_works", [{"id": line, "line": line, **works} for line in {it["line"] for it in customers}])
    ends = [(f"2025-{day}T08:{minute}:00Z", kind) for day in ["03-01", "11-03"] for minute, kind in [("00", "off"), ("30", "on")]]
    load(engineer, "events", [{"meter": it["id"], "at": at, "kind": kind} for it in customers[::5] for at, kind in ends])

    totals = call(account(name="olga", role="official", town="Roma"), "GET", f"/town-totals?{YEAR}")
    assert totals["customers"] == CUSTOMERS
    assert totals["unplanned"]["minutes_per_customer"] == totals["planned"]["minutes_per_customer"] == 6, totals
