#!/usr/bin/env python3
"""A million customers, in streets of five. One in each street has a planned and an unplanned outage.
Then they all move to another transformer, on days all through the year.
"""
import sys
from datetime import date, timedelta
from pathlib import Path

sys.path.append(str(Path(__file__).parent.parent / "test"))
from service import account, call, load, load_network, serving

CUSTOMERS = 1_000_000
YEAR = "from=2025-01-01&to=2025-12-31"
SIZES = {"region": 500_000, "line": 2000, "transformer": 100, "town": 5000, "street": 5}

with serving():
    engineer = account(name="elena", role="engineer")
    customers = [{"id": f"IT001E{n:08}", **{name: f"{name} {n // size}" for name, size in SIZES.items()}} for n in range(CUSTOMERS)]
    load_network(engineer, customers)
    works = {"starts_at": "2025-03-01T08:00:00Z", "ends_at": "2025-03-01T12:00:00Z"}
    load(engineer, "planned_works", [{"id": line, "line": line, **works} for line in {it["line"] for it in customers}])

    ends = [(f"2025-{day}T08:{minute}:00Z", kind) for day in ["03-01", "11-03"] for minute, kind in [("00", "off"), ("30", "on")]]
    load(engineer, "events", [{"meter": it["id"], "at": at, "kind": kind} for it in customers[::5] for at, kind in ends])

    # Every report has to answer, with its largest page.
    manager = account(name="marco", role="manager")
    call(manager, "PUT", "/thresholds", {"storm_minutes_per_customer": 10})
    for name, size in SIZES.items():
        table = call(manager, "GET", f"/league/{name}s?{YEAR}&storms=excluded&limit=10000")
        assert table["row_count"] == CUSTOMERS // size and len(table["rows"]) == min(CUSTOMERS // size, 10_000)
        for row in table["rows"] + [table["total"]]:
            assert row["unplanned"]["minutes_per_customer"] == row["planned"]["minutes_per_customer"] == 6, row

    [day] = call(manager, "GET", f"/days?{YEAR}")["days"]
    town = call(account(name="olga", role="official", town="town 1"), "GET", f"/town-totals?{YEAR}")
    assert day["unplanned"]["minutes_per_customer"] == town["unplanned"]["minutes_per_customer"] == 6

    # A street's customers each move on a different day, but stay on their line.
    moves = [
        {"id": it["id"], "from": str(date(2025, 1, 2) + timedelta(n % 364)), "transformer": f"transformer {n // 100 ^ 1}", "town": it["town"], "street": it["street"]}
        for n, it in enumerate(customers)
    ]
    load(engineer, "meters", moves)
    for name in ["line", "street"]:
        table = call(manager, "GET", f"/league/{name}s?{YEAR}&storms=excluded&limit=10000")
        assert table["total"]["customer_days"] == 365 * CUSTOMERS
        for row in table["rows"]:
            assert row["customers"] == row["average_customers"] == SIZES[name], row
            assert row["unplanned"]["minutes_per_customer"] == row["planned"]["minutes_per_customer"] == 6, row
