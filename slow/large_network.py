#!/usr/bin/env python3
"""A million customers, in streets of five. One in each street has a planned and an unplanned outage.
Then they all move to another transformer, on days all through the year.
"""
import sys
from datetime import date, timedelta
from pathlib import Path

sys.path.append(str(Path(__file__).parent.parent / "test"))
from million import CUSTOMERS, YEAR, customer, load_planned_and_unplanned
from service import account, call, load, load_network, serving

SIZES = {"region": 500_000, "line": 2000, "transformer": 100, "town": 5000, "street": 5}

with serving():
    engineer = account(name="elena", role="engineer")
    customers = [customer(n, region=f"R{n // SIZES['region']}", town=f"Town {n // SIZES['town']}") for n in range(CUSTOMERS)]
    load_network(engineer, customers)
    load_planned_and_unplanned(engineer, customers[::5])

    # Every report has to answer, with its largest page.
    manager = account(name="marco", role="manager")
    call(manager, "PUT", "/thresholds", {"storm_minutes_per_customer": 10})
    for name, size in SIZES.items():
        table = call(manager, "GET", f"/league/{name}s?{YEAR}&storms=excluded&limit=10000")
        assert table["row_count"] == CUSTOMERS // size and len(table["rows"]) == min(CUSTOMERS // size, 10_000)
        for row in table["rows"] + [table["total"]]:
            assert row["unplanned"]["minutes_per_customer"] == row["planned"]["minutes_per_customer"] == 6, row

    [day] = call(manager, "GET", f"/days?{YEAR}")["days"]
    town = call(account(name="olga", role="official", town="Town 1"), "GET", f"/town-totals?{YEAR}")
    assert day["unplanned"]["minutes_per_customer"] == town["unplanned"]["minutes_per_customer"] == 6

    # A street's customers each move on a different day, but stay on their line.
    moves = [
        {"id": it["id"], "from": str(date(2025, 1, 2) + timedelta(n % 364)), "transformer": f"T{n // 100 ^ 1}", "town": it["town"], "street": it["street"]}
        for n, it in enumerate(customers)
    ]
    load(engineer, "meters", moves)
    for name in ["line", "street"]:
        table = call(manager, "GET", f"/league/{name}s?{YEAR}&storms=excluded&limit=10000")
        assert table["total"]["customer_days"] == 365 * CUSTOMERS
        for row in table["rows"]:
            assert row["customers"] == row["average_customers"] == SIZES[name], row
            assert row["unplanned"]["minutes_per_customer"] == row["planned"]["minutes_per_customer"] == 6, row
