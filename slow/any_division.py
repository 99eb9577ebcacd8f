#!/usr/bin/env python3
"""Every report has to answer for a million customers, however they're divided among towns and streets.

Each customer's transformer is drawn, so a street is seldom on just one. They've all had a planned
and an unplanned outage, so every street has all that a report can count.
"""
import random
import sys
from collections import Counter
from pathlib import Path

sys.path.append(str(Path(__file__).parent.parent / "test"))
from million import CUSTOMERS, YEAR, customer, load_planned_and_unplanned
from service import account, call, load_network, serving

rng = random.Random(1)

# Each gives the town and the street of customer n.
DIVISIONS = [
    lambda n: (0, n // 5),
    lambda n: (n // 5, 0),
    lambda n: (int(rng.paretovariate(1)), rng.randrange(1000)),
]


def expect_figures(figures, customers):
    assert figures["customers"] == customers, figures
    assert figures["unplanned"]["minutes_per_customer"] == figures["planned"]["minutes_per_customer"] == 30, figures


def expect_reports(manager, customers, official):
    for name in ["region", "line", "transformer", "town", "street"]:
        table = call(manager, "GET", f"/league/{name}s?{YEAR}&storms=excluded&limit=10000")
        assert table["row_count"] == len({(it["town"] if name == "street" else None, it[name]) for it in customers})
        expect_figures(table["total"], CUSTOMERS)

    [day] = call(manager, "GET", f"/days?{YEAR}")["days"]
    assert day["unplanned"]["minutes_per_customer"] == 30, day

    [(town, size)] = Counter(it["town"] for it in customers).most_common(1)
    expect_figures(call(account(name=official, role="official", town=town), "GET", f"/town-totals?{YEAR}"), size)
    expect_figures(call(manager, "GET", f"/league/streets?{YEAR}&town={town}")["total"], size)


with serving():
    engineer = account(name="elena", role="engineer")
    manager = account(name="marco", role="manager")
    call(manager, "PUT", "/thresholds", {"storm_minutes_per_customer": 60})
    drawn = sorted(rng.randrange(10_000) for _ in range(CUSTOMERS))
    customers = [customer(n, transformer=f"T{t}", line=f"L{t // 20}") for n, t in enumerate(drawn)]

    for number, division in enumerate(DIVISIONS):
        for n, it in enumerate(rng.sample(customers, CUSTOMERS)):
            town, street = division(n)
            it.update(town=f"Town{town}", street=f"Via Giuseppe Garibaldi {street}")
        load_network(engineer, customers)

        if number == 0:
            load_planned_and_unplanned(engineer, customers)

        expect_reports(manager, customers, official=f"official {number}")
