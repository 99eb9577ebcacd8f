#!/usr/bin/env python3
"""Terni's 80,000 customers join a million in 50 towns, after Postgres has taken its statistics."""
import sys
import time
from pathlib import Path

sys.path.append(str(Path(__file__).parent.parent / "test"))
from million import CUSTOMERS, YEAR, customer, load_outages
from service import account, call, load_network, serving


def load_customers(engineer, numbers, town_of):
    customers = [customer(n, region="Umbria", town=town_of(n)) for n in numbers]
    load_network(engineer, customers)
    load_outages(engineer, customers[::5], ["11-03"])


def timed(token, path):
    began = time.monotonic()
    return call(token, "GET", path), time.monotonic() - began


with serving():
    engineer = account(name="elena", role="engineer")
    load_customers(engineer, range(CUSTOMERS), lambda n: f"Town {n // 20_000}")
    time.sleep(70)
    load_customers(engineer, range(CUSTOMERS, CUSTOMERS + 80_000), lambda n: "Terni")

    totals, totals_took = timed(account(name="olga", role="official", town="Terni"), f"/town-totals?{YEAR}")
    streets, streets_took = timed(engineer, f"/league/streets?{YEAR}&town=Terni")
    _, whole_took = timed(engineer, f"/league/streets?{YEAR}")
    assert (totals["customers"], totals["unplanned"]["customer_minutes"], totals["unplanned"]["minutes_per_customer"]) == (80_000, 480_000, 6), totals
    assert streets["row_count"] == 16_000
    assert max(totals_took, streets_took) <= whole_took, (totals_took, streets_took, whole_took)
