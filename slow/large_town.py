#!/usr/bin/env python3
"""A million customers are all in Roma. One in five has a planned and an unplanned outage."""
import sys
from pathlib import Path

sys.path.append(str(Path(__file__).parent.parent / "test"))
from million import CUSTOMERS, YEAR, customer, load_planned_and_unplanned
from service import account, call, load_network, serving

with serving():
    engineer = account(name="elena", role="engineer")
    customers = [customer(n) for n in range(CUSTOMERS)]
    load_network(engineer, customers)
    load_planned_and_unplanned(engineer, customers[::5])

    totals = call(account(name="olga", role="official", town="Roma"), "GET", f"/town-totals?{YEAR}")
    assert totals["customers"] == CUSTOMERS
    assert totals["unplanned"]["minutes_per_customer"] == totals["planned"]["minutes_per_customer"] == 6, totals
