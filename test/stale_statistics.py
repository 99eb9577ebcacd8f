#!/usr/bin/env python3
"""A town's reports have to be quick from the moment that it's loaded, whatever Postgres believes.

Here it only takes statistics when it's told to. They're missing or out of date in a different way
for each town, which has its own region, line and day of outage. A report takes well under a second,
and one that compares each of a town's rows with each of the others takes about a minute.
"""
import time
from datetime import date, timedelta
from itertools import count

from service import account, call, load, load_network, serving, sql

LARGE = 12_000
MOST_SECONDS = 10
DAYS = (date(2025, 1, 1) + timedelta(n) for n in count())


def on_each_table(statement):
    each = f"execute format('{statement}', name)"
    sql(f"do $$ declare name text; begin for name in select tablename from pg_tables where schemaname = current_schema() loop {each}; end loop; end $$")


def customers_of(name, size):
    return [{"id": f"{name} {n}", "transformer": f"{name} {n // 10}", "line": name, "region": name, "town": name, "street": f"Via {n}"} for n in range(size)]


def load_with_outage(engineer, customers):
    day = next(DAYS)
    load_network(engineer, customers)
    load(engineer, "events", [{"meter": it["id"], "at": f"{day}T08:{minute}:00Z", "kind": kind} for it in customers for minute, kind in [("00", "off"), ("30", "on")]])
    return day


def expect_quick_reports(town, size, day, on, times=1):
    official = account(name=town, role="official", town=town)
    manager = account(name=f"manager of {town}", role="manager")
    call(manager, "PUT", "/thresholds", {"storm_minutes_per_customer": 60})  # so that each table needs the days too
    for period in ["from=2025-01-01&to=2025-12-31", f"from={day}&to={day}"] * times:
        filters = [f"town={town}", f"line={on}", f"region={on}", f"town={town}&line={on}", f"town={town}&region={on}"]
        for token, path in [(official, f"/town-totals?{period}")] + [(manager, f"/league/streets?{period}&{it}") for it in filters]:
            began = time.monotonic()
            reply = call(token, "GET", path)
            assert time.monotonic() - began < MOST_SECONDS, path
            figures = reply.get("total", reply)
            assert (figures["customers"], figures["unplanned"]["minutes_per_customer"]) == (size, 30), (path, figures)


def add_town(engineer, town, size=LARGE, times=1):
    day = load_with_outage(engineer, customers_of(town, size))
    expect_quick_reports(town, size, day, on=town, times=times)
    return day


with serving():
    on_each_table("alter table %I set (autovacuum_enabled = off)")
    engineer = account(name="elena", role="engineer")

    # The statistics are of a tiny network, whose reports were run often enough to keep their plans.
    load_with_outage(engineer, customers_of("Narni", 5))
    on_each_table("analyze %I")
    add_town(engineer, "Todi", size=5, times=50)
    add_town(engineer, "Terni")

    # They list every town, region, line and day but the new ones.
    on_each_table("analyze %I")
    day = add_town(engineer, "Orvieto")

    # The town is new, but its customers aren't.
    on_each_table("analyze %I")
    load_network(engineer, [{**it, "town": "Amelia"} for it in customers_of("Orvieto", LARGE)])
    expect_quick_reports("Amelia", LARGE, day, on="Orvieto")

    # Each town that they know of has one customer.
    load_network(engineer, [{**it, "town": it["id"]} for name in ["Terni", "Orvieto"] for it in customers_of(name, LARGE)])
    on_each_table("analyze %I")
    add_town(engineer, "Spoleto")
