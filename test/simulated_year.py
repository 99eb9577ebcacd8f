#!/usr/bin/env python3
"""Makes up a year of outages, loses some of the meters' messages, and loads the rest out of order,
in the largest batches allowed. The reports then have to match what really happened, exactly.

Then it adds a region where the truth can't always be recovered, since transformers are small, clocks
disagree and any message may be lost. That has to match plain.py, and so does a third region, whose
meters move, retire and return.

Set TRANSFORMERS to try a larger network. Each has 50 meters.
"""
import os
import random
import time
from collections import Counter, defaultdict
from datetime import date, datetime, timedelta, timezone
from decimal import ROUND_HALF_UP, Decimal
from zoneinfo import ZoneInfo

import plain
from service import account, call, load, load_network, serving

TRANSFORMERS = int(os.environ.get("TRANSFORMERS", 400))
METERS_EACH = 50
YEAR = "from=2025-01-01&to=2025-12-31"
STORM_DAY = date(2025, 11, 3)
ROME = ZoneInfo("Europe/Rome")
rng = random.Random(1)


def make_customers():
    return [
        {
            "id": f"IT001E{t * METERS_EACH + m:08}",
            "transformer": f"T{t}",
            "line": f"L{t // 20}",
            "region": f"R{t // 100}",
            "town": f"Town {t // 30}",
            "street": f"Via {(t * METERS_EACH + m) // 17}",
        }
        for t in range(TRANSFORMERS)
        for m in range(METERS_EACH)
    ]


def make_year(customers):
    """Returns the events that arrive, the planned works, and each interruption that left a trace."""
    events, works, truth = [], [], []
    for first in range(0, len(customers), METERS_EACH):
        neighbors = customers[first : first + METERS_EACH]
        days = [(date(2025, 1, 1) + timedelta(n), "ordinary") for n in rng.sample(range(0, 300, 3), rng.randrange(7))]
        if rng.random() < 0.6:
            days.append((STORM_DAY, "storm"))
        if rng.random() < 0.3:
            days.append((date(2025, 12, 10), "planned"))

        for day, cause in days:
            start = datetime(day.year, day.month, day.day, tzinfo=ROME).astimezone(timezone.utc)
            start += timedelta(seconds=rng.randrange(23 * 3600))
            seconds = rng.randrange(1, 50_000 if cause == "storm" else 3600)
            end = start + timedelta(seconds=seconds)
            minutes = (Decimal(seconds) / 60).quantize(Decimal("0.01"), ROUND_HALF_UP)
            if cause == "planned":
                where = neighbors[0]["transformer"]
                works.append({"id": where, "transformer": where, "starts_at": start.isoformat(), "ends_at": end.isoformat()})

            # The last ten never lose power, and the first one's messages always arrive.
            for index, customer in enumerate(neighbors[:-10]):
                sent = [(kind, at) for kind, at in [("off", start), ("on", end)] if index == 0 or rng.random() > 0.05]
                events += [{"meter": customer["id"], "at": at.isoformat(), "kind": kind} for kind, at in sent]
                if sent:
                    truth.append((customer, cause, minutes, len(sent) == 1))
    rng.shuffle(events)
    return events, works, truth


def check_figures(figures, interruptions, customers, unresolved=0):
    minutes = sum(length for length, _ in interruptions)
    assert figures["interruptions"] == len(interruptions), figures
    assert figures["customer_minutes"] == minutes, figures
    assert figures["estimated_minutes"] == sum(length for length, is_estimate in interruptions if is_estimate), figures
    assert figures["unresolved"] == unresolved, figures
    assert figures["minutes_per_customer"] == (Decimal(minutes) / customers).quantize(Decimal("0.0001"), ROUND_HALF_UP), figures


def check_table(manager, name, storms, customers, truth):
    unplanned = {"included": ["ordinary", "storm"], "excluded": ["ordinary"], "only": ["storm"]}[storms]
    served = Counter(customer[name] for customer in customers)
    if name == "street":  # A street may cross into the next town, where it's another street.
        served = Counter((customer["town"], customer["street"]) for customer in customers)
    area_of = lambda row: (row["town"], row["street"]) if name == "street" else row[name]
    expected = defaultdict(list)
    for customer, cause, minutes, is_estimate in truth:
        if cause in unplanned or (cause == "planned" and storms != "only"):
            expected[area_of(customer), cause == "planned"].append((minutes, is_estimate))

    rows = []
    while len(rows) < len(served):
        table = call(manager, "GET", f"/league/{name}s?{YEAR}&storms={storms}&limit=10000&offset={len(rows)}")
        assert table["row_count"] == len(served) and table["storm_days"] == [STORM_DAY.isoformat()]
        rows += table["rows"]

    assert {area_of(row): row["customers"] for row in rows} == served
    for row in rows:
        check_figures(row["unplanned"], expected[area_of(row), False], row["customers"])
        check_figures(row["planned"], expected[area_of(row), True], row["customers"])
    scores = [row["unplanned"]["minutes_per_customer"] for row in rows]
    assert scores == sorted(scores, reverse=True)
    assert sum(row["unplanned"]["customer_minutes"] for row in rows) == table["total"]["unplanned"]["customer_minutes"]


def make_rural_year(neighbors):
    """Returns the events of 2024 that arrive from one transformer's meters."""
    events = set()
    drift = {customer["id"]: rng.randrange(-200, 201) for customer in neighbors}
    for day in rng.sample(range(2, 300), 8) + [320]:  # The last is a storm.
        start = int(datetime(2024, 1, 1, tzinfo=ROME).timestamp()) + day * 86400 + rng.randrange(86400)
        seconds = rng.randrange(1, 200_000 if day == 320 else 3600)
        for meter in drift:
            # Some keep their power, some get it back late, and some trip again soon after.
            end = start + seconds + rng.choice([0, 0, 0, rng.randrange(7200)])
            spells = rng.choices([[], [(start, end)], [(start, end), (end + 30, end + 90)]], [2, 7, 1])[0]
            sent = [plain.Event(meter, at + drift[meter], kind) for spell in spells for at, kind in zip(spell, ["off", "on"])]
            events.update(event for event in sent if rng.random() > 0.15)
    return events


def as_listed(meter, off, on):
    """Returns the fields that GET /interruptions should have."""
    sources = [it.meter if it and it.meter != meter else None for it in (off, on)]
    return {
        "meter": meter,
        "day": datetime.fromtimestamp((off or on).at, ROME).date().isoformat(),
        "status": "unresolved" if not (off and on) else "estimated" if any(sources) else "measured",
        "started_at": off and time.strftime("%Y-%m-%dT%H:%M:%S.000Z", time.gmtime(off.at)),
        "ended_at": on and time.strftime("%Y-%m-%dT%H:%M:%S.000Z", time.gmtime(on.at)),
        "minutes": off and on and (Decimal(on.at - off.at) / 60).quantize(Decimal("0.01"), ROUND_HALF_UP),
        "start_estimated_from": sources[0],
        "end_estimated_from": sources[1],
    }


def check_listed(engineer, period, expected):
    page = call(engineer, "GET", f"/interruptions?{period}&limit=1000")
    listed = page["items"]
    while page.get("next"):
        page = call(engineer, "GET", f"/interruptions?{period}&limit=1000&after={page['next']}")
        listed += page["items"]
    got = Counter(tuple(it[field] for field in expected[0]) for it in listed)
    wanted = Counter(tuple(it.values()) for it in expected)
    assert got == wanted, (got - wanted, wanted - got)


def check_rural_region(engineer, manager, other_customers):
    customers, events, expected, seen = [], [], [], Counter()
    for t in range(150):
        place = {"transformer": f"RT{t}", "line": f"RL{t // 15}", "region": "Rural", "town": "Borgo", "street": "Via Alta"}
        neighbors = [{"id": f"R{t}-{m}", **place} for m in range(1 + t % 10)]
        reported = make_rural_year(neighbors)
        customers += neighbors
        events += sorted(reported)
        expected += [(place["line"], as_listed(*it)) for it in plain.interruptions(reported, seen)]
    print(dict(seen))
    assert len(seen) == 4 and min(seen.values()) >= 50, "the hard cases have to come up"

    # Each load changes estimates that the earlier ones saved.
    load_network(engineer, customers)
    rng.shuffle(events)
    for part in range(4):
        load(engineer, "events", [{**it._asdict(), "at": datetime.fromtimestamp(it.at, ROME).isoformat()} for it in events[part::4]])

    year = "from=2024-01-01&to=2024-12-31"
    check_listed(engineer, year, [it for _, it in expected])

    by_day = Counter()
    for _, it in expected:
        by_day[it["day"]] += it["minutes"] or 0
    everyone = other_customers + len(customers)
    threshold = round(max(by_day.values()) / everyone / 2, 4)
    call(manager, "PUT", "/thresholds", {"storm_minutes_per_customer": float(threshold)})
    storm_days = sorted(day for day, minutes in by_day.items() if minutes > threshold * everyone)

    served = Counter(customer["line"] for customer in customers)
    for storms, kept in [("included", [False, True]), ("excluded", [False]), ("only", [True])]:
        table = call(manager, "GET", f"/league/lines?{year}&region=Rural&storms={storms}")
        assert table["storm_days"] == storm_days
        assert {row["line"]: row["customers"] for row in table["rows"]} == served
        for row in table["rows"]:
            own = [it for line, it in expected if line == row["line"] and (it["day"] in storm_days) in kept]
            known = [(it["minutes"], it["status"] == "estimated") for it in own if it["status"] != "unresolved"]
            check_figures(row["unplanned"], known, row["customers"], unresolved=len(own) - len(known))


def check_changing_region(engineer):
    """Each village's meters move between its two transformers, in the week when summer time began in 2023."""
    days = [date(2023, 3, 22) + timedelta(n) for n in range(10)]
    entries, events, expected, customer_days, seen = [], [], [], Counter(), Counter()
    villages = [(f"East{n}", f"West{n}") for n in range(100)]
    for east, west in villages:
        meters = [f"{east}-{m}" for m in range(8)]
        where, reported = {}, set()
        for meter in meters:
            for day in days:
                if day == days[0] or rng.random() < 0.3:
                    transformer = east if day == days[0] else rng.choice([east, east, west, west, None])
                    place = {"transformer": transformer, "town": "Colle", "street": "Via Bassa"}
                    entries.append({"id": meter, "from": day.isoformat(), **(place if transformer else {"retired": True})})
                where[meter, day] = transformer

        for day in rng.sample(days[1:7], 3):
            start = int(datetime(day.year, day.month, day.day, tzinfo=ROME).timestamp()) - rng.choice([60, 660])
            end = start + rng.choice([600, 600, 86400])
            sent = [plain.Event(it, at + 60 * rng.randrange(3), kind) for it in meters for at, kind in [(start, "off"), (end, "on")]]
            reported.update(event for event in sent if rng.random() > 0.25)

        network = lambda meter, day: where[meter, day]
        events += [{**it._asdict(), "at": datetime.fromtimestamp(it.at, ROME).isoformat()} for it in sorted(reported)]
        customer_days.update(filter(None, where.values()))
        for meter, off, on in plain.interruptions(reported, Counter(), network):
            ends = [network(meter, plain.day_of(it.at)) for it in (off, on) if it]
            expected.append({**as_listed(meter, off, on), "transformer": ends[0]})
            seen["across a move" if ends[0] != ends[-1] else expected[-1]["status"]] += 1
    print(dict(seen))
    assert len(seen) == 4 and min(seen.values()) >= 50, "the hard cases have to come up"

    # After each meter's first entry, the rest arrive in any order, mixed in with the events.
    load(engineer, "lines", [{"id": "Hills", "region": "Hills"}])
    load(engineer, "transformers", [{"id": it, "line": "Hills"} for village in villages for it in village])
    load(engineer, "meters", [it for it in entries if it["from"] == days[0].isoformat()])
    rng.shuffle(entries)
    rng.shuffle(events)
    for part in range(4):
        load(engineer, "events", events[part::4])
        load(engineer, "meters", entries[part::4])

    period = f"from={days[0]}&to={days[-1]}"
    check_listed(engineer, period, expected)
    table = call(engineer, "GET", f"/league/transformers?{period}&region=Hills&limit=1000")
    assert {row["transformer"]: row["customer_days"] for row in table["rows"]} == customer_days


def run():
    customers = make_customers()
    events, works, truth = make_year(customers)
    print(len(customers), "customers and", len(events), "events")

    engineer = account(name="elena", role="engineer")
    load_network(engineer, customers)
    load(engineer, "events", events, at_once=2)
    load(engineer, "planned_works", works)

    manager = account(name="marco", role="manager")
    call(manager, "PUT", "/thresholds", {"storm_minutes_per_customer": 20})
    for name in ["transformer", "line", "region", "street", "town"]:
        check_table(manager, name, "included", customers, truth)
    for storms in ["excluded", "only"]:
        check_table(manager, "line", storms, customers, truth)

    days = call(manager, "GET", f"/days?{YEAR}")["days"]
    assert sum(day["unplanned"]["customer_minutes"] for day in days) == sum(it[2] for it in truth if it[1] != "planned")
    assert call(engineer, "GET", "/interruptions?status=unresolved")["items"] == []

    town = call(account(name="olga", role="official", town="Town 1"), "GET", f"/town-totals?{YEAR}")
    local = [(minutes, is_estimate) for c, cause, minutes, is_estimate in truth if c["town"] == "Town 1" and cause != "planned"]
    check_figures(town["unplanned"], local, 30 * METERS_EACH)

    check_rural_region(engineer, manager, len(customers))
    check_changing_region(engineer)


with serving():
    run()
