#!/usr/bin/env python3
"""Builds up a history on twenty city transformers, and then changes them all at once.

OUTAGES is the number that each has had, on average. slow/long_history.sh has enough for 1.6
million events.
"""
import os
import random
from datetime import datetime, timedelta, timezone

from service import account, call, load, load_network, serving

OUTAGES = int(os.environ.get("OUTAGES", 8))
METERS_EACH = 400
FIRST = datetime(2016, 1, 1, 8, tzinfo=timezone.utc)


def outage(customers, number):
    start = FIRST + timedelta(days=15 * number)
    ends = [("off", start.isoformat()), ("on", (start + timedelta(minutes=30)).isoformat())]
    return [{"meter": it["id"], "at": at, "kind": kind} for it in customers for kind, at in ends]


def expect_history(engineer, groups, outages):
    table = call(engineer, "GET", "/league/transformers?from=2016-01-01&to=2025-12-31")
    shown = {row["transformer"]: row["unplanned"] for row in table["rows"]}
    for group, count in zip(groups, outages):
        figures = shown[group[0]["transformer"]]
        assert figures["interruptions"] == count * METERS_EACH, figures
        assert figures["minutes_per_customer"] == count * 30, figures
        assert figures["estimated_interruptions"] == 1, figures


with serving():
    engineer = account(name="elena", role="engineer")
    place = {"line": "L1", "region": "Lazio", "town": "Roma", "street": "Via Appia"}
    groups = [[{"id": f"IT001E{t:04}{m:04}", "transformer": f"T{t}", **place} for m in range(METERS_EACH)] for t in range(20)]
    customers = [it for group in groups for it in group]
    load_network(engineer, customers)

    # The histories are of any length, up to twice the average.
    drawn = random.Random(1).choices(range(OUTAGES + 1), k=10)
    outages = [OUTAGES + sign * n for n in drawn for sign in [-1, 1]]
    for group, count in zip(groups, outages):
        load(engineer, "events", [event for number in range(count) for event in outage(group, number)])

    # A storm reaches every transformer, and one message from each is lost.
    load(engineer, "events", [event for group in groups for event in outage(group, 2 * OUTAGES)[:-1]])
    expect_history(engineer, groups, [count + 1 for count in outages])

    # Every meter moves to the next transformer.
    for t, group in enumerate(groups):
        for customer in group:
            customer["transformer"] = f"T{(t + 1) % 20}"
    load_network(engineer, customers)
    expect_history(engineer, groups, [count + 1 for count in outages])
