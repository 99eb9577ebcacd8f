#!/usr/bin/env python3
"""Builds up a history on twenty city transformers, and then changes them all at once.

OUTAGES is the number that each has had. slow/long_history.sh has enough for a million events.
"""
import os
from datetime import datetime, timedelta, timezone

from service import account, call, load, load_network, serving

OUTAGES = int(os.environ.get("OUTAGES", 8))
METERS_EACH = 400
FIRST = datetime(2016, 1, 1, 8, tzinfo=timezone.utc)


def outage(customers, number):
    start = FIRST + timedelta(days=30 * number)
    ends = [("off", start.isoformat()), ("on", (start + timedelta(minutes=30)).isoformat())]
    return [{"meter": it["id"], "at": at, "kind": kind} for it in customers for kind, at in ends]


with serving():
    engineer = account(name="elena", role="engineer")
    place = {"line": "L1", "region": "Lazio", "town": "Roma", "street": "Via Appia"}
    groups = [[{"id": f"IT001E{t:04}{m:04}", "transformer": f"T{t}", **place} for m in range(METERS_EACH)] for t in range(20)]
    customers = [it for group in groups for it in group]
    load_network(engineer, customers)
    for group in groups:
        load(engineer, "events", [event for number in range(OUTAGES) for event in outage(group, number)])

    load(engineer, "events", outage(customers, 110))
    figures = call(engineer, "GET", "/league/lines?from=2025-01-01&to=2025-12-31")["total"]["unplanned"]
    assert (figures["interruptions"], figures["minutes_per_customer"]) == (len(customers), 30), figures
