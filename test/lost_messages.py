#!/usr/bin/env python3
"""Every change to a transformer has to be taken, whatever its history looks like, and so has an upgrade.

EVENTS is the number that each transformer has. slow/lost_messages.sh has a million.
"""
import os
import random
from datetime import datetime, timedelta, timezone
from itertools import pairwise
from math import ceil

from service import account, call, load, load_network, outdate_interruptions, serving, sql

EVENTS = int(os.environ.get("EVENTS", 40_000))
FIRST = datetime(2025, 1, 1, tzinfo=timezone.utc)
rng = random.Random(1)


def trips(meters, every, lasting, drift, lost_offs, lost_ons):
    """All of the meters trip together. Returns each one's events, in order, with times in seconds."""
    count = ceil(EVENTS / meters / (2 - lost_offs - lost_ons))
    ends = [(0, "off", lost_offs), (lasting, "on", lost_ons)]
    return [
        [(n * every + after + rng.random() * drift, kind) for n in range(count) for after, kind, lost in ends if rng.random() >= lost]
        for _ in range(meters)
    ]


def noise(meters, seconds):
    return [sorted((rng.random() * seconds, rng.choice(["off", "on"])) for _ in range(EVENTS // meters)) for _ in range(meters)]


HISTORIES = {
    "half lost": lambda: trips(5000, every=10, lasting=5, drift=2, lost_offs=0.5, lost_ons=0.5),
    "few restorations": lambda: trips(800, every=1, lasting=0.5, drift=0.2, lost_offs=0, lost_ons=0.99),
    "one outage": lambda: trips(EVENTS * 2 // 3 + 1, every=0, lasting=3600, drift=600, lost_offs=0.25, lost_ons=0.25),
    "one long outage": lambda: trips(EVENTS // 2 + 1, every=0, lasting=48 * 3600, drift=60, lost_offs=0, lost_ons=0),
    "noise": lambda: noise(EVENTS // 10, seconds=600),
}


def expect_interruptions(engineer, line, count):
    figures = call(engineer, "GET", f"/league/lines?from=2025-01-01&to=2025-12-31&line={line}")["total"]["unplanned"]
    assert figures["interruptions"] + figures["unresolved"] == count, (line, figures, count)


def change_everything(engineer, line, history, id_length):
    """Returns the number of interruptions that are left."""
    place = {"transformer": line, "line": line, "region": "Umbria", "town": "Todi", "street": "Via Roma"}
    customers = [{"id": f"{line}-{n}".rjust(id_length, "0"), **place} for n in range(len(history))]
    events = [{"meter": it["id"], "at": (FIRST + timedelta(seconds=at)).isoformat(), "kind": kind} for it, own in zip(customers, history) for at, kind in own]
    count = len(events) - sum((a[1], b[1]) == ("off", "on") for own in history for a, b in pairwise(own))

    # The events come first, so that the history isn't worked through for each batch.
    load(engineer, "events", events)
    load_network(engineer, customers)
    expect_interruptions(engineer, line, count)

    meter = customers[0]["id"]
    load(engineer, "events", [{"meter": meter, "at": f"2025-06-0{day}T09:00:00Z", "kind": "off"} for day in [1, 2]])
    call(engineer, "DELETE", f"/events?meter={meter}&at=2025-06-01T09:00:00Z&kind=off")
    load(engineer, "meters", [{"id": meter, "from": "2025-05-01", "retired": True}])
    expect_interruptions(engineer, line, count)
    call(engineer, "DELETE", f"/meter-history?id={meter}&from=2025-05-01")
    expect_interruptions(engineer, line, count + 1)
    return count + 1


counts = {}
with serving():
    engineer = account(name="elena", role="engineer")
    for n, (name, draw) in enumerate(HISTORIES.items()):
        print(name, flush=True)
        counts[f"L{n}"] = change_everything(engineer, f"L{n}", draw(), id_length=[14, 100][n % 2])

sql("delete from interruption")
outdate_interruptions()
with serving(patience=600):
    for line, count in counts.items():
        expect_interruptions(engineer, line, count)
