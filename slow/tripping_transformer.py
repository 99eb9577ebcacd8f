#!/usr/bin/env python3
"""A transformer of 800 meters trips once a minute, and a tenth of its messages are lost."""
import random
import sys
from datetime import datetime, timedelta, timezone
from pathlib import Path

sys.path.append(str(Path(__file__).parent.parent / "test"))
from service import account, call, load_network, serving

FIRST = datetime(2025, 1, 1, tzinfo=timezone.utc)
METERS = [f"IT001E{n:08}" for n in range(800)]
rng = random.Random(1)


def trip(number):
    return [
        {"meter": meter, "at": (FIRST + timedelta(minutes=number, seconds=after + rng.randrange(3))).isoformat(), "kind": kind}
        for meter in METERS
        for after, kind in [(0, "off"), (30, "on")]
        if rng.random() >= 0.1
    ]


with serving():
    engineer = account(name="elena", role="engineer")
    place = {"line": "L1", "region": "Umbria", "town": "Todi", "street": "Via Roma"}
    load_network(engineer, [{"id": id, "transformer": "T1", **place} for id in METERS] + [{"id": "B", "transformer": "T2", **place}])
    for batch in range(14):
        events = [event for number in range(50) for event in trip(50 * batch + number)]
        assert call(engineer, "POST", "/events", {"events": events})["added"] == len(events)

    offs = [{"meter": meter, "at": "2026-01-01T09:00:00Z", "kind": "off"} for meter in [METERS[0], "B"]]
    assert call(engineer, "POST", "/events", {"events": offs})["added"] == 2
