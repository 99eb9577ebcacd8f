#!/usr/bin/env python3
"""A storm's 100,000 events include some of unknown meters. Then the largest batch has only those,
and its meters are loaded afterward.
"""
from itertools import count

from service import account, call, largest_batches, load_network, serving

PLACE = {"line": "L1", "region": "Umbria", "town": "Todi", "street": "Via Roma"}


def on_transformers(ids, prefix):
    return [{"id": id, "transformer": f"{prefix}{n // 100}", **PLACE} for n, id in enumerate(ids)]


def event(meter, kind, time):
    return {"meter": meter, "at": f"2025-01-03T{time}:00Z", "kind": kind}


def figures(engineer):
    [row] = call(engineer, "GET", "/league/lines?from=2025-01-01&to=2025-01-10")["rows"]
    return row["customers"], *(row["unplanned"][it] for it in ["interruptions", "customer_minutes", "unresolved"])


with serving():
    engineer = account(name="elena", role="engineer")
    known, unknown = [f"M{n}" for n in range(49_850)], [f"X{n}" for n in range(150)]
    load_network(engineer, on_transformers(["A", "B"], "S") + on_transformers(known, "T"))

    storm = [event(id, *end) for end in [("off", "09:00"), ("on", "11:00")] for id in unknown + known]
    reply = call(engineer, "POST", "/events", {"events": storm})
    assert reply == {"added": 99_700, "repeated": 0, "unknown": 300, "unknown_meters": unknown}, reply
    assert figures(engineer) == (49_852, 49_850, 5_982_000, 0)

    offs = next(largest_batches(event(str(n), "off", "09:00") for n in count()))
    late = [it["meter"] for it in offs]
    reply = call(engineer, "POST", "/events", {"events": offs})
    assert reply == {"added": 0, "repeated": 0, "unknown": len(offs), "unknown_meters": late}
    assert figures(engineer) == (49_852, 49_850, 5_982_000, 0)

    load_network(engineer, on_transformers(late, "U"))
    assert figures(engineer) == (49_852 + len(late), 49_850, 5_982_000, len(late))
