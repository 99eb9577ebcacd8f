#!/usr/bin/env python3
"""One meter trips once a minute for a year, which gives its transformer over a million events."""
import sys
from datetime import datetime, timedelta, timezone
from pathlib import Path

sys.path.append(str(Path(__file__).parent.parent / "test"))
from service import account, call, load, load_network, serving

TRIPS = 365 * 24 * 60
FIRST = datetime(2024, 12, 31, 23, tzinfo=timezone.utc)

with serving():
    engineer = account(name="elena", role="engineer")
    load_network(engineer, [{"id": "M1", "transformer": "T1", "line": "L1", "region": "Umbria", "town": "Todi", "street": "Via Roma"}])
    times = (FIRST + timedelta(seconds=30 * n) for n in range(2 * TRIPS))
    load(engineer, "events", ({"meter": "M1", "at": at.isoformat(), "kind": ["off", "on"][n % 2]} for n, at in enumerate(times)))
    figures = call(engineer, "GET", "/league/lines?from=2025-01-01&to=2025-12-31")["total"]["unplanned"]
    assert (figures["interruptions"], figures["customer_minutes"]) == (TRIPS, TRIPS / 2), figures

    # It was on another line for the second half of the year.
    load(engineer, "lines", [{"id": "L2", "region": "Umbria"}])
    load(engineer, "transformers", [{"id": "T2", "line": "L2"}])
    load(engineer, "meters", [{"id": "M1", "from": "2025-07-01", "transformer": "T2", "town": "Todi", "street": "Via Roma"}])
    rows = call(engineer, "GET", "/league/lines?from=2025-01-01&to=2025-12-31")["rows"]
    before = (181 * 24 - 1) * 60
    assert {row["line"]: row["unplanned"]["interruptions"] for row in rows} == {"L1": before, "L2": TRIPS - before}, rows
