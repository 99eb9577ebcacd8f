"""Makes the million customers, and their outages, for the scripts here that try a large network."""
from service import load

CUSTOMERS = 1_000_000
YEAR = "from=2025-01-01&to=2025-12-31"


def customer(n, **place):
    """A street has 5 customers, a transformer 100 and a line 2,000, all in Roma, unless `place` says otherwise."""
    usual = {"transformer": f"T{n // 100}", "line": f"L{n // 2000}", "region": "Lazio", "town": "Roma", "street": f"Via {n // 5}"}
    return {"id": f"IT001E{n:08}", **usual, **place}


def load_outages(engineer, customers, days):
    """Each of these customers is off for 30 minutes on each of these days of 2025."""
    ends = [(f"2025-{day}T08:{minute}:00Z", kind) for day in days for minute, kind in [("00", "off"), ("30", "on")]]
    load(engineer, "events", ({"meter": it["id"], "at": at, "kind": kind} for it in customers for at, kind in ends))


def load_planned_and_unplanned(engineer, customers):
    """Each of these customers has an outage during work on their line in March, and another in November."""
    hours = {"starts_at": "2025-03-01T08:00:00Z", "ends_at": "2025-03-01T12:00:00Z"}
    load(engineer, "planned_works", [{"id": line, "line": line, **hours} for line in {it["line"] for it in customers}])
    load_outages(engineer, customers, ["03-01", "11-03"])
