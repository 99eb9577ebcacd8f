"""A slow, obvious version of the rules in NOTES.md, for a few transformers. Times are in seconds.

`network(meter, day)` is the meter's transformer on an Italian day, or None if it's out of service.
"""
from collections import namedtuple
from datetime import datetime, timedelta
from zoneinfo import ZoneInfo

Event = namedtuple("Event", "meter at kind")
Pair = namedtuple("Pair", "off on")


def length(event, at):
    """How long the interruption was, if it had this event at one end and `at` at the other."""
    return at - event.at if event.kind == "off" else event.at - at


def beside(events, event):
    """The meter's next event after an off, or its last before an on."""
    later = [it for it in events if it.meter == event.meter and length(event, it.at) > 0]
    return min(later, key=lambda it: length(event, it.at), default=None)


def day_of(at):
    return datetime.fromtimestamp(at, ZoneInfo("Europe/Rome")).date()


def places(network, event, at):
    """Everywhere that the meter is, from the event's day to that of `at`."""
    first, last = sorted([day_of(event.at), day_of(at)])
    return {network(event.meter, first + timedelta(n)) for n in range((last - first).days + 1)}


def may_pair(network, off, on):
    between = places(network, off, on.at)
    return len(between) == 1 or (None not in between and on.at - off.at <= 24 * 3600)


def is_too_long(pair):
    return pair.on.at - pair.off.at > 14 * 24 * 3600


def votes(network, pairs, event, limit=None, is_estimate=False):
    """Each neighbor's event that could stand in for the missing one, shortest interruption first."""
    ballots = {}
    for pair in pairs:
        same, vote = pair if event.kind == "off" else reversed(pair)
        skew = same.at - event.at
        fits = 0 < length(event, vote.at) and (limit is None or length(event, vote.at) < length(event, limit))
        if vote.meter != event.meter and abs(skew) <= 300 and fits and not is_too_long(pair):
            if is_estimate and len(places(network, event, vote.at)) > 1:
                continue
            if places(network, vote, same.at) == places(network, event, event.at):
                ballots.setdefault(vote.meter, []).append((abs(skew), skew, vote))
    return sorted((min(own)[2] for own in ballots.values()), key=lambda it: (length(event, it.at), it.meter))


def median(ordered):
    return ordered[(len(ordered) - 1) // 2] if ordered else None


def middle_of(network, pairs, pair):
    """If the pair is really two interruptions, the time that divides them."""
    restored, lost_again = median(votes(network, pairs, pair.off)), median(votes(network, pairs, pair.on))
    if restored and lost_again and lost_again.at - restored.at > 24 * 3600:
        return (restored.at + lost_again.at) / 2
    if is_too_long(pair):
        return (pair.off.at + pair.on.at) / 2


def interruptions(reported, seen, network=lambda meter, day: "the only transformer"):
    """Yields (meter, off, on). An event may be a neighbor's, or None. Counts hard cases in `seen`."""
    events = {it for it in reported if not {it._replace(kind="off"), it._replace(kind="on")} <= reported}
    events = {it for it in events if network(it.meter, day_of(it.at))}
    besides = {event: beside(events, event) for event in events}
    pairs = [Pair(off, on) for off, on in besides.items() if off.kind == "off" and on and on.kind == "on"]
    pairs = [pair for pair in pairs if may_pair(network, *pair)]
    middles = {event: middle_of(network, pairs, pair) for pair in pairs for event in pair}
    believed = [pair for pair in pairs if middles[pair.off] is None]
    seen["pairs of over 14 days"] += sum(map(is_too_long, pairs))
    yield from ((off.meter, off, on) for off, on in believed)

    for event in events - {event for pair in believed for event in pair}:
        limit = middles.get(event) or (besides[event] and besides[event].at)
        cast = votes(network, believed, event, limit, is_estimate=True)
        seen["halves of split pairs"] += event in middles
        seen["unresolved"] += not cast
        seen["disputed estimates"] += len({vote.at for vote in cast}) > 2
        yield (event.meter, event, median(cast)) if event.kind == "off" else (event.meter, median(cast), event)
