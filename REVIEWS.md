# Reviews

## 8 January 2027, at 2bb49c6
One bug, at the largest size. No wrong figure or lost record was found.

### Bug: an official of a very large town can't get the year's totals
**Input.** A million undated meters, all in Roma. Counting from 0, meter `n` is on transformer `n / 100` and line `n / 2000`, in the street `Via {n / 5}`. Each line has work planned on 1 March 2025 from 08:00 to 12:00 UTC. Every fifth meter is off from 08:00 to 08:30 UTC on 1 March and on 3 November. That's the first half of slow/large_network.py, with one town in place of 200. Roma's official asks for `GET /town-totals?from=2025-01-01&to=2025-12-31`.

**Right answer.** 200, with 1,000,000 customers, and 6.0000 minutes per customer both planned and unplanned. README.md gives a million customers in 200,000 streets as well within its limits, and gives none for a town. Rome has more customers than that.

**What it did.** 507, "this needs more than a request's memory limit of 268435456 bytes: ask for less at a time". An engineer's `GET /league/towns?town=Roma` for the same year got 200, as did the official's request for November alone. It doesn't need so many streets: 900,000 customers in 18,000 streets, named like `Via Giuseppe Garibaldi 17` and each on ten transformers, got 507 too. With 800,000 it answered.

### For the owner to decide
README.md or NOTES.md gives each of these rules. Each was tried, and could hurt a user.
1. **An unknown meter's events are kept where nobody can list them** (the open question in NOTES.md). X's hour off was passed over, and `GET /events?meter=X` was empty. Loading X, undated, then added 60.00 minutes to that past month, with only `{"saved": 1}` as a reply. If X was loaded by mistake, it can't be removed (409) until each event is withdrawn.
2. **A garbled id can now inflate a known meter's minutes.** B was off for an hour on each of two days. With the ids of the first on and the second off misspelled, the batch got 200 with `unknown` 2, and B had 1,500.00 *measured* minutes in place of 120.00. Only the load's reply hints at it.
3. **An unknown meter can still hold up a batch,** if its event is dated 1970 or its id has 101 characters. The ticket asks for the first, but a meter with a reset clock is just the kind that may be unknown.
4. **The longest outages count for nothing.** A lone meter that's off for 13 days has 18,720.00 minutes. At 15 days it has 0.00 and two `unresolved`, so its area ranks as if it never lost power. A 25-hour outage goes from 1,500.00 to 0.00 in the same way if the meter is moved during it.
5. **An overrun is all planned.** A three-day outage that began in a one-hour work gave 4,320.00 planned minutes, and nothing that counts toward a rank.
6. **Slips that give a wrong figure with no warning.** A new meter without `from` halved a past month's average, from 60.0000 to 30.0000. `twon=Narni` gave the whole network's table. After Forlì was respelled as Forli, its official got 200 with no customers. A withdrawn event came back when it was sent again.

### What was tried
- 837 drawn series of 40 changes, four callers at once, against a model written from NOTES.md for this review. They mixed unknown meters, moves, retirements, withdrawals and planned works, around midnight, both clock changes, and the limits of five minutes and 24 hours. Replies, interruptions and league tables all matched.
- Odd ids, names, times, thresholds, periods and pages. A stranger, and the wrong roles. README.md's first example.
- Two copies of the server, racing meters against their events, and a kill in the middle of a load. Nothing was lost or counted twice.
- Size. A full batch that touched every transformer took 74 s on 200,000 meters with 9.7 million events, and 45 s on a million meters with 5.9 million. Also 1.1 million events before their meters, a million of one unknown meter, 10,000 meters on one transformer, and large loads on a small network's statistics.
- Upgrades from older builds weren't tried.
