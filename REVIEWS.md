# Reviews

## 8 January 2027, at 6dd7960
The same code as the review below, looking where that didn't. Two more bugs, both of size. No wrong figure or lost record was found. Times are on four cores, with Postgres 15 as `stet run` starts it.

### Bug: a new town's reports take two minutes, and stay that slow
**Input.** A million undated meters in 50 towns. Counting from 0, meter `n` is on transformer `n / 100` and line `n / 2000`, in `Town {n / 20000}` and `Via {n / 5}`. Every fifth meter is off from 08:00 to 08:30 UTC on 3 November 2025. Wait 70 s, in which Postgres updates its statistics. Load 80,000 more meters and their events in the same way, all in Terni. Terni's official then asks for `GET /town-totals?from=2025-01-01&to=2025-12-31`.

**Right answer.** The same figures, in about a second. The whole network's table of streets took 3.8 s, and an older town's totals 0.3 s. README.md warns of a slow town only after a load that makes the network "many times larger", and says that Postgres soon mends that itself. This load adds 8%.

**What it did.** It took 115 s, and 113 s when asked again seven minutes after the load, on a restarted server. `GET /league/streets?town=Terni` took 86 s. Postgres still hadn't updated its statistics by then. After `analyze` by hand, which no route offers, each took 0.3 s. With 25 meters to a street, the totals took 24 s. With 200 older towns in place of 50, they weren't slow.

### Bug: a transformer with many lost messages stops taking events, well inside its limit
**Input.** 800 undated meters on T1, and B on T2. From 1 January 2025, T1 trips once a minute for 30 s, which each meter reports up to 2 s late. A random tenth of the messages are lost. Send 50 trips in each batch, which is about 72,000 events. That's seven and a half hours of a bad fault on a large transformer, so it would be rare.

**Right answer.** 200 for every batch. README.md's only limit on a transformer's history is 1 GiB, "which holds over a million events", and NOTES.md relies on that. With no message lost, 1,120,000 such events loaded.

**What it did.** The ninth batch, on top of 575,771 events, got 500 both times that it was sent: "this needs more CPU time than a request's limit of 10000 ms". Cut into pieces of 10,000, it stopped at 615,771. Each later batch of just two events, dated 2026, one for a meter on T1 and one for B, then took 12 s. One of four such batches got that 500, so B's event wasn't saved either. The exact point will vary with the machine. It also failed with 600 meters and four trips in each of 230 bursts over a year, after 745,640 events. With 500 meters, 900,000 events loaded.

### For the owner to decide
These add to the list below. Each was tried.
1. **A meter's own long outage can be overruled by one neighbor.** A reported being off for 73 hours, and had 4,380.00 measured minutes. Once B reported an hour off at each end of that time, A had 120.00 estimated ones. NOTES.md gives this rule, but a customer left off until a repair is just who the table should find.
2. **Two towns with one name are merged, even across regions.** With a Castro in Puglia and one in Lombardia, the official saw both towns' customers, and their two Via Romas were ranked as one street. README.md warns of it, but the load doesn't.
3. **Changing a line's region rewrites past years,** as README.md says. Puglia and its 240.00 minutes vanished from the table for 2025.
4. **An empty filter filters nothing.** `town=` gave the whole network's table.
5. **Later planned works slow earlier reports,** which README.md doesn't mention. On 218,000 meters, the table for 2025 went from 4 s to 23 s once each of 100 lines had 700 works in 2026 and 2027.

### What was tried
- Upgrades from real builds of 10e62d0, 39c5811, 6c5e943 and 008f878, each directly and all in turn, with two drawn sets of 33,000 events. Every table, day, town total and interruption matched a fresh load's, before and after further changes. Each older build then refused to start.
- 1,500 changes queued behind a held turn were all saved, and reports answered meanwhile. Those that waited five minutes got 503, and saved nothing. So did a load whose database connection was cut, and sending it again worked.
- Twenty league tables at once, during a replacement of 40,000 meters. Twelve changes of line for each of 2,000 transformers. The past year's totals stayed the same.
- Each kind of report eight times over, and large loads after many small ones. One full batch took 33 s in place of 2 s, just after a network of 100 meters had grown to 90,000.
- Leap seconds, times finer than a microsecond, repeated and misspelled JSON names, the largest thresholds, and paging through works at the ends of the calendar.

## 8 January 2027, at 2bb49c6
One bug, at the largest size. No wrong figure or lost record was found.

### Bug: an official of a very large town can't get the year's totals
**Input.** A million undated meters, all in Roma. Counting from 0, meter `n` is on transformer `n / 100` and line `n / 2000`, in the street `Via {n / 5}`. Each line has work planned on 1 March 2025 from 08:00 to 12:00 UTC. Every fifth meter is off from 08:00 to 08:30 UTC on 1 March and on 3 November. That's the first half of slow/large_network.py, with one town in place of 200. Roma's official asks for `GET /town-totals?from=2025-01-01&to=2025-12-31`.

**Right answer.** 200, with 1,000,000 customers, and 6.0000 minutes per customer both planned and unplanned. README.md gives a million customers in 200,000 streets as well within its limits, and gives none for a town. Rome has more customers than that.

**What it did.** 507, "this needs more than a request's memory limit of 268435456 bytes: ask for less at a time". An engineer's `GET /league/towns?town=Roma` for the same year got 200, as did the official's request for November alone. It doesn't need so many streets: 900,000 customers in 18,000 streets, named like `Via Giuseppe Garibaldi 17` and each on ten transformers, got 507 too. With 800,000 it answered.

### For the owner to decide
README.md or NOTES.md gives each of these rules. Each was tried, and could hurt a user.
1. **An unknown meter's events are kept where nobody can list them** (the open question in NOTES.md). X's hour off was passed over, and `GET /events?meter=X` was empty. Loading X, undated, then added 60.00 minutes to that past month, with only `{"saved": 1}` as a reply. If X was loaded by mistake, it can't be removed (409) until each event is withdrawn.
2. **A garbled id can now inflate a known meter's minutes.** B was off for an hour on each of two days. With the ids of the first on and the second off misspelled, the batch got 200 with `unknown` 2, and B had 1,500.00 *measured* minutes in place of 120.00. Only the load's reply hints at it.
3. **An unknown meter can still hold up a batch,** if its event is dated 1970 or its id has 101 characters. The ticket asks for the first, but a meter with a reset clock is just the kind that may be unknown.
4. **The longest outages count for nothing.** A lone meter that's off for 13 days has 18,720.00 minutes. At 15 days it has 0.00 and two `unresolved`, so its area ranks as if it never lost power. A 25-hour outage goes from 1,500.00 to 0.00 in the same way if the meter is moved during it.
5. **An overrun is all planned.** A three-day outage that began in a one-hour work gave 4,320.00 planned minutes, and nothing that counts toward a rank.
6. **Slips that give a wrong figure with no warning.** A new meter without `from` halved a past month's average, from 60.0000 to 30.0000. `twon=Narni` gave the whole network's table. After Forlì was respelled as Forli, its official got 200 with no customers. A withdrawn event came back when it was sent again.

### What was tried
- 837 drawn series of 40 changes, four callers at once, against a model written from NOTES.md for this review. They mixed unknown meters, moves, retirements, withdrawals and planned works, around midnight, both clock changes, and the limits of five minutes and 24 hours. Replies, interruptions and league tables all matched.
- Odd ids, names, times, thresholds, periods and pages. A stranger, and the wrong roles. README.md's first example.
- Two copies of the server, racing meters against their events, and a kill in the middle of a load. Nothing was lost or counted twice.
- Size. A full batch that touched every transformer took 74 s on 200,000 meters with 9.7 million events, and 45 s on a million meters with 5.9 million. Also 1.1 million events before their meters, a million of one unknown meter, 10,000 meters on one transformer, and large loads on a small network's statistics.
- Upgrades from older builds weren't tried.
