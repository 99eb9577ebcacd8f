# Power Interruption League Table

This service tells an electricity utility which of its customers are worst served. Smart meters report when their power goes off and when it comes back, though some of those messages go missing. Engineers load the meters' reports, the network and the planned works. The service works out each customer's interruptions, and estimates a missing time from other meters on the same transformer. Managers then rank lines and streets, with and without storm days, and town officials see their own town's totals.

It's an HTTP service that keeps its data in Postgres. NOTES.md has the rules that must always hold, and the finer points that this page leaves out.

## An example
You need `stet`, Postgres 14 or later, `openssl`, `jq`, and `curl` 7.82 or later. Run these blocks in one shell, from the top of the project. The first builds the service, which takes a few minutes, and starts it on a new development database.

```sh
stet build
export ADMIN_TOKEN=$(openssl rand -hex 16)
DATA=$(mktemp -d) kit/bin/with-database tmp/main &
server=$!
curl -sf --retry 10 --retry-all-errors 127.0.0.1:8080/healthz
```

Three customers share a transformer. One is without power for 30 minutes, another's restoration message is lost, and the third keeps its power. An engineer loads all that, and lists the one interruption that had to be estimated.

```sh
api() { token=$1 route=$2; shift 2; curl -sS -w '\n' "127.0.0.1:8080$route" -H "Authorization: Bearer $token" "$@"; }
account() {
  id=$(api "$ADMIN_TOKEN" /accounts --json "$1" | jq .id)
  api "$ADMIN_TOKEN" "/accounts/$id/token" -X POST | jq -r .token
}

engineer=$(account '{"name": "Elena", "role": "engineer"}')
api "$engineer" /lines --json '{"lines": [{"id": "L1", "region": "Umbria"}]}'
api "$engineer" /transformers --json '{"transformers": [{"id": "T1", "line": "L1"}]}'
api "$engineer" /meters --json '{"meters": [
  {"id": "M1", "transformer": "T1", "town": "Todi", "street": "Via Roma"},
  {"id": "M2", "transformer": "T1", "town": "Todi", "street": "Via Roma"},
  {"id": "M3", "transformer": "T1", "town": "Todi", "street": "Via Verdi"}]}'
api "$engineer" /events --json '{"events": [
  {"meter": "M1", "at": "2026-01-10T09:00:00+01:00", "kind": "off"},
  {"meter": "M1", "at": "2026-01-10T09:30:00+01:00", "kind": "on"},
  {"meter": "M2", "at": "2026-01-10T09:00:00+01:00", "kind": "off"}]}'
api "$engineer" /planned-works --json '{"planned_works": [{"id": "W1", "transformer": "T1",
  "starts_at": "2026-02-03T08:00:00+01:00", "ends_at": "2026-02-03T12:00:00+01:00"}]}'
api "$engineer" '/interruptions?status=estimated'
```

A manager then ranks the lines without the *storm days*, which are those on which the network's unplanned minutes per customer are over that manager's own threshold. Last, an official asks for Todi's totals.

```sh
manager=$(account '{"name": "Marco", "role": "manager"}')
api "$manager" /thresholds -X PUT --json '{"storm_minutes_per_customer": 25}'
api "$manager" '/league/lines?from=2026-01-01&to=2026-12-31&storms=excluded' | jq '.rows[0].unplanned'

official=$(account '{"name": "Olga", "role": "official", "town": "Todi"}')
api "$official" '/town-totals?from=2026-01-01&to=2026-12-31'
```

The manager's command prints these figures for L1, the only line, though `jq` may drop their trailing zeros. When you've finished, `kill $server` stops the service.

| Figure | Value | Meaning |
|-|-|-|
| `interruptions` | 2 | One for each customer who had one |
| `customer_minutes` | 60.00 | Their lengths, added up |
| `estimated_interruptions`, `estimated_minutes` | 1, 30.00 | How much of those rests on an estimate |
| `unresolved` | 0 | Those of unknown length, which are in no other figure |
| `interruptions_per_customer` | 0.6667 | The average number, which the industry calls SAIFI |
| `minutes_per_customer` | 20.0000 | The average time without power, or SAIDI |
| `minutes_per_interruption` | 30.0000 | The average length, or CAIDI. It's null if there were none |

Each row of a league table has those figures for both its `unplanned` and its `planned` interruptions. It also has its `rank`, its names, its `customers` on the period's last day, and its `customer_days`, which are each day's customers added up. Its `average_customers` is taken over the days on which it had any, and is what the averages per customer divide by.

## Running it on your own database
The service creates its own tables. ADMIN_TOKEN is the administrator's token, and has to have at least 16 bytes.

    DATABASE_URL=postgres://user:password@localhost/league tmp/main

It listens on 127.0.0.1:8080, unless you set HOST and PORT. If clients call it by a name, list that in HOSTS. If an older build has used the database, read [Upgrading](#upgrading) first.

## How interruptions are worked out
- An *event* is a meter's report that its power went *off* or came back *on*.
- A *pair* is an off and the same meter's next event, if that's an on. It's normally one `measured` interruption.
- A *gap* is an off or an on whose partner was lost, so that one of its interruption's times is missing.
- A meter's *neighbors* are the other meters on its transformer. Each one that reported both ends of the same outage has a *vote*, which is its own time for the missing end. The middle vote, or median, fills the gap, and the interruption is then `estimated`. If there's no vote, it's `unresolved`.
- If one outage's on is lost, and so is the next one's off, what's left looks like one long pair. So a pair is *split* into two gaps, its *halves*, if the neighbors show two outages more than a day apart, or if it's longer than 14 days.
- A *stay* is a meter's unbroken run of days on one transformer. A gap is only filled from within its stay.

## A network with a history
A meter's or a transformer's record may have `from`, an Italian day, past or future. That *entry* holds from the start of that day until the id's next one, and an undated entry holds from always. With the example still running, this replaces M1 with M4, and moves M2 to another street.

```sh
api "$engineer" /meters --json '{"meters": [
  {"id": "M1", "from": "2026-06-01", "retired": true},
  {"id": "M4", "from": "2026-06-01", "transformer": "T1", "town": "Todi", "street": "Via Roma"},
  {"id": "M2", "from": "2026-09-01", "transformer": "T1", "town": "Todi", "street": "Via Verdi"}]}'
api "$engineer" '/meter-history?id=M1'
```

A meter is out of service before its first entry, and from a retirement until a later entry gives it a place. Its events on those days count for nothing. An interruption belongs to wherever its meter was on the interruption's day.

## Unknown meters
A meter with no entry at all is *unknown*, and doesn't hold up the rest of a batch of events. The reply counts the known meters' events as `added` or `repeated`, and the others as `unknown`, and lists their ids.

```json
{"added": 2, "repeated": 0, "unknown": 2, "unknown_meters": ["X"]}
```

Those events are in no figure and no list. They're kept, though, and count as soon as their meter is loaded, so the batch needn't be sent again.

## What to watch for
- **A 200 doesn't mean that every event counts,** so check `unknown`. Ids are matched exactly, and a misspelled one is just an unknown meter.
- **An undated record still rewrites the past.** It holds from always until the id's first dated entry, so give `from` whenever you connect or move a meter, or move a transformer. A line's region has no date, so changing it rewrites the past too.
- **An outage across a move is measured only up to 24 hours.** An off and the next on in different stays that are any further apart, or have a day out of service between them, are split, as if each had lost its partner.
- **A dated entry can change an interruption that began before its day,** if that or its neighbor's evidence ran past the move. It never changes who the customers were before then.
- **A real outage of over 14 days isn't counted at its length.** An off and an on that far apart look the same as two outages that each lost a message, so they're counted as two. Each is estimated from a neighbor, or is `unresolved`.
- **Load two towns that share a name under different names.** A town is known by its name, so otherwise an official of either sees their sum.
- **If you respell a town, give its officials new accounts.** Their old ones show no customers. Case doesn't matter, and nor does `’` for `'`, or a run of spaces for one.
- **A withdrawn event comes back if it's sent again,** so take it out of any batch that may be resent.
- **A route that reads no query ignores one.** So `DELETE /meters/M9?dry_run=true` removes the meter, and `POST /events?dry_run=true` saves its batch.

## Routes
A caller sends its token as `Authorization: Bearer TOKEN`.

| Who | Route | What it does |
|-|-|-|
| Administrator | `POST /accounts`, `GET /accounts`, `DELETE /accounts/:id` | Manages accounts. An official's town has to have been loaded |
| | `POST /accounts/:id/token` | Issues a token, and ends the last one |
| Engineers | `POST /lines`, `/transformers`, `/meters`, `/planned-works` | Adds records, or replaces those with the same id and `from`. A planned work has a `line` or a `transformer` |
| | `POST /events` | Adds events, in any order. Repeats are ignored, and unknown meters are listed |
| | `DELETE /events?meter&at&kind`, `/meters/:id`, `/planned-works/:id` | Withdraws a wrong record. A meter has to have no events |
| | `DELETE /meter-history?id&from`, `/transformer-history?id&from` | Withdraws an entry, where `from` is `always` if it's undated. A meter has to keep one with a place, and a transformer its undated one |
| Managers | `PUT /thresholds` | Replaces the caller's own `storm_minutes_per_customer` and `ignore_up_to_minutes`. Either may be null |
| Engineers and managers | `GET /league/:level?from&to` | Ranks `transformers`, `lines`, `regions`, `streets` or `towns`, worst first |
| | `GET /days?from&to` | Lists the days that had unplanned interruptions, and marks the storm days |
| | `GET /interruptions` | Lists them, by `meter`, `transformer`, `from`, `to`, `longer_than_minutes` or `status`, which is `measured`, `estimated` or `unresolved` |
| | `GET /meters/:id` | Shows whether it's `in_service` today, and its place today, or nulls |
| | `GET /meter-history?id`, `/transformer-history?id` | Shows all of its entries as `items`, oldest first, in one reply. An unknown id gets 404 |
| | `GET /events?meter`, `/planned-works`, `/thresholds` | Shows what's stored |
| Officials | `GET /town-totals?from&to` | Shows their own town's figures |
| Anyone | `GET /healthz` | Says whether the server is ready |

A league table also takes `storms` (`included`, `excluded` or `only`), `rank_by` (`minutes` or `interruptions`), `region`, `line`, `town`, `limit` (100, and at most 10,000) and `offset`. The lists of records take a `limit` of up to 1,000, and the last page's `next` as `after`. A meter's or a planned work's id can also go in the query, as in `DELETE /meters?id=M9%0D`, which works for those that a path can't hold. A route that reads a query refuses any name that it doesn't take, and any empty filter, with 400, and lists those in `problems`.

The records in one `POST` are a *batch*, which is saved whole or not at all, and is safe to send again. A refusal lists up to 1,000 bad fields in `problems`, and counts them all in `problem_count`.

## Limits
A *change* is any load or withdrawal by an engineer. It works through the whole history of each transformer that it touches, so changes slow as that grows. They also take turns, so a small one may wait for a large one.

| What | Its limit |
|-|-|
| A batch | It may have 8 MiB, which is about 100,000 events. |
| One transformer | It may have a million events, however many of its messages were lost. |
| One change | It has five minutes and 2 GiB. That's enough for about 20 million events, on all of the transformers that it touches together, so send a batch that touches more in parts. That figure is an estimate from smaller runs. |
| One report | It has 2 GiB. A table of streets or towns takes about a quarter of that for a million customers in 200,000 streets, however those are divided among towns. Other reports take far less. |

### How long things take
These times were measured on four cores.

- With 200,000 meters and a year of 1.2 million events, a full batch that touched every transformer took about 20 s, and a league table of the year about 6 s.
- A change to a transformer with a million events takes about 10 s, or up to 40 s if they're pure noise, and about 1 GiB.
- Reports slow as entries are added, so load one only when something changes. A table of a million customers took about 13 s, and twice that once each had moved.
- Planned works slow a report too, even if they're outside its period. On 200,000 meters, 70,000 later works took a table from about 1 s to 4 s.
- A town's report doesn't rely on Postgres's statistics, so it's as quick just after a load as later. It reads the whole network's interruptions in the period once, which took 0.3 s for two million.

## Upgrading
Stop every older copy first, since one that's still running would fail, or go on saving interruptions by its own rules. The new build then brings the database up to date before it listens. If it's stopped partway, the next start finishes the job. An older build then refuses to start on the database.

- Meters and transformers from before there were histories become undated entries, with the same figures. That took about 10 s for a million meters.
- Spellings of a town or a street that are now the same become one, and officials' accounts follow them. That took 2 s for a million meters, or two minutes if every name needed it.
- If the rules have changed, all the interruptions are worked out again. That took about 10 s for 200,000 meters and 1.2 million events.

## What's proved, and what's only tested
A proof covers every input that doesn't overflow, which would fail the request. A test covers just the inputs that it tries, many of which are drawn at random. The proofs can't see what SQL does, so they start from what the database returns. Reading the right records, and saving the results, is only tested.

`stet prove --thorough` checks the proofs, and `stet test --thorough --scripts` runs the tests. Many of those compare the service with slow, plain versions of the rules, which are in src/plain.tests, src/world.tests and test/plain.py.

### Working out interruptions
**Proved,** given the events that were read and the meters' stays:
- No event is lost or used twice. Each is the start or the end of exactly one interruption, unless its meter was out of service, or an off and an on at the same instant cancel out.
- A meter is never in two interruptions at once, and an interruption ends after it starts.
- No measured interruption is longer than 14 days, and no estimate comes from a pair that is. An estimated one is at most five minutes longer than that.
- A meter is in service for all of an interruption. Only a measured one of up to 24 hours reaches into another stay.
- An off and the meter's next on within 24 hours are one measured interruption, if it was in service throughout. Within one stay they may be up to 14 days apart, unless the neighbors saw two outages: one that began with the off, and another, over 24 hours after it was over, that ended with the on.
- Each time is the meter's own report, or unknown, or marked as estimated. An estimate is the report of a named neighbor on the same transformer. That neighbor reported both its off and its on within one stay, and saw the meter's known off or on within five minutes of it.
- A missing time is estimated whenever such a neighbor has one that fits, which means that it's in the meter's stay and doesn't reach another of the meter's events. For the halves of a pair that was split within a stay, that's only tested.
- The record that's made for saving has the interruption's meter, times and marks, and its length to the nearest hundredth of a minute.

**Only tested:**
- A meter's stays are found from its entries, and the order and repeats of events change nothing.
- The neighbor's time that's chosen is the median. Finding many gaps' medians at once gives the same as counting each one's votes.
- A pair of up to 14 days is split when it should be, and longer pairs have no vote on that. It's divided in the right place, and its halves are filled correctly.
- The built program's figures are right for a made-up year that loses 5% of its messages, in test/simulated_year.py. That compares them with what really happened. It then adds a region with small transformers, drifting clocks and neighbors who disagree, and one whose meters move and retire, and compares those with the plain rules.

### Loading and correcting records
**Proved:**
- A route that changes events, or the entries of a meter that has events, then calls `refresh`, which works interruptions out again. There are four, and the compiler refuses any other that asks src/access.stet for that right. Whether they refresh the right transformers, from all of their events, is only tested.
- When a batch of events is taken, `added`, `repeated` and `unknown` add up to the number of events in it. Which of those an event goes under, and the ids in `unknown_meters`, are only tested.

**Checked by the database on every write:** a saved interruption ends after it starts, and has minutes exactly when both of its times are known. A measured one is no longer than 14 days. The database works out its `status` from its marks. A meter's entry has a whole place, or else a date and no place.

**Only tested:**
- The saved interruptions match the events after each of a drawn series of loads, withdrawals, moves and retirements. Each is saved once, though transformers are worked out one at a time. Other tests overlap those requests, on a slow database or on two copies of the server, or lose a reply.
- An unknown meter holds up no other meter's events and is in no figure. Its own events count once it's loaded, in either order or at the same time. Each drawn load's reply is compared with the plain rules too.
- Every meter keeps an entry with a place, and every transformer an undated one. A dated entry leaves earlier days' customers alone.
- A town's or a street's spellings are one place, in loads, filters and officials' accounts.

### Reports
**Proved,** given the database's counts:
- A league table has exactly one row for each area, with the sum of that area's counts. A transformer that changed line in the period is one area under each line. The reply holds the requested page of that table, and its `total` is the sum of all of the rows.
- A line's row is exactly the sum of its transformers' rows, a region's of its lines', and a town's of its streets'. That goes for customers, customer-days, interruptions and customer-minutes. The database counts by transformer for the first three of those levels, and by street for the other two, so that those two counts agree is only tested.
- In a league table, `average_customers` is an area's customer-days divided by the number of days on which it had any customer. Each average per customer divides by that, unrounded, and is right to four places. `/town-totals` and `/days` use the same arithmetic, but their replies are only tested.
- The worst served comes first, by the unplanned average that's shown, and a rank is one more than the number of areas that are served worse.
- A day is a storm day exactly when its minutes per customer are over the threshold. Finding that day's minutes and customers, using the caller's own threshold, and setting the day aside are only tested.

**Only tested:**
- The database counts each day's customers, including those who never lost power, and counts each interruption in the right place and on the right Italian day. It finds the planned ones, and leaves out storm days and short ones when it's asked to. Tables, days and town totals are compared with the plain rules, under drawn thresholds.
- Storm days and other days add up to all days, in every count and sum.
- The right counts go under planned and unplanned, the right names identify an area at each level, tied rows are in order, and the JSON that's sent is right.

### Callers and their queries
All of this is only tested:
- Each route admits just its own roles.
- An official's replies are the same with and without another town's meter and outage.
- One manager's thresholds change nobody else's reports.
- Each route that reads a query refuses drawn slips in it, and then withdraws nothing.

### Upgrades
It's only tested that an older build's database gives today's figures from the first report, with its spellings merged. That's tried on rows that older builds saved, on drawn ones, with a kill partway, and with two copies starting at once.

### Size and speed
All of this is only tested, by scripts that run the built program:
- It takes the largest batches. test/unknown_meters.py sends a storm's 100,000 events, and the largest batch of unknown meters.
- Every kind of change, and an upgrade, gets through histories with many lost messages, in test/lost_messages.py.
- A town's reports are quick however out of date Postgres's statistics are, in test/stale_statistics.py.
- The limits on size hold, apart from the estimate of 20 million events. `stet test` doesn't run the scripts for those, which are in slow/. Give each the built program in PROGRAM, a free PORT, and an empty database in DATABASE_URL. slow/million.py is only their helper.
