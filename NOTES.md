# Notes
README.md explains the terms that are used here, and gives the rest of the rules.

## Rules that must always hold
1. Customer-minutes and customer-days add up exactly, from transformers to lines to regions.
2. An average is over all of an area's customers, including those who never lost power.
3. A missing time is only taken from another meter on the same transformer, and is always marked as estimated. If none can supply it, it stays unknown.
4. No minute is counted twice. A meter's interruptions never overlap, and each counts in exactly one place, where its meter was a customer on its day.
5. The same records give the same figures, whatever order they were loaded in, however often, and whichever version of the program loaded them.
6. Setting storm days aside loses nothing: storm days and other days add up to all days. One manager's thresholds never change anyone else's figures.
7. Only engineers change the records, and a town official sees only their own town's totals.
8. No measured interruption is longer than 14 days, and no estimate comes from a pair that is.
9. A dated entry never changes who an area's customers were on an earlier day.
10. An unknown meter never holds up another meter's events. Its own are kept, with no limit on how many or how long, and count once it's loaded. A load's `added`, `repeated` and `unknown` add up to the number of events in its batch.
11. A report never answers as if part of its query hadn't been sent.
12. At the sizes that README.md allows, no load or report fails for want of memory or time.

## Other rules

### The network
- A retirement has a date and no place. A batch that would leave a meter no entry with a place, or a transformer no undated entry, gets 400, and such a withdrawal gets 409.
- A `from` may be any day in the years 1 to 9999.
- Removing a meter removes its whole history. Any event prevents that, even one on a day out of service.
- The names of towns and streets are matched in the same way in loads, the `town` filter and officials' accounts. Apart from the differences that README.md allows, every character has to match, including an accent or a no-break space. Regions are matched exactly, as ids are.
- A name is shown as it was last spelled. Where an upgrade made several stored names one, any of them is shown until the next load that has it.

### Events
- An event has to be dated from 2 January 2001 to an hour from now, since any other date means that the meter's clock is wrong. A bad date, or an id that's empty or over 100 characters, refuses the whole batch, even if the meter is unknown.
- An event on a day out of service is kept, and counts if the history is corrected.
- An unknown meter's events don't create it, and are no evidence for a neighbor. They can be withdrawn, and once the meter is loaded, sending them again gives `repeated`. Until then `unknown` counts each copy, and `unknown_meters` lists each id once, in the order in which they first appear. A meter that's retired or not yet in service is known, and an id with a NUL character is always unknown, since it can't be loaded.

### Pairs and estimates
- An off is paired with the same meter's next event, if that's an on. An off and an on at the same instant cancel out, and are no evidence for a neighbor.
- A meter that lost both of an interruption's messages is taken to have kept its power. One that's still without power looks like one whose on was lost, and its estimate is replaced when its own report arrives.
- A missing restoration is the median of those of the neighbors that lost power within five minutes of the meter, and got it back before the meter's next event. Each neighbor has one vote, for its interruption that began closest in time, or the earlier of two, and needs both of its own messages. Of two middle times, it's the one that gives the shorter interruption. A missing loss is estimated in the same way, from the other end.
- A neighbor may be in another town, so a town's estimated minutes can rest on a report from outside it.
- A change of street, or of the transformer's line, doesn't end a stay. A neighbor's pair is evidence only if it's within a stay on that transformer, and an estimate is never outside the stay of the meter's known event.
- A pair is split if the neighbors show that its off and its on belong to interruptions with more than 24 hours between them, even if the meter really was off throughout. It's divided in the middle of that time. That goes by the same medians, so several meters with the same pair can outvote a neighbor that saw two. A neighbor's time votes on this even if it's outside the meter's stay, or beyond the meter's next event.
- A pair of more than 14 days (336 hours) is divided halfway between its off and its on, if the neighbors don't show where. It has no vote on whether a neighbor's pair is split.
- Each half of a split pair is estimated like any other gap, from pairs that weren't split and strictly on its own side of the division, or else is unresolved.

### Figures
- Days are in Italian time, and a period includes both `from` and `to`. An interruption belongs wholly to the day on which it began, or ended if its start is unknown. Lists, filters, planned works and officials' totals all go by its meter's transformer, line, region, street and town on that day.
- Each interruption is rounded to a hundredth of a minute, once, and totals are sums of those.
- A planned work covers the interruptions that begin from five minutes before its `starts_at` until just before its `ends_at`, for all of their length, even if they overrun by days. It leaves out one that began early and has an end, measured or estimated, at or before `starts_at`. One whose end is unknown is covered, even if the same meter reports another off before the work starts. One whose start is unknown goes by its end, without the five minutes.
- An area is listed if it had a customer on any day of the period. A filter narrows the area before its customers are counted, and `total` is one area.
- Ranks and storm days go by unplanned interruptions alone. Areas whose averages are the same to four places share a rank.
- A storm day is one whose unplanned minutes per customer, across the whole network's customers on that day, are over the manager's threshold. It's set aside for every area. There's no default, so `storms=excluded` and `storms=only` get 409 until one is set. Planned work on a storm day stays with the other days.
- An interruption counts however short it is, unless `ignore_up_to_minutes` is set. That leaves those of that length or less out of a manager's league tables and days, before storm days are found. Engineers and officials have no thresholds.

### Requests
- An engineer's change is given up, unsaved, if waiting for its turn and working take five minutes. Reports don't wait for changes.
- Any empty value in a query gets 400, apart from `after=`, which asks for the first page. A filter that matches nothing gives an empty table or list.
