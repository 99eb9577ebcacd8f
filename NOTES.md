# Notes

## Open questions about the spec
- **Should a route that reads no query refuse one?** It doesn't, since the ticket names only those that read one. So `DELETE /meters?id=M9&dry_run=true` gets 400, but `DELETE /meters/M9?dry_run=true` removes the meter, and `POST /events?dry_run=true` saves its batch.
- **Does one change ever have to work through more than about 20 million events?** A change works through all of the history of each transformer that it touches, and is given up after five minutes. That's enough for some twenty transformers with a million events each, so a batch that touches more has to be sent in parts. README.md now gives that as a limit. Lifting it would mean working out only the part of a history that changed.

## Rules that must always hold
1. Customer-minutes and customer-days add up exactly, from transformers to lines to regions.
2. An average is over all of an area's customers, including those who never lost power.
3. A missing time is only taken from another meter on the same transformer, and is always marked as estimated. If none can supply it, it stays unknown.
4. No minute is counted twice. A meter's interruptions never overlap, and the same records give the same figures, whatever order they were loaded in, however often, and whichever version of the program loaded them.
5. Setting storm days aside loses nothing: storm days and other days add up to all days. One manager's thresholds never change anyone else's figures.
6. Only engineers change the records, and a town official sees only their own town's totals.
7. No measured interruption is longer than 14 days, and no estimate comes from a pair that is.
8. A dated entry never changes who an area's customers were on an earlier day.
9. Each interruption counts in exactly one place, where its meter was a customer on its day.
10. An unknown meter never holds up another meter's events. Its own are kept, with no limit on how many or how long, and count once it's loaded.
11. A load's `added`, `repeated` and `unknown` add up to the number of events in its batch.
12. A report never answers as if part of its query hadn't been sent.
13. At the sizes that README.md allows, no load or report fails for want of memory or time.

## Other rules
- A meter's or a transformer's entry holds from the start of its `from`, an Italian day, until that id's next entry. An undated one holds from always. A load replaces only the entry with the same id and `from`. Lines' regions are undated.
- A meter is out of service before its first entry, and from a retirement until a later entry gives it a place. Its events on those days are kept, but count for nothing unless the history is corrected.
- A retirement has a date and no place. Every meter has an entry with a place, and every transformer an undated one. A batch that would break that gets 400, as when a retirement would replace a meter's only place, and a withdrawal gets 409.
- A `from` may be any day in the years 1 to 9999.
- A meter is *unknown* if it has no entry at all, so one that's retired or not yet in service is known. An event doesn't create a meter, and an unknown one is in no figure and is no evidence for a neighbor.
- `added` and `repeated` count a batch's events of known meters, and `unknown` counts each copy of the others. `unknown_meters` lists all of those ids, once each, in the order in which they first appear.
- Anything else that's wrong with an event, such as an impossible date or an id that's empty or over 100 characters, refuses the whole batch, even if its meter is unknown. An id with a NUL character can't be loaded, so it's just unknown.
- Once an unknown meter is loaded, sending its events again gives `repeated`. Until then they aren't listed, but can be withdrawn.
- Removing a meter removes its whole history. Any event prevents that, even one on a day out of service.
- An interruption belongs wholly to its meter's transformer, line, region, street and town on the interruption's day. Lists, filters, planned works and officials' totals all go by that.
- A *stay* is a meter's unbroken run of days on one transformer, whatever happens to its street or the transformer's line. The rules below for pairs and estimates apply within a stay, and a neighbor's pair is evidence only if it's within a stay on that transformer. An estimate is never outside the stay of the meter's known event.
- An off and the next on in different stays are one measured interruption if they're at most 24 hours apart, with no day out of service between. Otherwise each has lost its other half.
- An area's `customers` are those on the period's last day, and its `customer_days` are each day's customers, summed. `average_customers` divides that by the number of days on which the area had any customer, and averages per customer divide by it, before it's rounded. A filter narrows the area first, and `total` is one area.
- An off is paired with the same meter's next event, if that's an on. An off and an on at the same instant cancel out, and are no evidence for a neighbor.
- A meter that lost both of an interruption's messages is taken to have kept its power.
- An interruption counts however short it is, unless a manager's own threshold leaves it out. One of unknown length stays out of the averages, and is reported beside them as `unresolved`.
- A missing restoration is the median of those of the neighbors that lost power within five minutes of the meter, and got it back before the meter's next event. Each neighbor has one vote, for its interruption that began closest in time, or the earlier of two, and needs both of its own messages. Of two middle times, it's the one that gives the shorter interruption. A missing loss is estimated in the same way, from the other end.
- A meter that's still without power looks like one whose on was lost. Its estimate is replaced when its own report arrives.
- A pair is split in two if the neighbors show that its off and its on belong to interruptions with more than 24 hours between them, even if the meter really was off throughout. It's divided in the middle of that time. That goes by the same medians, so several meters with the same pair of up to 14 days can outvote a neighbor that saw two.
- A neighbor's time outside a meter's stay has a vote on whether that meter's pair is split, just as one beyond the meter's next event does. It only can't be an estimate.
- A pair of more than 14 days (336 hours) is always split. If the neighbors don't show where, it's divided halfway between its off and its on. It's no evidence for a neighbor, either for an estimate or for whether the neighbor's own pair is split.
- Each half of a split pair is estimated like any other gap, from pairs that weren't split and strictly on its own side of the division, or else is unresolved.
- A neighbor may be in another town, so a town's estimated minutes can rest on a report from outside it.
- Nothing remembers a withdrawn event, so it comes back if it's sent again.
- An event has to be dated from 2 January 2001 to an hour from now, since any other date means that the meter's clock is wrong.
- Days are in Italian time, and a period includes both `from` and `to`. An interruption belongs wholly to the day on which it began, or ended if its start is unknown.
- Each interruption is rounded to a hundredth of a minute, once, and totals are sums of those.
- A planned work covers the interruptions that begin from its `starts_at` until just before its `ends_at`, for all of their length, even if they overrun by days. One whose start is unknown goes by its end.
- It also covers one that begins up to and including five minutes before its `starts_at`, unless that's known to have ended by then. One whose start is unknown has no such allowance.
- An interruption is known to have ended by then if it has an end, measured or estimated, at or before `starts_at`. One whose end is unknown is planned, even if the same meter reports another off before the work starts.
- Ranks and storm days go by unplanned interruptions alone. Areas whose averages are the same to four places share a rank. An area is listed if it had a customer on any day of the period.
- A storm day is one whose unplanned minutes per customer, across the whole network's customers on that day, are over the manager's threshold. It's set aside for every area. There's no default, so `storms=excluded` and `storms=only` get 409 until one is set. Planned work on a storm day stays with the other days.
- `ignore_up_to_minutes` leaves interruptions of that length or less out of a manager's league tables and days, before storm days are found. Engineers and officials have no thresholds.
- Engineers' changes take turns, so one may wait for the loads before it. It's given up, unsaved, if waiting and working take five minutes. Reports don't wait for them.
- A town is known by its name alone. In the names of towns and streets, case doesn't matter, `'` and `’` are the same, and a run of spaces is the same as one. That goes for loads, the `town` filter and officials' accounts. Accents and all other characters have to match, including a no-break space. Ids and regions are matched exactly.
- A name is shown as it was last spelled. Where an upgrade made several stored names one, any of them is shown until the next load that has it.
- The limits on history and on streets that README.md gives are enough for the utility.
- Any empty value in a query gets 400, apart from `after=`, which asks for the first page. A filter that matches nothing gives an empty table or list.
