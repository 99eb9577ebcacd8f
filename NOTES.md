# Notes

## Open questions about the spec
- **Does the network have a history?** The spec gives each meter one transformer and line, so there's one network, as last loaded, and one customer for each meter. Adding or moving a meter changes past periods' figures too. Keep a copy of any report that's been filed.
- **What happens when a meter is replaced?** One that has events can't be removed, so loading its replacement under a new id counts that customer twice, and lowers the averages. Keep the old id. Dates of service for each meter would settle this and the last question.
- **Is a town known by its name alone?** It is. Italy has two called San Teodoro, and unless they're loaded under different names, an official of either sees their sum. If a town's meters are loaded again under another spelling, its official is shown no customers until they get a new account. ISTAT's codes would settle both.
- **Is a storm day the whole network's, or a region's?** It's the whole network's, as in IEEE 1366, so a storm in one region sets that day aside for every line, and a severe storm in one town may not be set aside at all. The alternative is a storm day for each region.
- **When is an interruption known to have ended before planned work starts?** When it has an end, measured or estimated, at or before `starts_at`. One whose end is unknown is planned, even if the same meter reports another off before the work starts. That only decides which `unresolved` it's counted in.
- **Do short interruptions count?** The Italian regulator's main figures leave out those of up to three minutes. Here they count, unless a manager's own threshold leaves them out. But one whose off and on have the same timestamp isn't counted, and is no evidence for a neighbor. That matters if meters report whole seconds.
- **What if both of a meter's messages are lost?** It's taken to have kept its power, since nothing tells it from a meter that did. It could instead be given an outage that all of its neighbors had.
- **Should a pair be split at all?** A customer who's really off for three days, until the transformer is switched off for the repair, looks just like a false pair. They're given their neighbors' two short interruptions, marked as estimated, so a badly served street can look well served. The alternative is to keep the pair, and flag it for an engineer.
- **Which of a neighbor's interruptions is the same one?** It's the one that began closest in time. If a brief trip comes half a minute before a long outage, and the clocks differ by about as much, a four-hour outage can be estimated at ten seconds. Lining the meters' events up in order would be right more often.
- **Should an interruption of unknown length count in the average number?** It doesn't, so that both averages cover the same interruptions. It's reported beside them, as `unresolved`.
- **Should a withdrawn event stay withdrawn?** Nothing remembers it, so it comes back if its batch is sent again.
- **How large is the utility?** README.md gives the limits on history and on streets. To go beyond them, a load would have to work on just the recent events, and a table be added up in the database.

## Rules that must always hold
1. Customer-minutes add up exactly, from transformers to lines to regions.
2. An average is over all of an area's customers, including those who never lost power.
3. A missing time is only taken from another meter on the same transformer, and is always marked as estimated. If none can supply it, it stays unknown.
4. No minute is counted twice. A meter's interruptions never overlap, and the same records give the same figures, whatever order they were loaded in, however often, and whichever version of the program loaded them.
5. Setting storm days aside loses nothing: storm days and other days add up to all days. One manager's thresholds never change anyone else's figures.
6. Only engineers change the records, and a town official sees only their own town's totals.
7. No measured interruption is longer than 14 days, and no estimate comes from a pair that is.

## Other rules
- An off is paired with the same meter's next event, if that's an on. An off and an on at the same instant cancel out.
- A missing restoration is the median of those of the neighbors that lost power within five minutes of the meter, and got it back before the meter's next event. Each neighbor has one vote, for its interruption that began closest in time, or the earlier of two, and needs both of its own messages. Of two middle times, it's the one that gives the shorter interruption. A missing loss is estimated in the same way, from the other end.
- A meter that's still without power looks like one whose on was lost. Its estimate is replaced when its own report arrives.
- A pair is split in two if the neighbors show that its off and its on belong to interruptions with more than 24 hours between them, and it's divided in the middle of that time. That goes by the same medians, so several meters with the same pair of up to 14 days can outvote a neighbor that saw two.
- A pair of more than 14 days (336 hours) is always split. If the neighbors don't show where, it's divided halfway between its off and its on. It's no evidence for a neighbor, either for an estimate or for whether the neighbor's own pair is split.
- Each half of a split pair is estimated like any other gap, from pairs that weren't split and strictly on its own side of the division, or else is unresolved.
- A neighbor may be in another town, so a town's estimated minutes can rest on a report from outside it.
- An event has to be dated from 2 January 2001 to an hour from now, since any other date means that the meter's clock is wrong.
- Days are in Italian time, and a period includes both `from` and `to`. An interruption belongs wholly to the day on which it began, or ended if its start is unknown.
- Each interruption is rounded to a hundredth of a minute, once, and totals are sums of those.
- A planned work covers the interruptions that begin from its `starts_at` until just before its `ends_at`, for all of their length, even if they overrun by days. One whose start is unknown goes by its end.
- It also covers one that begins up to and including five minutes before its `starts_at`, unless that's known to have ended by then. One whose start is unknown has no such allowance.
- Ranks and storm days go by unplanned interruptions alone. Areas whose averages are the same to four places share a rank. An area with no customers isn't listed.
- A storm day is one whose unplanned minutes per customer are over the manager's threshold. There's no default, so `storms=excluded` and `storms=only` get 409 until one is set. Planned work on a storm day stays with the other days.
- `ignore_up_to_minutes` leaves interruptions of that length or less out of a manager's league tables and days, before storm days are found. Engineers and officials have no thresholds.
- Engineers' changes take turns, so one may wait for the loads before it. It's given up, unsaved, if waiting and working take five minutes. Reports don't wait for them.
- Towns and streets are matched without regard to case, and shown as they were last spelled. Accents, apostrophes and spaces inside a name have to match. Ids and regions are matched exactly.
- A query's unknown fields are ignored, so a misspelled filter filters nothing.
