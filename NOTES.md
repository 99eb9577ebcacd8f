# Notes

## Open questions about the spec
- **Does the network have a history?** The spec gives each meter one transformer and line, so there's one network, as last loaded, and one customer for each meter. Adding or moving a meter changes past periods' figures too. Keep a copy of any report that's been filed.
- **Is a storm day the whole network's, or a region's?** It's the whole network's, as in IEEE 1366, so a storm in one region sets that day aside for every line.
- **Is the overrun of planned work still planned?** It is: an interruption that begins during planned work is planned for all of its length.
- **Do short interruptions count?** The Italian regulator's main figures leave out those of up to three minutes. Here they count, unless a manager's own threshold leaves them out.
- **What if both of a meter's messages are lost?** It's taken to have kept its power, since nothing tells it from a meter that did.

## Rules that must always hold
1. Customer-minutes add up exactly, from transformers to lines to regions.
2. An average is over all of an area's customers, including those who never lost power.
3. A missing time is only taken from another meter on the same transformer, and is always marked as estimated. If none can supply it, it stays unknown.
4. No minute is counted twice. A meter's interruptions never overlap, and the figures are the same whatever order the events are loaded in, and however often.
5. Setting storm days aside loses nothing: storm days and other days add up to all days. One manager's thresholds never change anyone else's figures.
6. Only engineers change the records, and a town official sees only their own town's totals.
