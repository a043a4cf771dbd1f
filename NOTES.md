# Notes

## Open questions about the spec
- **What does she load?** The spec names no format. The program reads GTFS, in which Finnish operators publish, from a folder of unpacked files.
- **Which day shows a bus that leaves after midnight?** Both. Friday's 24:30 is at the end of Friday as `00:30+1`, and at the top of Saturday as `00:30`, under a heading that names Friday. Friday's calendar alone decides whether it runs.
- **What about the nights when the clocks change?** Times are shown as the feed writes them, and aren't moved by the hour.

## Rules that must always hold
1. Expanding a folded timetable gives exactly the original departures. "Every 10 minutes" never invents a bus or hides one.
2. A trip after midnight follows the calendar of the service day that it belongs to.
3. A dated exception overrides the weekly pattern.
4. A loop that visits a stop twice shows both visits.
5. Every variant of a line can be read down the merged stop order, with all of its stops in its own order.
6. The dates shown for a trip are exactly those on which it runs.
7. A damaged feed is refused, with the place of the damage, and is never shown as a timetable with buses missing.
