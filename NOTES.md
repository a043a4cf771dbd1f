# Notes

## Open questions about the spec
None.

## Rules that must always hold
1. Expanding a folded timetable gives exactly the original departures. "Every 10 minutes" never invents a bus or hides one.
2. A trip after midnight follows the calendar of the service day that it belongs to.
3. A dated exception overrides the weekly pattern.
4. A loop that visits a stop twice shows both visits.
5. Every variant of a line can be read down the merged stop order, with all of its stops in its own order.
6. The dates shown for a trip are exactly those on which it runs.
7. No trip is dropped silently. A damaged feed is refused, with the place of the damage, and trips that have no fixed times are counted on the search screen, and warned of with their line on the dates when they run. A line's pages warn of trips with no calendar exactly when it has some.
8. A warning that the feed can't answer is on exactly its own pages and dates, also after the date is changed on an open page. It never refuses a feed, or changes a bus or a time.
9. Every journey shown can be travelled as shown, on that date.
10. No journey is missed, unless one at least as good is listed on some date. While `b` is on, that holds among the journeys that need no booking.
11. Coordinates never refuse a feed, or change a timetable.
12. While `b` is on, no journey that's shown has to be booked. While it's off, booking makes no difference to which journeys are listed.

## Other rules that a user would notice
SPEC.md and README.md have the rest.

### The feed
- Its files are in UTF-8. One damaged row refuses all of it. So does a date that's both added and removed for a service, in either order, and so do rows of frequencies.txt that overlap for one trip, though one may begin just when another ends.
- A line is one route of the feed. Two routes that share a number stay apart, and a warning names each.
- A station and its platforms are one stop. A departure says which platform it uses, by its `platform_code`, or else by its own name and code.
- A stop where nobody may get on or off counts as skipped, even on a trip's last row. Any other last stop where nobody may get off stays listed, with the remark "no getting off" in its timetable and on the trip's page.
- A stop that has no time gets one spread evenly between its neighbors. That time is marked approximate, as are trips from frequencies.txt that aren't `exact_times`.
- A trip's destination is its `trip_headsign`, or else its last stop.

### Lines and stops
- A variant is the trips that visit the same stops in the same order. Variants are lettered from the one with the most trips, and keep their letters and the stop order on every date.
- A line lists only the variants that run on the date. The diagram has columns for ten, and a `+` where any other stops.
- If variants visit stops in different orders, a stop can have two rows, as in a loop. Its timetable always shows all of its rows.
- A stretch of a trip is some or all of its stops, in order, with none skipped. For a variant to be put on the rows of a longer one in its direction, it has to be a stretch by the very same stops, however many trips it has. For guessing a direction, a stop of the same name will do, as the one across the road.
- Trips with no `direction_id` are placed longest first, beside those that have one or are already placed. The first of these that holds for just one direction decides:
  1. A trip there has the very same stops. It joins that direction.
  2. It's a stretch of a trip there. It joins that direction.
  3. It's such a stretch when read backwards. It joins the other direction.

  Failing all three, it joins the direction whose longest trip it follows best, or the first on a tie.
- A stop's rows and a timetable's title say where that date's buses go, or where they come from if nobody can board any. A line's title, the search and a row with no buses name the ends on any date.
- A line's and a stop's rows give counts and times with no remarks. Only timetables, trips and journeys say `approximate` or `book ahead`.

### Timetables and trips
- A bus that leaves after midnight is on both dates. Friday's 24:30 is at the end of Friday as `00:30+1`, and at the top of Saturday as `00:30`, under a heading that names Friday.
- A trip's last stop, and any other where nobody may board, is listed under "Arrivals only", at the time when the bus arrives. But the first row of a trip in the feed is always timed by its departure.
- Three or more evenly spaced departures are folded. So are two to six whole minutes past the hour that come round at least three times. Seconds are shown if the feed has them, and are never rounded.
- A phrase may mix variants, and names them. It never mixes service days, visits, or departures with arrivals.
- A trip's dates are service days. When other trips lend it theirs, as README.md says, stops that are only passed, a wait before the first boarding, and whether a time is approximate make no difference.

### Warnings
- A warning that's about several lines or services names three at most, and counts the rest. Lines are in order of number, and services in the order of the Finnish alphabet, whatever their case.
- A date outside the feed's calendars gets a warning, and so does one on which an exception changes the line or stop that's open. If it changes the buses left from the night before, the warning names that day. A calendar that only lists dates has no exceptions.
- Two kinds of trip can't be shown. Each kind has one warning, in the order below, on its line's pages and timetables and on each stop that lists the line. A stop where every trip of a line has lost its times doesn't list that line, so it isn't warned, and may say "No line stops here."
  - A trip has no fixed times if it runs on demand at any of its stops, or serves fewer than two. It's warned of on the dates when its own calendar runs it.
  - A trip has no calendar if its service has neither a weekly pattern nor an added date. A pattern with no weekdays is still a pattern. It's warned of on every date, with fixed times or not.
- A line covers the dates from the first to the last that any of its trips' calendars give, even those of trips with no fixed times. As for the whole feed, those are the ends of weekly patterns and the dates that are added. A line that covers none says that nothing runs, and that its trips have no calendar.
- On a date that the feed covers and a line doesn't, the line's pages and timetables warn of where its timetable ends or begins, and its rows on a stop say so. A row that has buses left from the line's last night still counts them.
- A service is unknown if calendar_dates.txt names it, calendar.txt doesn't, and no trip uses it, not even one with no fixed times. Every screen has one warning for all those that are added or removed on its date, even a date outside the feed.
- Journeys have the exception, untimed-trip and no-calendar warnings of both ends and their twins, as if they were one stop. The lines there that have ended or not begun share one more warning. A line that serves neither end is never warned of.

### The screen
- The search ignores case and accents, so `jaa` finds Jäähalli. It finds a station by its platforms' names and codes too. The search for a destination offers only stops, and neither the one that's open nor its twins.
- A row that's too wide for the screen ends in `…`, and is shown in full while it's selected, in either search as on a page.
- A date that's typed without a year is the next one, counting today.
- A typed time has an hour from 0 to 23 in one or two digits, `:` or `.`, two digits of minutes, and perhaps `+1`, but not `+2`. It's counted from the start of the chosen date.

### Journeys
- Twins' names are exactly the same, and their distance is measured on a sphere of the Earth's mean radius. A station goes by its own name and position. A stop has no twin unless both of its coordinates are numbers, within ±90 and ±180 degrees, and 0, 0 is a position like any other. A twin's twin needn't be a twin.
- A ride boards where that's allowed, at the bus's departure time, and leaves at a later visit where that's allowed, at its arrival time. So a loop gives a ride for each pair of visits.
- A change may take exactly 3 or 120 minutes. Its two buses may belong to different service days, and the second opens on its own, even if that's after the chosen date.
- A journey with a change is left out if another, even on another date, leaves no earlier, arrives no later, and either is direct or is better in one of those times. If that leaves a date with none, the page says that there's no direct bus or single change, and doesn't point to the other date.
- Of the changes that share both times, only the one with the longest wait is listed, and it's the same one on every date. If the waits tie too, the first bus of the earlier service day wins, and then the earlier one in the feed.
- A journey is on each date whose timetable shows its first bus at the boarding stop, under a heading for that bus's service day. Within a heading they're in order of departure and then arrival, and nothing is folded.
- A row begins with its two times, so that no name can push them off the screen. For the same reason the title cuts each stop's name at 76 columns.
- A ride says what the passenger must know to get on and to get off: platform, twin's code, visit number, booking, asking the driver, approximate. A change says `book ahead` or `approximate` if either of its rides does.
- A ride's visit number is the bus's own, which a passenger on it can count. A bus that runs only the second half of a loop gives none, though its timetable has it under "visit 2".
- A twin's code is given where the ride doesn't use the stop that was asked for, and on both sides of a change between twins. A station that has no code goes by its platform's. If no code tells the two apart, the ride says "other stop".
- A change that has been expanded stays so on another date, if one leaves at the same time.
- On a tie, `l` selects the last journey to leave, and `a` the first to arrive. If none fits, the page says so until the selection or the page changes.
- While `b` is on, the journeys are found as if the rides that have to be booked didn't run. Asking the driver isn't booking, and neither is staying on the bus at a stop where others have to book. Under its usual warnings, the page says that those journeys are hidden, even on a date that has none. If no journey is left, it says that there's none without booking.
- `b` stays on through a change of date, `r`, and a trip that's opened and closed, and a page that's opened with `t` starts with it off. When it's pressed, the selection stays on its journey, or on its ride of that journey, if that's still shown. Otherwise it goes to the first, even if another journey has the same times.
