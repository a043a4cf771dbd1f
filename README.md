# Timetables Stop by Stop

A full-screen terminal program for a transit information clerk. It opens a network from line to stop to departure, merges each line's variants into one stop order, folds regular departures into phrases, and shows what really runs on a chosen date. It also finds the journeys between two stops.

    stet build
    tmp/main sample --date 2027-01-09

The argument is a folder of GTFS files, so unzip a feed first. `sample` is a made-up town with calendars for 2027. Without `--date` the program starts on today. It only reads, and saves nothing.

Type `1` and Enter for a line. Each variant has its letter where it stops, and a bar where it goes by:

    A  36 trips + 4 from Fri  Satama → Sairaala
    C  1 trip                 Satama → Lentoasema, not via Kirkko, Yliopisto or 4 more
    A C  Satama (K201)         37 departures  05:15–02:50+1 + 3 from Fri
    A C  Kauppatori (K202)     37 departures  05:18–02:53+1 + 3 from Fri
    A │  Kirkko (K203)         36 departures  07:05–02:55+1 + 3 from Fri

Enter again opens the stop's timetable. `+1` marks a time on the next day.

    Departures left from the service of Fri 8 Jan
    ▸ 00:50–02:50 every hour  A  Sairaala
    Departures on Sat 9 Jan
      05:15                         C  Lentoasema (pika)
    ▸ 07:00–22:00 every 30 minutes  A  Sairaala
    ▸ 22:50–02:50+1 every hour      A  Sairaala

Enter expands a phrase, and opens a departure into its full trip, with the dates on which it runs.

| Where | Key | What it does |
|-|-|-|
| Anywhere | ↑ ↓, Page Up, Page Down, Enter | Choose a row, and open it |
| | ← → | The day before or after |
| | `d`, or Ctrl-D in the search | Type a date: `24.12.`, `24.12.2027`, `2027-12-24`, or nothing for today |
| | Escape, `/` | Go back, or start a new search |
| | `q`, or Ctrl-Q in the search | Quit |
| The search | Letters and digits | Find a line or a stop by its number, name or code |
| A line | `r` | The other direction |
| A stop | `t` | Choose a destination, and list the journeys there |
| Journeys | `r` | Swap the ends |
| | `l` `a` | Leave at, or arrive by, a time: `7:30`, `07.30` or `0:30+1` |
| | `b` | Hide the journeys that have to be booked, or bring them back |
| A timetable | `e` | Expand or fold everything |
| | `v` | One variant at a time |
| A trip | `n` `p` | The next or previous date on which it runs |
| | `+` `-` | Turn the calendar by a month |

## From here to there
On a stop's page, press `t` and choose a destination. Every direct ride is listed, and so is a change of 3 to 120 minutes unless another journey is at least as good. Enter expands a change into its rides, and opens a ride's trip. This is Kirkko → Lentoasema on a Monday:

      15:20–15:43    23 min  line 1 to Lentoasema
    ▾ 15:35–16:00    25 min  lines 1 and 1 · 8 min at Matkakeskus
        15:35–15:38  3 min   line 1 to Sairaala · off: platform 1
        15:46–16:00  14 min  line 1 to Lentoasema (pika) · on: platform 1

`on:` and `off:` have what the passenger must know at each end. Stops with the same name that are at most 300 metres apart are twins, like the two sides of a road. A twin serves at either end and for a change, and a ride that uses one gives its code.

`b` hides each journey that says `book ahead` where the passenger gets on or off, and `l` and `a` then choose among the rest. A change that was left out only because a hidden journey was as good is listed in its place.

## When the feed can't answer
These feeds still load, and the page says what to doubt:

    Line 10's timetable in the feed ends on Fri 4 Jun 2027.
    Trips with no fixed times aren't shown for line 1.
    This date has an exception for an unknown service: wekday.

On a stop, a line whose timetable has ended says `no timetable after 4 Jun 2027` in place of `not served`. Journeys to or from that stop warn `The feed has no timetable on this date for line 10.` NOTES.md has the exact rules.

## Limits
- Times aren't moved when the clocks change. Saturday's 27:30 is shown as 03:30 on Sunday 28 March 2027, though Finnish clocks skip that hour. So on those two nights a wait or a time taken can be an hour out.
- A journey has one change at most, and no walking except between twins or a station's platforms. `transfers.txt` isn't read, so every change needs 3 minutes, whatever it says.
- `timepoint` isn't read, so a time that only that column calls approximate is shown as exact.
- A trip that has lost only its later stops just ends early.
- A mistyped service goes unnoticed if it spells a real one, and an unknown one is warned of only on its own dates.
- A gap in the middle of a line's dates reads as days when nothing runs.

## What's proved
- Expanding folded times gives exactly the original times, in their order. That regular times do get folded, putting a fold into words, and listing the right buses under it are only tested.
- A dated exception overrides the weekly pattern, and on other days the pattern decides. A date's weekday is the one that the standard library gives.
- If a feed loads, the number of trips is right: each that was read adds one for each of its runs, or is kept as having no fixed times, with its own line and calendar. The visits that are worked out for a trip are the stops that it serves, with the feed's times and boarding rules, except that the first has no arrival and the last no departure. When missing times are filled in, no arrival comes before the departure from the stop before. Reading the rows, sorting them, which of them count as served, the estimates' values, working out the runs from frequencies.txt and storing the result are only tested, and so is which feeds are refused.
- Every trip is in exactly one variant of its own line. All of its visits can be read down the merged order, in its own order, so a loop's two visits never share a row. The line and each of those stops link to that direction. That the order is short, that trips with the same stops share a variant, and the choice of direction are only tested.
- A row of the merged order has one call for each trip that stops there. Its time is when the bus leaves, or when it arrives if nobody may board.
- Of those calls, a date gets exactly the ones that run on their own service day and haven't left before that date begins, in order of time within each service day. Putting them on a page is only tested.
- The dates worked out for a line include every service day on which one of its trips runs, with fixed times or without, and on those dates its timetable is never found to have ended or not begun. That it is on the feed's other dates, the date that's named, and putting that on a page are only tested.
- The dates found for a trip are exactly those on which it runs, or another of its line does with the same platforms, times and boarding rules. The weekdays, missing days and extra days that they're summed up in give back exactly those dates. Putting them into words and onto the calendar is only tested.
- Every journey that's found for a date can be travelled. Each bus runs on its own service day, and lets passengers on and later off at those stops and times. The ends are the chosen stops or their twins, and a change takes 3 to 120 minutes at one stop or between twins. The first bus belongs to that date or an earlier one, and hasn't left before the date begins.
- Every direct ride on such a first bus is found. So is every journey with a change, unless one that leaves no earlier and arrives no later is found, or can be made on a later service day. That the poorer changes are left out, which of a tie is kept, that nothing is listed twice, the order, the distance between two stops and putting journeys on a page are only tested.
- While `b` is on, no journey that's put on the page has a ride that must be booked where the passenger gets on or off. The two points above then hold among the journeys that need no booking, so none of those is missed for one that's hidden. Putting a journey into words, the key itself, that it stays on, and where the selection goes are only tested.
- `l` and `a` choose a row whose journey fits the time whenever there is one, and no other that fits is better. Reading the typed time, giving the rows their times and moving the selection are only tested.

These hold for calls that return. Indexes and arithmetic that the compiler can't show to be safe are checked at run time, and so is the order of the dates that are put into words.

## What's only tested
Reading and refusing feeds, finding unknown services, the search, the pages' wording and warnings, the screens and the keys.

The tests generate small feeds with two lines, a station, loops, waits, boarding rules, missing times, frequencies and trips that are nearly alike. They load each one, and read its pages back from their words:
- Each stop's expanded timetables, each line's diagram, each trip's stops and dates, and each page's warnings of exceptions, of untimed trips and of a line's dates are compared with a plain model.
- Each phrase is compared with the rows under it, the counts on a line or a stop with the timetable that they open, and where a stop says that its buses go with their trips.
- A feed has to be refused at the right line if it has a damaged header, a cell that can't be read, frequencies that overlap, or exceptions that disagree. The limits above have the damage that goes unnoticed.
- Each kind of screen has to name just the date's unknown services, which are drawn and added to the sample.
- The page on the screen has to be the chosen date's after any steps.

Journeys are tested on generated towns with twins, whose buses crowd around midnight. Each date's journeys, with `b` off and on, are compared with a model that tries every pair of rides on every date, and the page is read back from its words.

A trip's dates in words, and its calendar, are read back on generated sets of days.

The scripts in test/ drive the built program, on the sample and on a generated feed of 3.9 million stop times. One of 11.7 million loaded in about 3.5 seconds and 640 MB. Between two stops with 2,000 departures each and 60 stops to change at, the journeys open in about 0.15 seconds, and with 200 such stops in 0.6. No operator's real feed has been tried.
