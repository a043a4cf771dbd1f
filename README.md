# Timetables Stop by Stop

This is a full-screen terminal program for a transit information clerk, who answers callers' questions about buses that skip stops, branch and run differently on holidays. She picks a date, types a line or a stop, and sees what really runs then. The program merges each line's variants into one stop order, and folds regular departures into phrases such as "every 10 minutes". It also finds the journeys between two stops.

## Running it
Build the program, and start it on the sample, which is a made-up town with calendars for 2027:

    stet build
    tmp/main sample --date 2027-01-08

The argument is a folder of GTFS files, so unzip a feed first. Without `--date` the program starts on today. It only reads, and saves nothing.

The two examples below follow on from that command, on Friday 8 January. Each shows only part of the screen, and leaves out the top bar, the title and the help.

### From a line to a departure
Type `1` and Enter to open line 1. Its three variants come first, and then its ten stops, of which these are the first three. Each variant has its letter where it stops, and a bar where it goes by. `+1` marks a time on the next day.

    A  41 trips  Satama → Sairaala
    B  33 trips  Satama → Lentoasema, not via Myllymäki or Sairaala
    C  2 trips   Satama → Lentoasema, not via Kirkko, Yliopisto or 4 more
    A B C  Satama (K201)         76 departures  05:15–02:50+1
    A B C  Kauppatori (K202)     76 departures  05:18–02:53+1
    A B │  Kirkko (K203)         74 departures  06:05–02:55+1

Press Enter again to open the timetable at Satama, which begins with these rows:

    Departures on Fri 8 Jan
      05:15                         C    Lentoasema (pika)
    ▸ 06:00–09:00 every 10 minutes  A B  Sairaala or Lentoasema
    ▸ 09:15–15:30 every 15 minutes  A B  Lentoasema or Sairaala

Press ↓ and Enter to expand the first phrase into its departures. Press ↓ and Enter once more to open the 06:00 into its full trip, with the dates on which it runs.

### From here to there
1. Press `/` for a new search. Type `kirkko` and Enter to open that stop.
2. Press `t`. Type `lento` and Enter to list the journeys to Lentoasema.
3. Press `a`. Type `16:00` and Enter to select the last journey to leave that arrives by then.
4. That journey has a change. Press Enter to expand it into its rides.

These are the selected journey and the one before it. The rest of the list is left out.

      15:20–15:43    23 min  line 1 to Lentoasema
    ▾ 15:35–16:00    25 min  lines 1 and 1 · 8 min at Matkakeskus
        15:35–15:38  3 min   line 1 to Sairaala · off: platform 1
        15:46–16:00  14 min  line 1 to Lentoasema (pika) · on: platform 1

Every direct ride is listed, and so is a change of 3 to 120 minutes unless another journey is at least as good. Enter on a ride opens its trip. `on:` and `off:` have what the passenger must know at each end.

Stops with the same name that are at most 300 metres apart are twins, like the two sides of a road. A twin serves at either end and for a change, and a ride that uses one gives its code.

`b` hides each journey that says `book ahead` where the passenger gets on or off, and `l` and `a` then choose among the rest. A change that was left out only because a hidden journey was as good is listed in its place.

### Keys
| Where | Key | What it does |
|-|-|-|
| Anywhere | ↑ ↓, Page Up, Page Down, Enter | Choose a row, and open it |
| | ← → | The day before or after |
| | `d`, or Ctrl-D in the search | Type a date: `24.12.`, `24.12.2027`, `2027-12-24`, or nothing for today |
| | Escape, `/` | Go back, or start a new search |
| | `q`, or Ctrl-Q in the search | Quit |
| The search | Letters and digits | Find a line or a stop by its number, name or code |
| A line | `r` | The other direction |
| A stop | `t` | Choose a destination, and list the journeys there |
| Journeys | `r` | Swap the ends |
| | `l` `a` | Leave at, or arrive by, a time: `7:30`, `07.30` or `0:30+1` |
| | `b` | Hide the journeys that have to be booked, or bring them back |
| A timetable | `e` | Expand or fold everything |
| | `v` | One variant at a time |
| A trip | `n` `p` | The next or previous date on which it runs |
| | `+` `-` | Turn the calendar by a month |

## When the feed can't answer
A damaged feed is refused, with the place of the damage, though some damage can't be noticed (see Limits). A feed that's only incomplete still loads, and the page says what to doubt, with warnings such as these:

    Line 10's timetable in the feed ends on Fri 4 Jun 2027.
    Trips with no fixed times aren't shown for line 1.
    Trips with no calendar aren't shown for line 1.
    This date has an exception for an unknown service: wekday.

On a stop, a line whose timetable has ended says `no timetable after 4 Jun 2027` in place of `not served`. Journeys to or from that stop warn `The feed has no timetable on this date for line 10.` NOTES.md has the exact rules.

## Limits
- Times aren't moved when the clocks change. Saturday's 27:30 is shown as 03:30 on Sunday 28 March 2027, though Finnish clocks skip that hour. So on those two nights a wait or a time taken can be an hour out.
- A journey has one change at most, and no walking except between twins or a station's platforms. `transfers.txt` isn't read, so every change needs 3 minutes, whatever it says.
- The direction of a trip that has no `direction_id` is a guess from its stops, which `direction_id` settles. A trip that runs an unbroken stretch of another goes with it, or in the other direction if it runs that stretch backwards.
- A variant that runs an unbroken stretch of a longer one is on that stretch's rows. If it fits in several places, it may be on any of them. Any other variant takes the first rows that fit, so on a loop it can be under the wrong visit.
- `timepoint` isn't read, so a time that only that column calls approximate is shown as exact. Nor is `stop_headsign`, so a trip has one destination all the way.
- A trip that has lost only its later stops just ends early. Any other lost row that leaves a sound feed goes unnoticed too, such as a stop in the middle of a trip or a row of `frequencies.txt`.
- A misspelled optional column counts as absent. With `pickup_type` misspelled, no bus has to be booked to board, and `b` keeps its journeys.
- A mistyped service goes unnoticed if it spells a real one, and an unknown one is warned of only on its own dates.
- A lost weekly pattern goes unnoticed if its service has an added date, since such a service may be meant to have no pattern.
- A gap in the middle of a line's dates reads as days when nothing runs. So do the days of a calendar that has ended, while another of the line's goes on.
- The feed's first date has no buses left from the night before, and doesn't warn of that.
- A line with thousands of variants that cross each other every way, and have no `direction_id`, can take minutes to load.
- No operator's real feed has been tried.

## What's proved
The proofs begin with the rows that were read from the feed, and end with the times, dates and journeys that are worked out from them. So a feed that was misread, or a page that left out a bus or misprinted its time, would break no proof. Only the tests would catch those. A trip with no fixed times is in no timetable or journey, and the points below leave it out unless they name it.

### The brief's four rules
All four are proved of what the program works out. How a page shows that is only tested.

1. **Expanding a folded timetable gives exactly the original departures.** It's proved that the folds stand for exactly the original times, in their order.
2. **Trips after midnight follow the calendar of their service day.** It's proved that a date gets exactly those of a stop's buses that run on their own service day, and haven't left before the date begins.
3. **Dated exceptions override weekly patterns.** It's proved that an exception decides whether a service runs on its date, and that the pattern decides on every other date.
4. **A loop that visits a stop twice shows both visits.** It's proved that each visit of a trip has a row of its own in the merged stop order, and that each row has every trip that stops there, once.

### Loading
- A feed that loads has the right number of trips, which is one for each run. A trip with no fixed times is kept apart, with its line and calendar.
- A trip's stops keep the feed's boarding rules, except that nobody boards at the last. They keep the feed's times, from leaving the first stop to reaching the last.
- When missing times are filled in, no bus reaches a stop before it has left the one before.

### Lines and timetables
- Every trip is in exactly one variant of its own line, and the line and each of its stops lead to it. Its stops can all be read down the merged order, in its own order.
- When stop orders are merged, one that's an unbroken stretch of a longer one gets an unbroken stretch of a longer one's rows.
- A bus's time at a stop is when it leaves, or when it arrives if nobody may board. Each service day's buses are in order of time.

### Dates
- Weekdays agree with the standard library's calendar.
- A trip's dates are exactly those on which it runs, or another trip of its line does with the same platforms, times and boarding rules. Summing them up as weekdays, missing days and extra days changes none of them.
- A line's timetable is never found to have ended, or not to have begun, on a service day when one of its trips runs, even one with no fixed times.
- The lines that are found to lack a calendar are exactly those that have a trip, with fixed times or not, whose service has neither a weekly pattern nor an added date.

### Journeys
A date's journeys are those whose first bus belongs to that service day or an earlier one, and hasn't left before the date begins.
- Every journey that's found can be travelled by the feed's times, though not always when the clocks move (see Limits). Each bus runs on its own service day, and lets passengers on and later off at those stops and times. The ends are the chosen stops or their twins, and a change takes 3 to 120 minutes, at one stop or between twins.
- Every direct ride is found. So is every journey with a change, unless another leaves no earlier and arrives no later. That other one is then found, or begins on a later service day's bus.
- When booked journeys are left out, both points hold among the rest, so none of those is missed because a booked one was as good.
- While `b` is on, no row of the page stands for a journey that must be booked where the passenger gets on or off.
- `l` and `a` choose a listed journey that fits the time whenever there is one. For `l`, no other that fits arrives sooner, and for `a`, none leaves later.

## What's only tested
Everything else is only tested. That includes reading and refusing feeds, the search, all of the pages' wording and warnings, the screens and the keys. It also includes these steps, which are close to what's proved:
- **Loading.** The tests check the runs that frequencies.txt gives and each run's stored details, the sorting of a trip's stops and which of them count as served, and the estimates of missing times and their copying into the trip.
- **Lines and timetables.** They check that regular times do get folded, that the stop order is short, that trips with the same stops share a variant, and the choice of direction. They also check that each direction's variants are passed to the merge, and keep the rows that it gives.
- **Dates.** They check that a line's timetable is noticed to have ended or not begun, and on which date, and that unknown services are found.
- **Journeys.** They check the distance between twins, that the poorer changes are left out, how ties are settled, that nothing is listed twice, and the order. They also check that the page has all the journeys that `b` should leave, that it hides none while `b` is off, and that `l` and `a` are offered each whole journey and move the selection.

It isn't proved that the program never stops with an error or runs too long. Indexes and arithmetic that the compiler can't show to be safe are checked as it runs, and so is the order of the dates that are put into words.

### How it's tested
`stet prove` checks the proofs, and `stet test --scripts` runs the tests. They generate small feeds with two lines, a station, loops, waits, boarding rules, missing times, frequencies and trips that are nearly alike. They load each one, and read its pages back from their words:
- Each stop's expanded timetables, each line's diagram, each trip's stops and dates, and each page's warnings of exceptions, of untimed trips, of lost calendars and of a line's dates are compared with a plain model.
- Each phrase is compared with the rows under it, the counts on a line or a stop with the timetable that they open, and where a stop says that its buses go with their trips.
- A feed has to be refused at the right line if a header lacks a column that it needs or has one twice, or if it has a cell that can't be read, frequencies that overlap, or exceptions that disagree. Damage that leaves a sound feed can go unnoticed (see Limits).
- Each kind of screen has to name just the date's unknown services, which are drawn and added to the sample.
- The page on the screen has to be the chosen date's after any steps.

Journeys are tested on generated towns with twins, whose buses crowd around midnight. Each date's journeys, with `b` off and on, are compared with a model that tries every pair of rides on every date, and the page is read back from its words.

Directions are tested on generated lines with loops, branches and stops on both sides of the road.

A trip's dates in words, and its calendar, are read back on generated sets of days.

The scripts in test/ drive the built program, on the sample and on a generated feed of 3.9 million stop times. One of 11.7 million loaded in about 3.5 seconds and 640 MB. Between two stops with 2,000 departures each and 60 stops to change at, the journeys open in about 0.15 seconds, and with 200 such stops in 0.6.
