# Timetables Stop by Stop

A full-screen terminal program for a transit information clerk. It opens a network from line to stop to departure, merges each line's variants into one stop order, folds regular departures into phrases, and shows what really runs on a chosen date.

    stet build
    tmp/main sample --date 2027-01-09

The argument is a folder of GTFS files, so unzip a feed first. `sample` is a made-up town with calendars for 2027. Without `--date` the program starts on today. It only reads, and saves nothing.

Type `1` and Enter for a line. Each variant has its letter where it stops, and a bar where it goes by:

    A  36 trips + 4 from Fri  Satama → Sairaala
    C  1 trip                 Satama → Lentoasema, not via Kirkko, Yliopisto or 4 more
    A C  Satama (K201)         37 departures  05:15–02:50+1 + 3 from Fri
    A C  Kauppatori (K202)     37 departures  05:18–02:53+1 + 3 from Fri
    A │  Kirkko (K203)         36 departures  07:05–02:55+1 + 3 from Fri

Enter again opens the stop's timetable. `+1` marks a time on the next day.

    Departures left from the service of Fri 8 Jan
    ▸ 00:50–02:50 every hour  A  Sairaala
    Departures on Sat 9 Jan
      05:15                         C  Lentoasema (pika)
    ▸ 07:00–22:00 every 30 minutes  A  Sairaala
    ▸ 22:50–02:50+1 every hour      A  Sairaala

Enter expands a phrase, and opens a departure into its full trip, with the dates on which it runs.

| Where | Key | What it does |
|-|-|-|
| Anywhere | ↑ ↓, Page Up, Page Down, Enter | Choose a row, and open it |
| | ← → | The day before or after |
| | `d`, or Ctrl-D in the search | Type a date: `24.12.`, `24.12.2027`, `2027-12-24`, or nothing for today |
| | Escape, `/` | Go back, or start a new search |
| | `q`, or Ctrl-Q in the search | Quit |
| The search | Letters and digits | Find a line or a stop by its number, name or code |
| A line | `r` | The other direction |
| A timetable | `e` | Expand or fold everything |
| | `v` | One variant at a time |
| A trip | `n` `p` | The next or previous date on which it runs |
| | `+` `-` | Turn the calendar by a month |

## What's proved
- Expanding folded times gives exactly the original times, in their order. Putting a fold into words is only tested, by reading the words back.
- A dated exception overrides the weekly pattern, and on other days the pattern decides. Working out a date's weekday is only tested.
- Of the trips that call at a stop, a date gets exactly those that run on their own service day and haven't left before that date begins, in order of time within each service day. Finding the trips that call there, and their times, is only tested.
- The merged order has a row for every visit of every variant, in the variant's own order, so a loop's two visits never share a row. That the order is short, and sorting trips into variants and directions, are only tested.
- The dates listed for a trip are exactly those on which one of its calendars runs. Finding those calendars, and putting the dates into words, are only tested.

## What's only tested
Reading and refusing feeds, the search, the screens and the keys. Small generated feeds are loaded, and every stop's expanded timetable is compared with a plain model. Indexes and arithmetic that the compiler can't show to be safe are checked at run time.

The scripts in test/ drive the built program, on the sample and on a generated feed of 3.9 million stop times. One of 11.7 million loaded in about 3.5 seconds and 640 MB. No operator's real feed has been tried.
