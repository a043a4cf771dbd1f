# Reviews

## 9 January 2027, of 7ca0a46
I found two bugs. Neither gives a wrong time or loses a bus.

### Bugs, worst first
**1. Both ways of a branch land in one direction, if the feed has no `direction_id`.**

Input: one line, 5, with these daily trips in this order, five minutes between stops, and no `direction_id`.

    08:00  Tori, Kirkko, Koulu, Sairaala
    09:00  Sairaala, Koulu, Kirkko, Tori
    10:00  Tori, Mylly, Ranta
    11:00  Ranta, Mylly, Tori

Right answer: the 10:00 and the 11:00 are in opposite directions, and each stop has one row in each. NOTES.md says that such trips "are put in the direction whose stops they follow", and these two run exactly against each other. No bus visits a stop twice.

What it did: typing `5` and Enter shows them together, as if the line looped.

    Line 5 to Sairaala, Ranta or 1 more
    A  1 trip  Tori → Sairaala
    B  1 trip  Tori → Ranta, not via Kirkko, Koulu or 1 more
    C  1 trip  Ranta → Tori
    A B    Tori, visit 1   2 departures  08:00–10:00
    A │    Kirkko          1 departure   08:05
    A │    Koulu           1 departure   08:10
    A │    Sairaala        1 arrival     08:15
      B    Mylly, visit 1  1 departure   10:05
      B C  Ranta           1 departure   11:00
        C  Mylly, visit 2  1 departure   11:05
        C  Tori, visit 2   1 arrival     11:10

`r` then opens "Line 5 to Tori", which has the 09:00 but not the 11:00 to Tori. With the four trips in the reverse order, Mylly gets one row, "2 departures 10:05–11:05", for two buses that go opposite ways.

**2. A selected row of the search is never shown in full.**

Input: the sample at 80 columns. Type `kirkko`, whose only match is selected.

Right answer: the whole row, ending in `2 to Matkakeskus`. NOTES.md says that a row that's too wide "is shown in full while it's selected". The end of a stop's row is where its buses go, which is what tells the two sides of a road apart.

What it did: `Stop  Kirkko (K203)  1 to Sairaala or Lentoasema · 1 to Satama · 2 to Matkak…`

### For the owner to decide
README.md or NOTES.md allows each of these. I tried them, and each could mislead a caller with no warning on the page.
- **Should a change be warned of when the clocks move?** Saturday's bus reaches B at 27:30, and Sunday's leaves B at 4:10. Sun 28 Mar 2027 lists that change with "40 min at B". The first bus really arrives at 04:30, 20 minutes after the second has gone.
- **Should "No direct bus or single change on this date." be said when a change was only left out?** Monday has A 22:00 → B 23:00 and B 24:30 → C 31:00, and Tuesday has a direct 05:00–06:30. Monday's page has that sentence and no journey, and doesn't point to Tuesday.
- **Should a stop warn when a line there has lost all its times?** Remove line 10's rows from the sample's stop_times.txt. Mäntylä says "No line stops here.", and has no journey to Koulukeskus. Only the search screen has a warning.
- **Should a trip that has lost its last stop be noticed?** Remove `10-morning`'s row for Koulukeskus. The feed loads, and Ylikylä → Koulukeskus has no journey on Mon 11 Jan.
- **Should a line warn when just one of its calendars has ended?** End the sample's `weekday` on 4 Jun 2027. On Mon 7 Jun, Satama says "not served", since the weekend calendars go on.
- **Should a stop warn on the morning after a line's timetable ends?** If a night bus is left, the row says only "0 departures + 1 from Sun", which reads as a day with no service.
- **Should `transfers.txt` be read?** With 10 minutes required at Matkakeskus, Kirkko → Lentoasema still lists 15:35–16:00, which has 8.

### What I tried
All of it was on the built program, in a terminal.
- Journeys on 400 random feeds, against a model of my own that tries every pair of rides. They had twins, loops, boarding rules, exceptions, ties and times past 48:00, and I pressed `b`, `r` and the arrows. The times, waits and order of all 17,659 journeys agreed.
- Most of the ticket's cases 1, 3 and 6, with the selection. Folds with a doubled departure and across midnight.
- Files with a byte-order mark, CR LF, blank lines, quotes, control characters or NaN coordinates, which load. Files in Latin-1, with bare CRs or a stray quote, doubled or cut in mid-row, which are refused with a file and line.
- Links, which are followed inside the folder, and refuse the feed if they dangle or lead out of it. Removing the feed while it's open.
- Commands typed into dialogs, the years 0 and 9999, and screens down to one cell.
- One line with thousands of variants. Along one road, 3,000 load in 0.1 s, and from one hub, 2,000 in 0.7 s. If they cross a grid every way with no `direction_id`, 1,000 take 8 s, and 3,000 hadn't loaded after five minutes. I don't count that as a bug, since I doubt that a real line is like it.
