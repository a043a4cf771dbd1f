# Reviews
The five bugs below have been fixed, and the owner has settled the questions as built. NOTES.md and README.md have those rules.

## 9 January 2027, of 7ca0a46
I found two bugs. Neither gives a wrong time or loses a bus.

### Bugs, worst first
**1. Both ways of a branch land in one direction, if the feed has no `direction_id`.**

Input: one line, 5, with these daily trips in this order, five minutes between stops, and no `direction_id`.

    08:00  Tori, Kirkko, Koulu, Sairaala
    09:00  Sairaala, Koulu, Kirkko, Tori
    10:00  Tori, Mylly, Ranta
    11:00  Ranta, Mylly, Tori

Right answer: the 10:00 and the 11:00 are in opposite directions, and each stop has one row in each. NOTES.md says that such trips "are put in the direction whose stops they follow", and these two run exactly against each other. No bus visits a stop twice.

What it did: typing `5` and Enter shows them together, as if the line looped.

    Line 5 to Sairaala, Ranta or 1 more
    A  1 trip  Tori → Sairaala
    B  1 trip  Tori → Ranta, not via Kirkko, Koulu or 1 more
    C  1 trip  Ranta → Tori
    A B    Tori, visit 1   2 departures  08:00–10:00
    A │    Kirkko          1 departure   08:05
    A │    Koulu           1 departure   08:10
    A │    Sairaala        1 arrival     08:15
      B    Mylly, visit 1  1 departure   10:05
      B C  Ranta           1 departure   11:00
        C  Mylly, visit 2  1 departure   11:05
        C  Tori, visit 2   1 arrival     11:10

`r` then opens "Line 5 to Tori", which has the 09:00 but not the 11:00 to Tori. With the four trips in the reverse order, Mylly gets one row, "2 departures 10:05–11:05", for two buses that go opposite ways.

**2. A selected row of the search is never shown in full.**

Input: the sample at 80 columns. Type `kirkko`, whose only match is selected.

Right answer: the whole row, ending in `2 to Matkakeskus`. NOTES.md says that a row that's too wide "is shown in full while it's selected". The end of a stop's row is where its buses go, which is what tells the two sides of a road apart.

What it did: `Stop  Kirkko (K203)  1 to Sairaala or Lentoasema · 1 to Satama · 2 to Matkak…`

### For the owner to decide
README.md or NOTES.md allows each of these. I tried them, and each could mislead a caller with no warning on the page.
- **Should a change be warned of when the clocks move?** Saturday's bus reaches B at 27:30, and Sunday's leaves B at 4:10. Sun 28 Mar 2027 lists that change with "40 min at B". The first bus really arrives at 04:30, 20 minutes after the second has gone.
- **Should "No direct bus or single change on this date." be said when a change was only left out?** Monday has A 22:00 → B 23:00 and B 24:30 → C 31:00, and Tuesday has a direct 05:00–06:30. Monday's page has that sentence and no journey, and doesn't point to Tuesday.
- **Should a stop warn when a line there has lost all its times?** Remove line 10's rows from the sample's stop_times.txt. Mäntylä says "No line stops here.", and has no journey to Koulukeskus. Only the search screen has a warning.
- **Should a trip that has lost its last stop be noticed?** Remove `10-morning`'s row for Koulukeskus. The feed loads, and Ylikylä → Koulukeskus has no journey on Mon 11 Jan.
- **Should a line warn when just one of its calendars has ended?** End the sample's `weekday` on 4 Jun 2027. On Mon 7 Jun, Satama says "not served", since the weekend calendars go on.
- **Should a stop warn on the morning after a line's timetable ends?** If a night bus is left, the row says only "0 departures + 1 from Sun", which reads as a day with no service.
- **Should `transfers.txt` be read?** With 10 minutes required at Matkakeskus, Kirkko → Lentoasema still lists 15:35–16:00, which has 8.

### What I tried
All of it was on the built program, in a terminal.
- Journeys on 400 random feeds, against a model of my own that tries every pair of rides. They had twins, loops, boarding rules, exceptions, ties and times past 48:00, and I pressed `b`, `r` and the arrows. The times, waits and order of all 17,659 journeys agreed.
- Most of the ticket's cases 1, 3 and 6, with the selection. Folds with a doubled departure and across midnight.
- Files with a byte-order mark, CR LF, blank lines, quotes, control characters or NaN coordinates, which load. Files in Latin-1, with bare CRs or a stray quote, doubled or cut in mid-row, which are refused with a file and line.
- Links, which are followed inside the folder, and refuse the feed if they dangle or lead out of it. Removing the feed while it's open.
- Commands typed into dialogs, the years 0 and 9999, and screens down to one cell.
- One line with thousands of variants. Along one road, 3,000 load in 0.1 s, and from one hub, 2,000 in 0.7 s. If they cross a grid every way with no `direction_id`, 1,000 take 8 s, and 3,000 hadn't loaded after five minutes. I don't count that as a bug, since I doubt that a real line is like it.

## 9 January 2027, a second review, of ec8c70a
The code is as it was for the review above, so its two bugs and seven questions stand. I looked where it didn't, and found three more bugs. The first loses buses with no warning.

### Bugs, worst first
**1. A weekly pattern that's mistyped or lost takes its buses away silently, if its service has a holiday.**

Input: the sample, with `weekday` spelled `wekday` in calendar.txt only. Open it on Mon 11 Jan 2027.

Right answer: a refusal or a warning. Rule 7 of NOTES.md says that no trip is dropped silently. README.md says that its Limits "have the damage that goes unnoticed", and they let a mistyped service through only "if it spells a real one". The feed shows the damage: trips use `weekday`, which has no pattern and no added date, and yet has eight dates removed.

What it did: the feed loads, and no screen has a warning about it, not even the search. The weekday buses of lines 1 and 2 are on no date.

    Line 1:               Nothing runs this way on this date.
    Satama:               1  to Sairaala or Lentoasema    not served
    Satama → Lentoasema:  No direct bus or single change on this date.

Satama says the same if the `weekday` row is deleted, or all of calendar.txt is. If the file is cut short before `night`, Mäntylä is "not served". NOTES.md lets a line say that nothing runs if its calendars "give no date at all", which covers Mäntylä's line 10, but not line 1.

**2. With no `direction_id`, a bus that runs the end of a loop is put in the opposite direction.**

Input: the sample, with the `direction_id` of `2-early` and `2-late` left empty, and one more weekday trip of line 2 that has none either.

    Käpylä 06:35, Uimahalli 06:39, Kirkko 06:43, Matkakeskus 06:46

Right answer: line 2 has one direction, with this trip as variant B, and Käpylä's timetable begins at 06:35. Those are the loop's last four stops, in its own order, and NOTES.md says that such trips "are put in the direction whose stops they follow".

What it did: the one-way loop gets an `r reverse`, which has only this trip. Both pages are called "Line 2 to Matkakeskus". The loop's page, and its timetable at Käpylä, give 07:15 as the first bus. The stop has two rows for one way:

    2   to Matkakeskus  24 departures  07:15–18:35
    2   to Matkakeskus  1 departure    06:35

On a ring that runs both ways, such a bus is listed among those that go against it. With Tori–Kirkko–Koulu–Ranta–Tori and then its reverse, a short Kirkko–Tori is on the first one's page, as "not via Koulu or Ranta". Unlike in the first review's bug 1, all of these trips' stops are on the main route.

**3. A bus that starts at a loop's second visit is listed under "visit 1".**

Input: the sample, with one more weekday trip of line 2, whose `direction_id` is 0.

    Uimahalli 06:51, Kirkko 06:55, Matkakeskus 06:58

Right answer: it's under "visit 2, toward Kirkko", with the other buses that go straight to Kirkko. NOTES.md says of "a bus that runs only the second half of a loop" that "its timetable has it under "visit 2"".

What it did: it's folded in with two buses that leave for Käpylä, and the section toward Kirkko begins 28 minutes after the first bus there. The line's page draws it as going by Käpylä and Uimahalli's second visit without stopping.

    Departures on Mon 11 Jan · visit 1, toward Kirkko or Käpylä
    ▸ 06:51–07:31 every 20 minutes       A B  Matkakeskus or Rengas
    ▸ 08:11–18:31 hourly at :11 and :31  A    Rengas
    Departures on Mon 11 Jan · visit 2, toward Kirkko
    ▸ 07:19–18:39 hourly at :19 and :39  A  Rengas

### For the owner to decide
I tried each of these. An owner could fairly accept them, but each could mislead a caller.
- **Should a stop's or a line's row say `approximate` and `book ahead`?** On the sample, Mäntylä's page says just "1 departure 07:30". That time is an estimate and the bus must be booked, which only the timetable, the trip and the journeys say.
- **Should a misspelled optional column be noticed?** With `pickup_typ` in the header of stop_times.txt, `b` keeps Mäntylä's 07:30, which must be booked. With `departure_tme`, a bus that waits from 07:35 to 07:40 leaves at 07:35. README.md says that a damaged header is refused.
- **Should README.md's Limits name the other lost rows that go unnoticed?** Without the last row of frequencies.txt, line 2 loses 11 of its 24 trips. Without `1-hospital`'s row for Kirkko, 36 buses are "not via Kirkko". The program can't tell either from a sound feed, but README.md says that its list is complete.
- **Should the feed's first date warn that the night before is unknown?** Start the sample's calendars on Sat 9 Jan. Satama's first bus that day is then 05:15, with no warning, though Friday's 00:50, 01:50 and 02:50 still run.
- **Should coordinates of 0, 0 count as missing?** Two stops called Koulu that both have that placeholder are twins, and a 5-minute change between them is listed.
- **Should a trip with one stop on demand keep its other times?** Give `10-morning` a pickup window at Mäntylä. Its fixed 07:20 from Ylikylä goes too. The page does warn, but of "trips with no fixed times".

### What I tried
All of it was on the built program, in a terminal.
- Every stop's expanded timetables on 150 random feeds, against a model of my own. They had loops, waits, boarding rules, frequencies, seconds, exceptions, shuffled rows and times past 48:00, around the new year. All 4,629 calls agreed, with their service days, and each of 1,514 phrases stood for exactly the rows under it. Then 150 random keys on each feed, with no panic seen.
- Trips' dates and calendars on the sample, with `n`, `p`, `+` and a typed date, also for a night bus past the feed's end.
- At 80 by 24: long rows selected on the last line, a change expanded there, changing the date while scrolled, coming back from a trip, the date dialog over both searches, and pasted text.
- Eight settings of `TZ`. The folder as `.`, through a link or `..`, with a space and an ä, missing, or a file. A byte-order mark before a quoted header. No terminal, and one that's closed while the program runs.
