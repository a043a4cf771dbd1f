#!/usr/bin/env python3
"""Opens the journeys between two stops that have 2,000 departures each, within a second.

Line 1 leaves the first and line 2 reaches the second, and they share SHARED stops between, each of
which has a twin. Each line's buses leave every GAP seconds. Line 3 is slow, but goes all the way.
Line 4 has one trip, which takes 41 days, as a mistyped time would have it.
Every seventh trip of each line has to be booked.
"""
import os
import time
from feed import CALENDAR_HEADER, clock, write
from terminal import Terminal

DEPARTURES = 2000
SHARED = int(os.environ.get("SHARED", 60))
GAP = int(os.environ.get("GAP", 40))

east, west = ([f"{side}{n}" for n in range(SHARED)] for side in "ew")
# Each line has its stops, the seconds between them, and its number of trips.
lines = {
    1: (["alku", *east], 60, DEPARTURES),
    2: ([*west, "loppu", "varikko"], 60, DEPARTURES),
    3: (["alku", *east, "loppu"], 120, 100),
    4: (["alku", east[0], "loppu"], 495 * 3600, 1),
}
trips = [(line, slot) for line, (_, _, count) in lines.items() for slot in range(count)]

write(
    "stops.txt",
    "stop_id,stop_code,stop_name,stop_lat,stop_lon",
    [f"{name},,{name.title()},," for name in ["alku", "loppu", "varikko"]]
    + [f"{stop},{stop},Pysäkki {stop[1:]},60,25" for stop in east + west],
)
write("routes.txt", "route_id,route_short_name", (f"{line},{line}" for line in lines))
write(
    "calendar.txt",
    CALENDAR_HEADER,
    ["daily,1,1,1,1,1,1,1,20270101,20271231"],
)
write("trips.txt", "trip_id,route_id,service_id", (f"{n}-{slot},{n},daily" for n, slot in trips))
write(
    "stop_times.txt",
    "trip_id,departure_time,stop_id,stop_sequence,pickup_type",
    (
        f"{line}-{slot},{clock(4 * 3600 + slot * GAP + leg * lines[line][1])},{stop},{leg},"
        + ("2" if slot % 7 == 6 else "0")
        for line, slot in trips
        for leg, stop in enumerate(lines[line][0])
    ),
)

screen = Terminal("feed", "--date", "2027-01-11")
screen.press("", "Line or stop:")
screen.press("alku\rtloppu", "To stop: loppu")
for keys, expected in [
    ("\r", "Alku → Loppu"),
    ("\x1b[C", "Tue 12 Jan 2027"),
    ("l5:00\r\r", "▾ 05:00"),
    ("b", "Journeys that must be booked are hidden."),
    ("r", "No direct bus or single change without booking on this date."),
    ("b", "No direct bus or single change on this date."),
]:
    started = time.monotonic()
    screen.press(keys, expected)
    seconds = time.monotonic() - started
    print(f"{seconds:.3f} s until {expected!r}")
    assert seconds < 1
screen.quit("q")
