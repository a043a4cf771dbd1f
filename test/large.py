#!/usr/bin/env python3
"""Opens a feed as large as a big city's, from line to stop to departure.

It has 500 lines with six variants each way, 10,000 stops, and TRIPS trips of about 40 stops.
As many trips again have lost their stop times, and 10,000 services are unknown.
Each line also has a trip with no calendar.
"""
import itertools
import os
import time
from feed import CALENDAR_HEADER, clock, write
from terminal import Terminal

TRIPS = int(os.environ.get("TRIPS", 100_000))
LINES, STOPS, LENGTH = 500, 10_000, 40


def trips():
    """Each line leaves every five minutes each way, and then does so again on the next calendar."""
    for trip in range(TRIPS):
        line, direction, slot = trip % LINES, trip // LINES % 2, trip // LINES // 2
        yield trip, line, direction, slot // 100, slot % 100


def stop_times():
    times = [clock(minute * 60) for minute in range(48 * 60)]
    for trip, line, direction, _, slot in trips():
        legs = [leg for leg in range(LENGTH) if leg != 5 + slot % 6]
        for leg in legs:
            stop = (line * 20 + (LENGTH - 1 - leg if direction else leg)) % STOPS
            at = times[18 * 60 + slot * 5 + leg]
            yield f"trip{trip},{at},{at},s{stop},{leg},0,0"


write("stops.txt", "stop_id,stop_name", (f"s{n},Pysäkki {n}" for n in range(STOPS)))
write("routes.txt", "route_id,route_short_name", (f"r{n},{n}" for n in range(LINES)))
write(
    "calendar.txt",
    CALENDAR_HEADER,
    (f"c{n},1,1,1,1,1,0,0,{2027 + n}0101,{9999 if n == 0 else 2027 + n}1231" for n in range(9)),
)
write(
    "calendar_dates.txt",
    "service_id,date,exception_type",
    ["gone,20270101,2"] + [f"x{n},202701{day},2" for n in range(10_000) for day in range(12, 32)],
)
write(
    "trips.txt",
    "trip_id,route_id,direction_id,service_id",
    itertools.chain(
        (f"trip{trip},r{line},{way},c{calendar}" for trip, line, way, calendar, _ in trips()),
        (f"untimed{trip},r{line},{way},c1" for trip, line, way, _, _ in trips()),
        (f"no-calendar{line},r{line},0,gone" for line in range(LINES)),
    ),
)
write(
    "stop_times.txt",
    "trip_id,arrival_time,departure_time,stop_id,stop_sequence,pickup_type,drop_off_type",
    stop_times(),
)

screen = Terminal("feed", "--date", "2027-01-11")
for keys, expected in [
    ("", "Line or stop:"),
    ("499\r", "100 departures  18:00–02:15+1"),
    ("\r", "18:00–02:15+1 every 5 minutes"),
    ("\r\x1b[B\r", "Mon–Fri from 1 Jan 2027 to 31 Dec 9999."),
    ("n", "Runs on Tue 12 Jan 2027."),
    ("/pysakki 9999\r", "Stop Pysäkki 9999"),
    ("", "unknown services: x0, x1, x10 and 9997 more."),
    ("d10.1.2028\r", "Trips with no fixed times aren't shown for lines 498 and 499."),
    ("", "Trips with no calendar aren't shown for lines 498 and 499."),
    ("t", "To stop:"),
    ("pysakki 30\r", "lines 499 and 0"),
]:
    started = time.monotonic()
    screen.press(keys, expected)
    print(f"{time.monotonic() - started:.3f} s until {expected!r}")
screen.quit("q")
