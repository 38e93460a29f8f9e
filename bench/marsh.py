#!/usr/bin/env python3
"""Prints one frost night's file for a large marsh, as it stands at a given time.

    bench/marsh.py BEDS HH:MM [SEED]

Each bed cools in its own way, and is read every 10 to 60 minutes. Its pump is started after a
reading that's near its damage temperature. One reading in 100 is a slip that no night matches.
"""
import math
import random
import sys

SUNSET = 19 * 60 + 55
NIGHT_MINUTES = 570
FORECAST = """night 2027-05-12
sunset 19:55
sunrise 05:25
air 52
low 37 to 41
dew-point 29 to 33
cloud 0 to 40
wind 0 to 6
"""


def clock(minute):
    return "%02d:%02d" % divmod((SUNSET + minute) % 1440, 60)


def bed_and_log(name, rng):
    """Returns a bed's lines, and its whole night's log as (minute, line) pairs."""
    damage = rng.uniform(20, 30)
    startup = rng.randint(180, 900)
    lines = [
        f"bed {name}",
        f"  damage {damage:.1f}",
        f"  startup {startup // 60}m{startup % 60}s",
        f"  flow {rng.randint(100, 600)}",
    ]

    at_sunset, at_dawn = rng.uniform(44, 52), rng.uniform(25, 35)
    cooling_minutes = rng.uniform(110, 190)
    log, water_on, drift = [], None, 0
    minute = rng.randint(0, 30)
    while minute <= NIGHT_MINUTES:
        drift = 0.7 * drift + rng.uniform(-0.5, 0.5)
        degrees = at_dawn + (at_sunset - at_dawn) * math.exp(-minute / cooling_minutes) + drift
        if water_on is not None and minute >= water_on:
            degrees = max(degrees, 32 + abs(drift))

        slip = rng.choice([-15, 20]) if rng.random() < 0.01 else 0
        log.append((minute, f"reading {name} {clock(minute)} {degrees + slip:.1f}"))
        if water_on is None and degrees <= damage + 4:
            log.append((minute, f"started {name} {clock(minute)}"))
            water_on = minute + math.ceil(startup / 60)

        minute += rng.randint(10, 60)

    return lines, log


def main(beds, now, seed="1"):
    hours, minutes = map(int, now.split(":"))
    last = (60 * hours + minutes - SUNSET) % 1440
    rng = random.Random(int(seed))
    print(FORECAST)
    log = []
    for number in range(1, int(beds) + 1):
        lines, entries = bed_and_log(f"Bog {number}", rng)
        print("\n".join(lines) + "\n")
        log += [entry for entry in entries if entry[0] <= last]

    for _, line in sorted(log, key=lambda entry: entry[0]):
        print(line)


main(*sys.argv[1:])
