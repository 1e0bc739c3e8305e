#!/usr/bin/env python3
"""Publishes a year of tides, and checks the tables against the curve that they were sampled from."""
import math
import os
import re
import subprocess
from datetime import datetime, timedelta

START = datetime(2999, 1, 1)
MINUTES = 365 * 24 * 60
CROSSINGS = {"walkers": (90, 1.8), "vehicles": (15, 2.1)}


def tide(minute):
    """The moon's tide and the sun's, which together give springs and neaps."""
    return 2.8 + 1.7 * math.cos(minute * math.tau / 745.2) + 0.5 * math.cos(minute * math.tau / 720)


def stamp(minute):
    return f"{START + timedelta(minutes=minute):%Y-%m-%dT%H:%MZ}"


def correction(surge, minute):
    """A surge changes every six hours, and sometimes lowers the water."""
    return round(surge * (minute // 360 % 5 - 1), 3)


def publish(surge):
    lines = [f"{who} minutes {taken} limit {limit}" for who, (taken, limit) in CROSSINGS.items()]
    for minute in range(MINUTES):
        if minute % 5 == 0:
            lines.append(f"tide {stamp(minute)} {math.ceil(tide(minute) * 1000) / 1000}")
        if minute % 360 == 0:
            lines.append(f"surge {stamp(minute)} {stamp(minute + 360)} {correction(surge, minute)}")
    lines.append("end")
    command = [os.environ["PROGRAM"], "-", "signs"]
    subprocess.run(command, input="\n".join(lines), text=True, check=True, stdout=subprocess.DEVNULL)


def offered(who):
    minutes, tomorrow = set(), []
    for day in range(365):
        with open(f"signs/{START + timedelta(days=day):%Y-%m-%d}-{who}.txt") as table:
            text = table.read()
        windows = re.findall(r"Set out (\d\d):(\d\d) to (\d\d):(\d\d)", text)
        for window in windows:
            first, last = (day * 1440 + int(window[i]) * 60 + int(window[i + 1]) for i in (0, 2))
            minutes.update(range(first, last + 1))

        # Yesterday's table ended with this one's first window.
        assert day == 0 or tomorrow == windows[:1], (who, day)
        tomorrow = re.findall(r"Tomorrow's first window is (\d\d):(\d\d) to (\d\d):(\d\d)", text)
    assert not tomorrow
    return minutes


os.mkdir("signs")
tides = [tide(minute) for minute in range(MINUTES)]
for surge in (0, 0.3):
    publish(surge)
    surges = [correction(surge, minute) for minute in range(MINUTES)]

    # The highest water in each minute, from its start to its end.
    water = [max(tides[minute : minute + 2]) + surges[minute] for minute in range(MINUTES)]
    for who, (taken, limit) in CROSSINGS.items():
        departures = offered(who)
        assert departures
        for minute in departures:
            assert max(water[minute : minute + taken + 1]) < limit, (who, stamp(minute))

        # Caution costs no more than the time between two readings, and the rounding.
        for minute in range(5, MINUTES - taken - 10, 7):
            highest_surge = max(surges[minute : minute + taken + 1])
            if max(tides[minute - 5 : minute + taken + 7]) + highest_surge < limit - 0.001:
                assert minute in departures, (who, stamp(minute))
