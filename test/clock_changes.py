#!/usr/bin/env python3
"""Publishes tides around changes of the clocks, and checks the tables against Python's own zones."""
import os
import random
import subprocess
import sys
from datetime import datetime, timedelta, timezone
from itertools import groupby
from pathlib import Path
from zoneinfo import ZoneInfo, available_timezones

# These are all in the past, so that every recent copy of IANA's rules agrees about them.
CHANGES = [
    ("Europe/London", "2024-03-31", "2024-10-27"),
    ("Australia/Lord_Howe", "2024-04-07", "2024-10-06"),  # by half an hour
    ("Antarctica/Troll", "2024-03-31", "2024-10-27"),  # by two hours
    ("Asia/Kathmandu", "1986-01-01"),  # by a quarter of an hour
    ("America/Sao_Paulo", "2018-02-18", "2018-11-04"),  # from midnight
    ("America/Havana", "2023-11-05"),  # back to midnight
    ("America/Nuuk", "2024-03-31"),  # on to midnight
    ("America/St_Johns", "1988-10-30", "2010-03-14", "2010-11-07"),  # from a minute past it
    ("Antarctica/Casey", "2010-03-05"),  # back from 02:00 to 23:00
    ("Pacific/Apia", "2011-12-30"),  # by a whole day
]
CROSSINGS = {"walkers": 40, "vehicles": 3}


def windows_on(day, verdicts):
    dial = [f"{hour:02}:{minute:02}" for hour in range(24) for minute in range(60)]
    runs = [list(run) for safe, run in groupby(dial, lambda at: verdicts.get((day, at))) if safe]
    return [f"{run[0]} to {run[-1]}" for run in runs]


def table(who, day, zone, windows):
    text = f"Causeway crossing times for {who} on {day} ({zone})\n"
    text += "".join(f"Set out {window}\n" for window in windows[day])
    text += "Do not set out at any other time.\n" if windows[day] else "Do not cross.\n"
    tomorrow = windows.get(f"{datetime.fromisoformat(day) + timedelta(days=1):%Y-%m-%d}")
    return text + (f"Tomorrow's first window is {tomorrow[0]}.\n" if tomorrow else "")


def check(zone, date, rng, signs):
    """The tide is low for four days, but surges flood the causeway for a minute here and there."""
    start = datetime.fromisoformat(date).replace(tzinfo=timezone.utc) - timedelta(days=2)
    real = [start + timedelta(minutes=minute) for minute in range(4 * 1440 + 1)]
    faces = [tuple(at.astimezone(ZoneInfo(zone)).isoformat()[:16].split("T")) for at in real]
    floods = sorted(rng.sample(range(len(real) - 1), 80))

    lines = [f"zone {zone}"] + [f"{who} minutes {taken} limit 2" for who, taken in CROSSINGS.items()]
    lines += [f"tide {at.isoformat()} 1" for at in real[::60]]
    lines += [f"surge {real[at].isoformat()} {real[at + 1].isoformat()} 1" for at in floods]
    command, text = [os.environ["PROGRAM"], "-", signs], "\n".join(lines + ["end"])
    subprocess.run(command, input=text, text=True, check=True, stdout=subprocess.DEVNULL)

    expected = {}
    for who, taken in CROSSINGS.items():
        unsafe = {at - early for at in floods + [len(real) - 1] for early in range(taken + 1)}
        verdicts = {}
        for minute, face in enumerate(faces):
            verdicts[face] = verdicts.get(face, True) and minute not in unsafe
        windows = {day: windows_on(day, verdicts) for day in {day for day, _ in faces[::60]}}
        for day in windows:
            expected[f"{day}-{who}.txt"] = table(who, day, zone, windows)

    shown = {path.name: path.read_text() for path in signs.glob("*.txt")}
    assert shown == expected, (zone, date, set(shown.items()) ^ set(expected.items()))


if __name__ == "__main__":
    if not available_timezones():
        Path(os.environ["SKIP_FILE"]).write_text("Python has no time zones here")
        sys.exit()
    for zone, *dates in CHANGES:
        for date in dates:
            signs = Path(zone, date)
            signs.mkdir(parents=True)
            for seed in range(4):
                check(zone, date, random.Random(f"{zone} {date} {seed}"), signs)
