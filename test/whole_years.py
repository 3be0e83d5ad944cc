#!/usr/bin/env python3
# Reads the built program's notes for whole years by other means: plain_reader.py, with Python's
# calendar. The program's own check shares its calendar and its words with the code that writes them.
import datetime
import random

from plain_reader import read_note
from program import run

rng = random.Random(2)

# Real timetable years of 52 and 53 weeks, and then years that repeat other dates, that start on
# other weekdays, and that fall around a leap day or a century without one.
periods = [
    ("2024-12-15", 364), ("2023-12-10", 371), ("2026-12-13", 364), ("2025-01-01", 365),
    ("2024-02-26", 371), ("2023-02-25", 371), ("2024-01-01", 366), ("2025-06-27", 371),
    ("1969-10-02", 366), ("2099-12-29", 371),
]


def random_days(dates, holidays):
    days = ["0"] * len(dates)
    for _ in range(rng.randint(1, 4)):
        week = rng.choice(["1111111", "1111100", "0000011", "0000000", f"{rng.randrange(128):07b}"])
        on_holidays = rng.choice([None, "0", "1"])
        ends = [rng.choice([0, len(dates) - 1, *rng.sample(range(len(dates)), 3)]) for _ in "ab"]
        for at in range(min(ends), max(ends) + 1):
            days[at] = dates[at] in holidays and on_holidays or week[dates[at].weekday()]
    for _ in range(rng.choice([0, 0, 1, 3, 10, 40])):
        # The first and last days are the ones that a period may have twice.
        days[rng.choice([rng.randrange(len(days)), rng.randrange(-8, 8)])] = rng.choice("01")
    return "".join(days)


# Each weekly pattern, so that every name is read, and then trains with stretches and exceptions.
def trains_for(dates, holidays):
    for bits in range(128):
        for on_holidays in [None, "0", "1"]:
            week = f"{bits:07b}"
            yield "".join(date in holidays and on_holidays or week[date.weekday()] for date in dates)
    for _ in range(150):
        yield random_days(dates, holidays)


all_notes = ""
for index, (first, size) in enumerate(periods):
    dates = [datetime.date.fromisoformat(first) + datetime.timedelta(at) for at in range(size)]
    holidays = set(rng.sample(dates, 13) + [dates[0], dates[-1]][: index % 3]) if index != 3 else set()
    with open("holidays", "w") as file:
        file.writelines(f"{date}\n" for date in sorted(holidays))

    trains = list(trains_for(dates, holidays))
    period = f"{dates[0]} {dates[-1]}"
    records = "".join(f"T {train:6}      1 {period} {days}\n" for train, days in enumerate(trains))
    notes = run("notes", "--holidays", "holidays", stdin=records)
    lines = notes.splitlines()
    if holidays:
        assert lines.pop(0) == f"     = {period} holidays: {', '.join(map(str, sorted(holidays)))}"
    for train, (days, line) in enumerate(zip(trains, lines, strict=True)):
        assert line[:29] == f"{train:6} {period} ", line
        assert read_note(line[29:], dates, holidays) == days, f"{line} doesn't mean {days}"

    listing = "".join(f"{train:6} {period} {days}\n" for train, days in enumerate(trains))
    assert run("expand", "--holidays", "holidays", stdin=notes) == listing, "expand misread a note"
    assert run("expand", stdin=notes) == listing, "the list doesn't carry its holidays"
    all_notes += notes

for words in [
    "never", "; ", "; also ", " from ", " until ", ", except ", ", also ", " not holidays", " 2024,",
]:
    assert words in all_notes, f"no note had {words!r}"
