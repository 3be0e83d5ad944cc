#!/usr/bin/env python3
# Runs a whole network's timetable through the built program: 20,000 trains in a 53-week year, with
# their amendments shuffled among three files. Some trains run on random days, the slowest case.
import datetime
import random

from plain_reader import read_note
from program import run

rng = random.Random(1)
dates = [datetime.date(2023, 12, 10) + datetime.timedelta(days) for days in range(371)]
holidays = set(rng.sample(dates, 13))


def record(kind, train, issue, first, digits):
    return f"{kind} {train:6} {issue:6} {dates[first]} {dates[first + len(digits) - 1]} {digits}\n"


def weekly(weekdays, on_holidays):
    return "".join(
        on_holidays if on_holidays and date in holidays else weekdays[date.weekday()] for date in dates
    )


patterns = [
    weekly(weekdays, on_holidays)
    for weekdays in ["1111111", "1111100", "0000011", "1111110", "0000101"]
    for on_holidays in [None, "0", "1"]
]
lines, expected = [], []
for train in range(20_000):
    days = "".join(rng.choices("01", k=371)) if train % 500 == 0 else rng.choice(patterns)
    lines.append(record("T", train, 1, 0, days))
    for issue in range(2, 2 + (rng.randrange(12) if train % 20 == 0 else 0)):
        kind, digit = rng.choice([("A", "1"), ("C", "0")])
        size = rng.choice([1, 1, 2, 9, 60])
        first = rng.randrange(371 - size + 1)
        lines.append(record(kind, train, issue, first, "1" * size))
        days = days[:first] + digit * size + days[first + size:]
    expected.append(f"{train:6} {dates[0]} {dates[-1]} {days}\n")

rng.shuffle(lines)
for at, name in enumerate("abc"):
    with open(name, "w") as file:
        file.writelines(lines[at::3])
with open("holidays", "w") as file:
    file.writelines(f"{date}\n" for date in holidays)

assert run("days", "a", "b", "c") == "".join(expected), "the amended days are wrong"
notes = run("notes", "--holidays", "holidays", "a", "b", "c")
assert run("notes", "--holidays", "holidays", "c", "b", "a") == notes, "the files' order mattered"
assert run("expand", "--holidays", "holidays", stdin=notes) == "".join(expected), "a note is wrong"
assert run("expand", stdin=notes) == "".join(expected), "the list doesn't carry its holidays"

header, *note_lines = notes.splitlines()
assert header == f"     = {dates[0]} {dates[-1]} holidays: {', '.join(map(str, sorted(holidays)))}"

days_by_note = {}
for line, wanted in zip(note_lines, expected, strict=True):
    note = line[29:]
    if note not in days_by_note:
        days_by_note[note] = read_note(note, dates, holidays)
    assert f"{line[:29]}{days_by_note[note]}\n" == wanted, f"{line} doesn't mean what it should"
