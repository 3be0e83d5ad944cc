#!/usr/bin/env python3
# Runs 20,000 trains with four named seasons through the built program, in a 53-week year. It checks
# each note against the one without seasons, and reads it by other means: plain_reader.py.
import datetime
import itertools
import random
import re

from plain_reader import read_note
from program import run

rng = random.Random(3)
dates = [datetime.date(2023, 12, 10) + datetime.timedelta(days) for days in range(371)]
period = f"{dates[0]} {dates[-1]}"
holidays = set(rng.sample(dates, 13))

# The days are counted from the period's first, and some are far outside it.
stretches = {
    "school holidays": [(13, 23), (54, 54), (71, 77), (109, 113), (202, 266), (324, 325)],
    "summer": [(174, 295)],
    "back to work": [(first, first + 6) for first in range(78, 190, 14)],
    "ski": [(-700_000, 105), (350, 2_000_000)],
}
seasons = {
    name: {date for at, date in enumerate(dates) if any(a <= at <= b for a, b in ranges)}
    for name, ranges in stretches.items()
}


def weekly():
    week = rng.choice(["1111111", "1111100", "0000011", "0000101", "0000000", "0000000"])
    on_holidays = rng.choice([None, None, "0", "1"])
    return [date in holidays and on_holidays or week[date.weekday()] for date in dates]


def random_days(changes):
    season = rng.choice([set(), *seasons.values()])
    days = [b if date in season else a for date, a, b in zip(dates, weekly(), weekly())]
    if changes and rng.random() < 0.4:
        first, last = sorted(rng.choice([0, 371, rng.randrange(371), rng.randrange(371)]) for _ in "ab")
        days = list(random_days(0)[:first]) + days[first:last] + list(random_days(0)[last:])
    for _ in range(changes):
        size = rng.choice([1, 1, 2, 9, 60])
        first = rng.randrange(371 - size + 1)
        days[first : first + size] = rng.choice("01") * size
    return "".join(days)


def header(name):
    groups = [list(days) for is_in, days in itertools.groupby(dates, seasons[name].__contains__) if is_in]
    ranges = [f"{days[0]} to {days[-1]}" if days[1:] else f"{days[0]}" for days in groups]
    return f"     = {period} {name}: {', '.join(ranges)}"


with open("holidays", "w") as file:
    file.writelines(f"{date}\n" for date in holidays)
with open("seasons", "w") as file:
    for name, ranges in stretches.items():
        for ends in ranges:
            first, last = (dates[0] + datetime.timedelta(at) for at in ends)
            file.write(f"{name}: {first} to {last}\n")

# Most trains share their days. A few run on random days, the slowest case.
common = [random_days(0) for _ in range(100)]
trains = [rng.choice(common) if train % 40 else random_days(rng.randrange(8)) for train in range(20_000)]
trains[:4] = ["".join(rng.choices("01", k=371)) for _ in range(4)]
records = "".join(f"T {train:6}      1 {period} {days}\n" for train, days in enumerate(trains))
listing = "".join(f"{train:6} {period} {days}\n" for train, days in enumerate(trains))

plain = run("notes", "--holidays", "holidays", stdin=records).splitlines()
notes = run("notes", "--holidays", "holidays", "--seasons", "seasons", stdin=records)
assert run("expand", stdin=notes) == listing, "the list doesn't carry its seasons"
assert run("expand", "--seasons", "seasons", stdin=notes) == listing, "expand misread a note"

lines = notes.splitlines()
assert lines[:5] == [plain[0], *map(header, sorted(seasons))], "the headers are wrong"
for line, plain_line, days in zip(lines[5:], plain[1:], trains, strict=True):
    assert line[:29] == plain_line[:29], line
    assert (len(line), line) <= (len(plain_line), plain_line), f"{line} is worse than {plain_line}"
    assert line == plain_line or re.search(" in | outside ", line), f"{line} was {plain_line}"
for note, days in set(zip((line[29:] for line in lines[5:]), trains)):
    assert read_note(note, dates, holidays, seasons) == days, f"{note} doesn't mean {days}"

for words in [r"outside (ski), except .*; \w+ in \1, also", " back to work until ", "work from .* to "]:
    assert re.search(words, notes), f"no note had {words!r}"

# The same seasons, written as all days but those that are taken out, give the same list.
with open("always", "w") as file:
    file.writelines(f"{name}: 0001-01-01 to 9999-12-31\n" for name in seasons)
with open("called_off", "w") as file:
    for name, days in seasons.items():
        file.writelines(f"{name}: except {date}\n" for date in dates if date not in days)
options = ["--holidays", "holidays", "--seasons", "called_off", "--seasons", "always"]
assert run("notes", *options, stdin=records) == notes, "taking days out gave other notes"
bare = "".join(f"{line}\n" for line in lines[5:])
for text in [notes, bare]:
    assert run("expand", *options, stdin=text) == listing, "taking days out gave other days"
