# Reads a note as a dispatcher would, from README.md's "Notes" alone. It shares nothing with the
# program, and it's strict: it fails on a date that could mean two days, that's out of order, or
# that comes straight after "; ".
import re

MONTHS = (
    "January February March April May June July August September October November December".split()
)
WEEKDAYS = "Monday Tuesday Wednesday Thursday Friday Saturday Sunday".split()
SHORT_WEEKDAYS = [name[:3] for name in WEEKDAYS]
WORDS = {"daily": "Mon-Sun", "weekdays": "Mon-Fri", "weekends": "Sat/Sun"}
WORDS |= {name + "s": name[:3] for name in WEEKDAYS}
CLAUSE = re.compile(
    r"(?P<pattern>[^,]+?)(?: from (?P<start>[^,]+)| until (?P<end>[^,]+))?"
    r"(?:, except (?P<without>.+?))?(?:, also (?P<extra>.+))?"
)


def read_date(text, dates, previous=None):
    if text.isdigit():
        date = previous.replace(day=int(text))
        assert date in dates, text
        return date
    month, day, *year = text.split(" ")
    wanted = (MONTHS.index(month) + 1, int(day))
    found = [date for date in dates if (date.month, date.day) == wanted]
    assert len(found) == (2 if year else 1), f"{text} needs a year just if it occurs twice"
    [date] = [date for date in found if not year or [str(date.year)] == year]
    return date


def read_list(text, dates):
    listed, previous = set(), None
    for entry in text.split(", ") if text else []:
        opening, _, closing = entry.partition(" to ")
        first = read_date(opening, dates, previous)
        last = read_date(closing, dates, first) if closing else first
        assert first <= last and (previous is None or previous < first), text
        listed.update(dates[(first - dates[0]).days : (last - dates[0]).days + 1])
        previous = last
    return listed


def read_seasonal_pattern(text, dates, holidays, seasons):
    name, word, season = re.fullmatch(r"(.+?)(?: (in|outside) ([a-z ]+))?", text).groups()
    matched = read_pattern(name, dates, holidays)
    if not word:
        return matched
    return matched & seasons[season] if word == "in" else matched - seasons[season]


def read_pattern(text, dates, holidays):
    if text == "holidays":
        return holidays.intersection(dates)
    if text == "workdays":
        return read_pattern("weekdays", dates, holidays) - holidays
    if text.endswith(" and holidays"):
        plain = read_pattern(text.removesuffix(" and holidays"), dates, holidays)
        return plain | holidays.intersection(dates)
    if text.endswith(" but not holidays"):
        return read_pattern(text.removesuffix(" but not holidays"), dates, holidays) - holidays

    names = set()
    for part in WORDS.get(text, text).split("/"):
        first, _, last = part.partition("-")
        onward = (SHORT_WEEKDAYS * 2)[SHORT_WEEKDAYS.index(first) :]
        names.update(onward[: onward.index(last or first) + 1])
    return {date for date in dates if SHORT_WEEKDAYS[date.weekday()] in names}


def read_clause(text, is_first, dates, holidays, seasons):
    if text.split(" ")[0] in MONTHS:
        assert is_first, f"{text} could be taken for more of the clause before it"
        return read_list(text, dates)
    if text.startswith("also ") and not is_first:
        return read_list(text.removeprefix("also "), dates)
    parts = CLAUSE.fullmatch(text)
    first, last = dates[0], dates[-1]
    if parts["start"]:
        opening, _, closing = parts["start"].partition(" to ")
        first = read_date(opening, dates)
        last = read_date(closing, dates, first) if closing else last
    if parts["end"]:
        last = read_date(parts["end"], dates)
    matched = read_seasonal_pattern(parts["pattern"], dates, holidays, seasons)
    regular = {date for date in matched if first <= date <= last}
    return regular - read_list(parts["without"], dates) | read_list(parts["extra"], dates)


# Returns the day string for `dates`, which are the days of the note's period in order.
def read_note(note, dates, holidays, seasons=None):
    running = set()
    for at, text in enumerate(note.split("; ") if note != "never" else []):
        running |= read_clause(text, at == 0, dates, holidays, seasons)
    return "".join("1" if date in running else "0" for date in dates)
