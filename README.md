# daynotes

daynotes is a command for railway dispatchers. They receive train records, in which a long string of ones
and zeros shows the days on which a train runs, and later amendments that cancel or add days. daynotes
applies the amendments, and describes each train's days in a short note, such as
`weekdays until June 30, except May 9`. It can also read such notes back into day strings.

## How to run it

Build it from the top of this project, and go to the folder that all the examples below run in:

    stet build -o tmp/daynotes
    PATH=$PWD/tmp:$PATH
    cd examples

The file may.txt has two records for train 9512. The first is its train record, issue 1, which has a
digit for each day from May 5 to 25, and a 1 where the train runs. The second, issue 2, cancels May 9.

    $ cat may.txt
    T   9512      1 2025-05-05 2025-05-25 111110011111001111100
    C   9512      2 2025-05-09 2025-05-09 1

The main job is `notes`, which prints each train's note. `expand` turns notes back into day strings.

    $ daynotes notes may.txt
      9512 2025-05-05 2025-05-25 weekdays, except May 9
    $ daynotes notes may.txt | daynotes expand
      9512 2025-05-05 2025-05-25 111100011111001111100

For a whole timetable, name all its files, in any order. If you supply the holidays, notes can refer to
them, and the list then begins with a header that says which days they are.

    $ daynotes notes --holidays holidays.txt amendments.txt trains.txt
         = 2024-12-15 2025-12-13 holidays: 2024-12-24, 2024-12-25, 2024-12-26, 2025-01-01, 2025-04-18, 2025-04-21, 2025-05-01, 2025-05-08, 2025-07-05, 2025-07-06, 2025-09-28, 2025-10-28, 2025-11-17
       671 2024-12-15 2025-12-13 daily, except December 24, 25, 31
      9512 2024-12-15 2025-12-13 weekdays until June 30, except May 9
      9520 2024-12-15 2025-12-13 workdays, except July 1 to August 29, also May 10
     17904 2024-12-15 2025-12-13 weekends and holidays from March 29 to October 28

## What's proved, and what's only tested

It's **proved** that, among the records that were read, the highest issue that mentions a day decides
whether the train runs, whatever their order. It's also proved that no amendment is accepted without a
train and a day to apply it to, and that no train is printed if any of the input is refused.

Each note is **checked on every call**. `notes` reads it back, and prints nothing unless it gives exactly
the train's days.

It's **only tested** that a note's words mean those days to a person, and that the note is the shortest
of those considered. Reading the files, and printing each train with its own note, are only tested too.
[The full list](#proofs-and-tests-in-full) is near the end of this page.

**Some mistakes in the input can't be noticed, and give wrong days with no warning.** Examples are a file
of records that's cut between two lines, and a note that's expanded without its header and with other
holidays. The sections below mark them in bold.

## Commands

| Command | Reads | Prints for each train |
|-|-|-|
| `notes [--holidays FILE]... [--seasons FILE]... [FILE...]` | records | its note, after the list's headers |
| `days [FILE...]` | records | its day string |
| `expand [--holidays FILE]... [--seasons FILE]... [FILE...]` | lines as `notes` prints them | its day string |

With no file, or for `-`, it reads standard input. It exits with 1 if the input is refused, 2 for a
wrong command line or a file that can't be read, and 3 if the output couldn't be written. A closed
pipe, as with `| head`, ends it quietly with 141.

## Input

A record is one line, with its fields in these columns:

| Columns | Field |
|-|-|
| 1 | `T` for a train record, `C` to cancel the days marked 1, or `A` to add them |
| 3–8 | train number |
| 10–15 | issue number |
| 17–26, 28–37 | the first and last days of the record's period, which has up to 371 days |
| 39 on | a 0 or a 1 for each day of that period |

On each day, the highest issue that mentions the day decides. A train record mentions every day of its
period, so one that's reissued replaces lower issues. An amendment mentions only the days marked 1, and
its period needn't be its train's. A `C` or `A` record that marks no day with 1 is refused, but a train
record may have only zeros.

A train may have train records for several periods, and gets a line for each. Records are refused if two
such periods overlap without being the same, if an amendment marks a day outside all of them, or if the
highest issue that mentions a day contradicts itself about it.

A holiday file has a YYYY-MM-DD date on each line, which a name may follow. Repeat `--holidays` to use
several files, such as one for each calendar year. Each holiday needs a line of its own, so a line is
refused if it has a second YYYY-MM-DD date, even in its name, or if the first word after its date is
`to`, in lower case. **Nothing else in a name is read as further days,** so `2026-12-24 - 26` is just
December 24.

Blank lines and lines that begin with `#` are skipped in every file.

`notes` and `days` refuse a file of records, or standard input, that has no bytes at all, as after a
failed transfer. To say that there are no amendments, give a file with just a comment or a blank line.
Lists, holiday files and season files may be empty. **A file of records that's cut between two lines
can't be noticed, and may give wrong days.**

## Seasons

A season is a named set of days, which a note names if that makes it shorter.

    $ cat seasons.txt
    # The 2025 timetable
    school breaks: 2024-12-23 to 2025-01-03, 2025-01-31, 2025-02-17 to 2025-02-23
    school breaks: 2025-04-17, 2025-06-28 to 2025-08-31, 2025-10-27 to 2025-10-29
    $ daynotes notes --holidays holidays.txt --seasons seasons.txt school_trains.txt
         = 2024-12-15 2025-12-13 holidays: 2024-12-24, 2024-12-25, 2024-12-26, 2025-01-01, 2025-04-18, 2025-04-21, 2025-05-01, 2025-05-08, 2025-07-05, 2025-07-06, 2025-09-28, 2025-10-28, 2025-11-17
         = 2024-12-15 2025-12-13 school breaks: 2024-12-23 to 2025-01-03, 2025-01-31, 2025-02-17 to 2025-02-23, 2025-04-17, 2025-06-28 to 2025-08-31, 2025-10-27 to 2025-10-29
      9530 2024-12-15 2025-12-13 workdays outside school breaks
      9532 2024-12-15 2025-12-13 workdays outside school breaks until May 30, except May 7
      9534 2024-12-15 2025-12-13 weekends outside school breaks; daily in school breaks

Ranges include both ends. Lines with one name add up, across any number of `--seasons` files, and
their dates may overlap or be in any order. A name has up to 30 characters: words of a to z, separated
by single spaces. It can't be just `holidays`, or have the word `in`, `outside`, `from`, `until` or
`except`. That goes for headers and notes too, even in old lists. A line with a bad name, no date, a
damaged date or a backward range is refused.

A line with `except` and one space before its first date takes its days out of that season:

    works: 2027-03-01 to 2027-05-31
    works: except 2027-03-26 to 2027-03-29, 2027-05-01

This leaves `2027-03-01 to 2027-03-25, 2027-03-30 to 2027-04-30, 2027-05-02 to 2027-05-31`, and those
are the days that `notes` and `expand` use, and that a header lists. A season may have several such
lines, in any `--seasons` file. Their order doesn't matter, so a later line can't put a day back.
Taking out a day that the season doesn't have does nothing. An `except` line is refused for the same
faults as any other, and also if no line gives its season days. So is `except` anywhere else among
the dates.

**A season file that's cut off after a date can't be noticed,** and gives the season other days.

## Lists of notes

         = 2026-12-21 2027-01-03 holidays: 2026-12-24, 2026-12-25, 2026-12-26, 2027-01-01
      9520 2026-12-21 2027-01-03 workdays

A list carries its holidays and seasons in headers, which have `=` in column 6.

- `notes` prints a header for each period in which a note mentions holidays, as `workdays` does too.
  It has every supplied holiday in that period, once and in order. The headers come before all trains,
  by first day and then by last day.
- It also prints one for each season that a note of the period names, after the holidays and in ASCII
  order. That has the season's days within the period, in order, and two or more in a row make a
  range. A name such as `school holidays` doesn't call for the holidays' header.
- `expand` uses a header for every note with exactly its period, wherever it stands in any of the
  input, and then needs no `--holidays` or `--seasons`. It prints nothing for the header.
- If `--holidays` is given too, its dates in a header's period have to be the header's. Two headers
  for one period have to have the same dates. Otherwise the input is refused, even if no note needs
  the header, and the message names the earliest date on which the two differ.
- The same goes for two headers with one period and name, and for `--seasons` if it has that name.
- A header with no date, a damaged date or a date outside its period is refused. A season's header is
  read as a line of a season file is, but it can't have `except`.

**A note whose period has no header is read with `--holidays`, which nothing checks.** So for an old
or hand-written list, or a note that's copied without its header, give `expand` the holidays that the
notes were made with. Other holidays give other days, with no warning.

**A season that has no header for the note's period is read from `--seasons`, which nothing checks
either.** The note is refused if that gives the season no day in its period, but any other days are
taken as they are.

`expand` refuses a file, or standard input, whose last line has no line ending, unless that line is
blank or a comment. Files of records, holidays and seasons may end without one. **A list that's cut
between two lines can't be noticed,** nor can one that's cut in the spaces that begin a line. The
trains after the cut are then missing, but those before it have the right days.

## Notes

A note is `never`, or clauses joined by `; `. The train runs on each day that a clause covers. A
clause is either a list of dates, or these parts, of which only the first is required:

| Part | Examples |
|-|-|
| a pattern | `daily`, `weekdays` (Monday to Friday, holidays included), `weekends`, `workdays` (weekdays but not holidays), `holidays`, `Fridays`, `Mon-Wed/Fri`, `Sundays and holidays`, `Mon-Sat but not holidays` |
| a season, which the pattern then matches only in, or only outside | `in summer`, `outside school breaks` |
| its span | `until June 30`, `from May 3`, `from May 3 to 28` |
| days without the train | `, except December 24, 31, July 1 to August 29` |
| extra days | `, also May 10` |

A clause that's just a list of dates begins with `also`, unless it's the note's first, as in
`weekdays until June 11, except May 12; also July 17`. `expand` reads it without `also` too, as old
lists have it, but refuses a note that begins with `also`.

Ranges include both ends. A month isn't repeated within a list or a range, unless it starts a range
that ends in another month. A date that occurs twice in the period is written in full, as in
`December 12 2024`.

### Which note is chosen

The note with the fewest characters wins, counting every `also`, and a tie goes to the first in ASCII
order. The notes considered are all those in which:

- The clauses describe one span after another, without overlapping.
- Each pattern is any set of weekdays. If the period has holidays, it may add or leave out all of them.
- A span begins and ends with the period, or on a running day that its pattern matches.
- A list has just the days of its span that the pattern gets wrong. Three or more of them are written
  as one range if the train runs on every day from the first to the last, or on none.
- Each pattern may name one season that has a day in the period.

So are the pairs `P outside NAME; Q in NAME`, with one season and no spans. In a pair, each clause's
lists have just the days on its own side that its pattern gets wrong, and form ranges in the same way.

## Proofs and tests in full

**Proved,** about records and amendments:
- A line is read as a record just when it has the layout above and, for `C` or `A`, marks a day. The
  record has what's in its columns.
- Records are refused just when a train has overlapping periods, an amended day outside its periods,
  or a day on which its highest issue contradicts itself. The error names a conflict that's there.
- Otherwise, each train and period that has a train record is listed once, by number and then by
  period, and no other is. Every record mentions a day, and each day that it mentions is in one of its
  train's periods.
- Each day of each train follows the highest issue that mentions it, among that train's records. A
  train record mentions every day of its period, and an amendment only the days marked 1.
- Records give the same list of trains, or the same error, in any order and however often each arrives.
  But if several lines are damaged, the one that's named depends on their order.

**Proved,** about holidays, seasons and headers, once their lines have been read:
- Each day of a period has the right date and weekday.
- A season has just the days that a line gives it and no `except` line takes out, in any order and
  however often each line arrives.
- The seasons are refused just when an `except` line's season was given no days. The error is about the
  first such line.
- Headers are refused just when one differs from another with the same period and name, or, within its
  period, from `--holidays` or from its season in `--seasons`. The error has two that differ, and the
  earliest date on which they do.
- For `notes`, a period's holidays and a season's days are just those that were supplied. For `expand`,
  they're just the header's, or the supplied ones if there's no such header.
- The order of the headers changes neither those days nor whether they're refused.

**Proved,** about the days that a note stands for, though not about its words:
- Each clause that `notes` makes covers exactly the running days in its span, and excepts no running
  day. In a pair, the two clauses share that job, for the whole period.
- Once `expand` has read a note's clauses, the train runs on just the days that one of them covers.
  They're refused just when one excepts a day, without adding it back, that another covers.
- A train gets the same note whichever other trains are in the input.

**Proved,** about refusals: if a record, a holiday, a season, a note, a header or a set of amendments
or headers is refused, or opening or reading a file fails, no train is printed and the exit code isn't 0.

**Checked on every call:** that a whole note gives its train's days. `notes` reads each one back with
the code that `expand` uses, and stops without printing if the days differ. That it never has to stop
is only tested.

**Only tested:**
- That a note's words mean its days. The check above shares its names for days and patterns with the
  writer, so test/plain_reader.py reads notes by other means: those of 20,000 trains, of 20,000 more
  with four seasons, and of every pattern and 150 mixed trains in each of ten whole years.
- That the note is the shortest, and how ties go. A model that writes out every clause checks short or
  sparse day strings. One that skips clauses that are sure to be too long checks 85 whole years, with
  holidays, spans and exceptions. Both know seasons and pairs, and the second checks 16 years with them.
- That no note has a date straight after `; `, so that no running day looks like an exception.
- That seasons never make a note longer, or change one that names none.
- That the order, repeats and splitting of a season's days never change what's printed, and that a
  season with days taken out prints the same as one that's written with just the days that are left.
- That `expand` alone turns the output of `notes` into that of `days`, and with any `--holidays` or
  `--seasons` does the same or refuses. That includes which headers are printed, and what they list.
- That a list that's cut off at any byte gives no train wrong days.
- That a file of records with no bytes is refused.
- The work around the proved parts: reading every named file, splitting it into lines, skipping
  comments, passing on every record, holiday, season, header and clause in any order of files and lines,
  using each train's own period, and printing the list with each train's own note or days.
- That `notes` tries every season that has a day in the period, and that `expand` finds each one that a
  note names.
- Reading the lines of holiday files and season files, headers and the words of a note.
- The limit of 371 days, the text of messages, and which exit code is given.

## Speed

These are the times that `notes` took for 20,000 trains, on four cores. Trains that share their days
share one search. Otherwise the time is in step with the number of trains, and each season in the period
adds to it.

| The trains | Seconds with no season | Seconds with seasons |
|-|-|-|
| Most share their days with others | 2 to 4 | 5, with four seasons |
| Most have spans or exceptions of their own | about 25 | 52, with four seasons |
| Each has six odd days | 9 | 122, with 40 short seasons |
| Each has 12 changes, of 1 to 14 days | 48 | not timed |
| Each has 24 such changes | 93 | not timed |

With 200 seasons, just 1,000 trains with three odd days each took 14 seconds, against 0.2 with none.
