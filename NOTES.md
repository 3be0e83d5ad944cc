# Notes

## Open questions
None.

## Rules that must always hold
1. A note expands to exactly the days that it was made from. Whatever `notes` prints, `expand` alone
   turns into what `days` prints for the same records. With any `--holidays` or `--seasons`, it
   prints the same or refuses.
2. On each day, the highest issue that mentions the day decides whether the train runs.
3. The order of the files and lines never changes a train's days or its note, or the days that a note
   expands to. Nor does a record that arrives twice.
4. No description that's considered is shorter than the note, and a tie always goes the same way.
5. Input that's damaged or contradicts itself is refused, and nothing is printed for it. No
   amendment is dropped for want of a train or a day to apply it to, or for marking no day.
6. Every file that's named is read to its end, or else nothing is printed. Nor is anything printed if a
   file of records has no bytes.
7. A list from `notes` that's cut off at any byte never gives a train wrong days.
8. Seasons never make a note longer, and a note that names none is the one that's printed without
   `--seasons`.
9. How a season's days are ordered, repeated or split among lines and files never changes what's
   printed. That goes for `except` lines too, so a day that's taken out stays out, whichever line
   comes last.
10. A season with days taken out gives the same notes, headers and day strings as one that's written
    with just the days that are left.
11. No note that `notes` prints has a date straight after `; `.

## Other rules
- `notes` and `days` list trains by number, and then by period. `expand` keeps its input's order.
- Numbers may be padded with spaces or zeros, so 009512 and 9512 are one train.
- A train may have train records for several periods, and gets a line for each. Two such periods
  that overlap without being the same are refused.
- An issue that both adds and cancels a day is refused until a later issue settles that day.
- A reissued train record speaks for every day of its period, so it replaces lower issues.
- An amendment's period needn't be its train's, but a day that it marks outside all of the train's
  periods is refused.
- Lines end with LF or CR LF. One that goes on after a CR is refused, even if it's a comment. A list
  that ends between a CR and its LF has no line ending.
- A holiday's line that has a second YYYY-MM-DD date is refused, even if that's meant as part of its
  name. So is one whose name begins with the word `to`, in lower case, whatever follows it.
- The first problem stops the run, and no train is printed. `expand` reads every file and checks the
  headers before it looks at any note.
- Standard input that has no bytes is refused as records however often `-` is named. If it has any, a
  second `-` isn't taken for an empty file. A byte order mark alone counts as bytes.
- `days` prints a listing and not a train record, so that its output can't be fed back in and hide
  an earlier issue that arrives late.
- "weekdays" is every Monday to Friday, holidays included. "workdays" leaves the holidays out.
- Two notes for one train aren't a contradiction, and `expand` prints both.
- `expand` refuses a note that mentions holidays if its period has no header and no supplied holiday.
- A header's dates may be in any order, or repeated. Headers for different periods aren't compared,
  even if those overlap.
- `--holidays` with an empty file says that there are no holidays, so it differs from every header.
- `expand` accepts notes that `notes` wouldn't write, such as `Mon-Fri` or clauses that overlap. In
  one clause, "also" overrides "except". A day that one clause excepts and another covers is refused,
  even if that other clause begins with `also`. Only a list of dates may begin with it.
- A season's line may have spaces at its ends and after its colon, but not before the colon. Its dates
  are separated by exactly `, ` or ` to `. A range may have one day, or any number of years.
- An `except` line's season may be given its days in any `--seasons` file, so its name is checked once
  they've all been read, even if no note needs it. Of several such mistakes, the first is named.
- A season's name runs to the clause's span, its first list or its end. So `Sundays in summer and
  holidays` names the season `summer and holidays`, and `daily in holidays` is refused.
- A note whose season has a name that isn't allowed, as in `daily in works except`, gets the same
  message as for any season that has no days.
- The clauses of one note may name different seasons.
- In a pair, a range may pass over days of the other side, if the train runs on all of it or on none.
- Headers for one period and name don't add up, as the lines of a season file do.
- A season that's in `--seasons`, but has no day in a header's period, differs from that header, even
  if all its days were taken out. One that isn't in `--seasons` at all is compared with nothing.
- Headers are ordered by their seasons' names, so `school` comes before `school breaks`.
