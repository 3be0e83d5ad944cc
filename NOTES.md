# Notes

## Open questions
None.

## Rules that must always hold
1. A note expands to exactly the days that it was made from. Whatever `notes` prints, `expand` alone
   turns into what `days` prints for the same records. With any `--holidays` or `--seasons`, it
   prints the same or refuses.
2. On each day, the highest issue that mentions the day decides whether the train runs.
3. The order of the files and lines never changes a train's days or its note, or the days that a note
   expands to. Nor does a record that arrives twice. However a season's days are ordered, repeated or
   split among lines and files, the same is printed, and a day that's taken out stays out.
4. No description that's considered is shorter than the note, and a tie always goes the same way.
5. Nothing is printed if the input is damaged or contradicts itself, if a file that's named can't be
   read to its end, or if a file of records has no bytes. So no amendment is dropped for want of a
   train or a day to apply it to, or for marking no day.
6. A list from `notes` that's cut off at any byte never gives a train wrong days.
7. Seasons never make a note longer, and a note that names none is the one that's printed without
   `--seasons`.
8. A season with days taken out gives the same notes, headers and day strings as one that's written
   with just the days that are left.
9. No note that `notes` prints has a date straight after `; `.

## Other rules

### Files and records
- The first problem stops the run. `expand` reads every file and checks the headers before it looks at
  any note.
- Lines end with LF or CR LF. One that goes on after a CR is refused, even if it's a comment. A list
  that ends between a CR and its LF has no line ending.
- If standard input has any bytes, a second `-` isn't taken for an empty file of records. A byte order
  mark alone counts as bytes.
- Numbers may be padded with spaces or zeros, so 009512 and 9512 are one train.
- `days` prints a listing and not a train record, so that its output can't be fed back in and hide
  an earlier issue that arrives late.

### Season files
- A season's line may have spaces at its ends and after its colon, but not before the colon. Its dates
  are separated by exactly `, ` or ` to `. A range may have one day, or any number of years.
- An `except` line's name is checked once every `--seasons` file has been read, even if no note needs it.

### Headers
- A header's dates may be in any order, or repeated. Headers for different periods aren't compared,
  even if those overlap.
- `--holidays` with an empty file says that there are no holidays, so it differs from every header of
  holidays. Likewise, a season that's in `--seasons` but has no day in a header's period differs from
  that header, even if all its days were taken out.

### Reading notes
- `expand` keeps its input's order. Two notes for one train aren't a contradiction, and it prints both.
- `expand` refuses a note that mentions holidays if its period has no header and no supplied holiday.
- `expand` accepts notes that `notes` wouldn't write, such as `Mon-Fri` or clauses that overlap.
- Only a list of dates may begin with `also`. Such a clause can't put back a day that another excepts,
  though within one clause `also` overrides `except`.
- A season's name runs to the clause's span, its first list or its end. So `Sundays in summer and
  holidays` names the season `summer and holidays`, and `daily in holidays` is refused.
