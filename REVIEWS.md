# Reviews

## 2027-01-07, at a1ecce1: no bug found

What I tried, on the built program, with models written from README.md and NOTES.md:
- 9,600 drawn trains, with holidays, seasons and `except` lines shuffled between two files. Their
  periods had 1 to 371 days, some with a leap day or a date that occurs twice, and seasons had names
  such as `to`, `except` and `and holidays`. Each note expanded to its days, from headers, from the
  options and from both. For 3,000 of them a model wrote the shortest note, and it was always the same.
- 3,000 drawn sets of records, repeated and shuffled between a file and standard input, with CR LF and
  byte order marks. The days and the refusals all matched a model's.
- A list with seasons, cut at every byte and given twice. About 60 odd season lines, holidays and
  notes. The years 0000 and 9999, links, a folder, closed streams and a full disk.
- 20,000 trains with 40 seasons, 5,000 seasons from other years, and a season's line of 12 MB.

### For the owner to decide
None of these breaks a rule, but each could hurt a user. All exit with 0 and give no warning. In the
first three, the season file begins with `works: 2027-03-01 to 2027-05-31`, and `expand --seasons` reads
`  9520 2027-03-22 2027-04-04 daily outside works` with no header. With the line
`works: except 2027-03-26 to 2027-03-29`, it rightly prints `00001111000000`.

1. **`except` on the wrong side of the colon takes nothing out.**
   `works except: 2027-03-26 to 2027-03-29` makes a new season, named `works except`, and the train gets
   `00000000000000`. `except works:` does the same. `notes` stays exact, but its `works` keeps the days
   that were called off. Should a name be refused if it's another season's with `except` added?
2. **A season file that's cut off after a date is accepted,** since it needs no last line ending. Cut
   to `works: except 2027-03-26`, it gives `00001000000000`. Should it need one, as a list does?
3. **A note without its header takes whatever is supplied,** as README.md warns. With the file as it
   was before its `except` line, the train gets `00000000000000`. Likewise, `workdays` from 2026-12-21
   to 2027-01-03 runs on December 24 and 25 if only 2027's holidays are given. Should `expand` warn?
4. **`2026-12-24 to 26` in a holiday file is one holiday,** as NOTES.md says, so that `workdays` note
   runs on December 25. Seasons do have ranges, so someone may try one here. Should it be refused?
5. **A list that's cut between two lines loses trains,** as README.md warns. The first three lines of
   a list of seven trains expand to one train. Should a list give its number of trains?
6. **Many seasons make `notes` slow.** On four cores, 20,000 trains with six odd days each took 9
   seconds with no season, and 122 with 40 short seasons of works. 1,000 trains with three odd days took
   0.2 seconds with none, and 14 with 200. README.md says that each season adds time, but only times
   four. Will a real file of works have dozens of names in one year?
