# Reviews

The owner has answered all ten questions below. Numbers 1, 4, 8 and 9 are fixed, and so is the empty
file in 7, though a cut between two lines still can't be noticed. Numbers 2, 3, 5, 6 and 10 are settled
as built. README.md has today's rules.

## 2027-01-07, at a1ecce1: no bug found

What I tried, on the built program, with models written from README.md and NOTES.md:
- 9,600 drawn trains, with holidays, seasons and `except` lines shuffled between two files. Their
  periods had 1 to 371 days, some with a leap day or a date that occurs twice, and seasons had names
  such as `to`, `except` and `and holidays`. Each note expanded to its days, from headers, from the
  options and from both. For 3,000 of them a model wrote the shortest note, and it was always the same.
- 3,000 drawn sets of records, repeated and shuffled between a file and standard input, with CR LF and
  byte order marks. The days and the refusals all matched a model's.
- A list with seasons, cut at every byte and given twice. About 60 odd season lines, holidays and
  notes. The years 0000 and 9999, links, a folder, closed streams and a full disk.
- 20,000 trains with 40 seasons, 5,000 seasons from other years, and a season's line of 12 MB.

### For the owner to decide
None of these breaks a rule, but each could hurt a user. All exit with 0 and give no warning. In the
first three, the season file begins with `works: 2027-03-01 to 2027-05-31`, and `expand --seasons` reads
`  9520 2027-03-22 2027-04-04 daily outside works` with no header. With the line
`works: except 2027-03-26 to 2027-03-29`, it rightly prints `00001111000000`.

1. **`except` on the wrong side of the colon takes nothing out.**
   `works except: 2027-03-26 to 2027-03-29` makes a new season, named `works except`, and the train gets
   `00000000000000`. `except works:` does the same. `notes` stays exact, but its `works` keeps the days
   that were called off. Should a name be refused if it's another season's with `except` added?
2. **A season file that's cut off after a date is accepted,** since it needs no last line ending. Cut
   to `works: except 2027-03-26`, it gives `00001000000000`. Should it need one, as a list does?
3. **A note without its header takes whatever is supplied,** as README.md warns. With the file as it
   was before its `except` line, the train gets `00000000000000`. Likewise, `workdays` from 2026-12-21
   to 2027-01-03 runs on December 24 and 25 if only 2027's holidays are given. Should `expand` warn?
4. **`2026-12-24 to 26` in a holiday file is one holiday,** as NOTES.md says, so that `workdays` note
   runs on December 25. Seasons do have ranges, so someone may try one here. Should it be refused?
5. **A list that's cut between two lines loses trains,** as README.md warns. The first three lines of
   a list of seven trains expand to one train. Should a list give its number of trains?
6. **Many seasons make `notes` slow.** On four cores, 20,000 trains with six odd days each took 9
   seconds with no season, and 122 with 40 short seasons of works. 1,000 trains with three odd days took
   0.2 seconds with none, and 14 with 200. README.md says that each season adds time, but only times
   four. Will a real file of works have dozens of names in one year?

## 2027-01-07, at bb8f3b6: no bug found

I looked where the review above didn't, again on the built program:
- 10,000 notes as a person might write them, built from known days: overlapping clauses, lists out of
  order, needless years and spellings such as `Fri-Mon/Wed`. Each gave its days or was rightly refused.
- 1,200 whole years with up to 50 changes, random days, rotas or up to nine patterns in turn, and up to
  two seasons. A model that measures every clause, and skips none, always wrote the same note.
- 20,000 runs with a stray byte or word in a list, or in a file of any kind. None panicked, and each
  refusal was one line with nothing printed.
- Input from a terminal, a slow FIFO, a pipe that doesn't block, a connection that's reset and a byte
  at a time. Names that aren't UTF-8, files given in the wrong role, each command's output as input,
  and 5,000 files with 32 descriptors.
- A million amendments (`days` took 2 seconds and 900 MB), 200,000 for one train (7 seconds), and
  20,000 trains with some 13,000 different periods (1 second).

### For the owner to decide
These add to the six above. None breaks a rule, and all exit with 0 and give no warning. The files are
those in examples/, and `notes` was given holidays.txt.

7. **A file of amendments that's empty, or cut between two lines, gives wrong days.** With trains.txt
   and the first three lines of amendments.txt, train 671 is `daily`, though it's cancelled on December
   24, 25 and 31. README.md warns of cuts only for lists, where trains go missing but no day is wrong.
   Should a named file with no record be refused, and can the sender add a closing line or a count?
8. **Running days after `; ` can look like more exceptions.** Add
   `A   9512      4 2025-07-19 2025-07-19 1` to trains.txt and amendments.txt, and the note is
   `weekdays until June 30, except May 9; July 19`. The train does run on July 19, and `expand` says
   so, but a dispatcher could read the opposite. Should such a clause begin with `also`?
9. **An amendment that marks no day does nothing.** Someone who writes 0 for "doesn't run", as in
   `C   9512      2 2025-05-09 2025-05-09 0`, cancels nothing. It's accepted even for a train that has no
   train record. Should it be refused?
10. **Trains with many changes take longer than README.md's 25 seconds,** even with no season. On four
    cores, 20,000 trains with 12 changes each, of 1 to 14 days, took 48 seconds, and with 24 they took
    93. The time is in step with the number of trains. Is a real network amended that often?
