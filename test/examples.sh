#!/bin/sh
# Runs README.md's examples through the built program, $PROGRAM.
set -eu
examples=$(dirname "$0")/../examples

cat > expected <<'END'
     = 2024-12-15 2025-12-13 holidays: 2024-12-24, 2024-12-25, 2024-12-26, 2025-01-01, 2025-04-18, 2025-04-21, 2025-05-01, 2025-05-08, 2025-07-05, 2025-07-06, 2025-09-28, 2025-10-28, 2025-11-17
   671 2024-12-15 2025-12-13 daily, except December 24, 25, 31
  9512 2024-12-15 2025-12-13 weekdays until June 30, except May 9
  9520 2024-12-15 2025-12-13 workdays, except July 1 to August 29, also May 10
 17904 2024-12-15 2025-12-13 weekends and holidays from March 29 to October 28
END
"$PROGRAM" notes --holidays "$examples/holidays.txt" "$examples/amendments.txt" "$examples/trains.txt" > notes
diff expected notes

"$PROGRAM" days "$examples/trains.txt" "$examples/amendments.txt" > days
"$PROGRAM" expand --holidays "$examples/holidays.txt" < notes > expanded
diff days expanded
"$PROGRAM" expand < notes > expanded
diff days expanded

days=$(echo '  9512 2025-05-05 2025-05-18 weekdays, except May 9' | "$PROGRAM" expand)
test "$days" = '  9512 2025-05-05 2025-05-18 11110001111100'

"$PROGRAM" notes "$examples/may.txt" > may
test "$(cat may)" = '  9512 2025-05-05 2025-05-25 weekdays, except May 9'
days=$(cat may | "$PROGRAM" expand)
test "$days" = '  9512 2025-05-05 2025-05-25 111100011111001111100'

{
  head -n 1 expected
  cat <<'END'
     = 2024-12-15 2025-12-13 school breaks: 2024-12-23 to 2025-01-03, 2025-01-31, 2025-02-17 to 2025-02-23, 2025-04-17, 2025-06-28 to 2025-08-31, 2025-10-27 to 2025-10-29
  9530 2024-12-15 2025-12-13 workdays outside school breaks
  9532 2024-12-15 2025-12-13 workdays outside school breaks until May 30, except May 7
  9534 2024-12-15 2025-12-13 weekends outside school breaks; daily in school breaks
END
} > expected_school
"$PROGRAM" notes --holidays "$examples/holidays.txt" --seasons "$examples/seasons.txt" "$examples/school_trains.txt" > school
diff expected_school school

# A list that's cut off is noticed in a real pipe too.
status=0
printf '%s' "$(cat notes)" | "$PROGRAM" expand > expanded 2> message || status=$?
test "$status" = 1
test ! -s expanded
grep -q 'standard input:5: the line ending is missing' message

# So is a transfer that sent nothing. A second "-" isn't taken for one, in a pipe or from a file.
status=0
true | "$PROGRAM" days "$examples/trains.txt" - > expanded 2> message || status=$?
test "$status" = 1
test ! -s expanded
grep -q 'standard input is empty' message
cat "$examples/amendments.txt" | "$PROGRAM" days - "$examples/trains.txt" - | diff days -
"$PROGRAM" days - "$examples/trains.txt" - < "$examples/amendments.txt" | diff days -

# Output that's lost isn't reported as a success, whatever it was.
check_full_disk() {
  "$PROGRAM" "$@" > output
  test -s output
  status=0
  "$PROGRAM" "$@" > /dev/full 2> message || status=$?
  test "$status" = 3 || { echo "$* exited with $status"; exit 1; }
  grep -q 'the output is incomplete' message
}

if [ -w /dev/full ]; then
  check_full_disk days "$examples/trains.txt"
  check_full_disk notes "$examples/trains.txt"
  check_full_disk expand notes
  for command in '' notes days expand; do
    check_full_disk $command --help
    check_full_disk $command -h
    check_full_disk help $command
  done
fi
