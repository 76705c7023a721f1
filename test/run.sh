#!/bin/sh
# Runs the built program, $PROGRAM, on the examples. It starts in an empty folder.
set -eu
examples=$(dirname "$0")/../examples
harbour=$examples/harbour.txt

"$PROGRAM" closures "$harbour" "$examples/morning.csv" | grep -q 'harbour: 3 closures'
"$PROGRAM" --help | grep -q usage

# README.md's first example prints what it shows.
python3 "$examples/make_log.py" > half-year.csv
"$PROGRAM" report "$harbour" half-year.csv | sed '/^$/,$d; s/^/    /' > report
grep -A2 '^    Slowing down$' "$examples/../README.md" | diff - report

# Five years of a busy bridge, in about a million rows. Just the two worn movements are named.
python3 "$examples/make_log.py" 1826 24 > years.csv
"$PROGRAM" check "$harbour" years.csv
"$PROGRAM" report "$harbour" years.csv > report
grep -q '^43,824 closures' report
printf 'centre-lock lock\nnorth-deck raise\n' > expected
sed '/^==/,$d' report | awk '$1 == "harbour" { print $2, $3 }' | diff expected -
[ "$(grep -c SLOWING report)" = 2 ]

# A second file that repeats part of the first changes nothing.
head -n 100000 years.csv | "$PROGRAM" report "$harbour" - years.csv | diff report -

# If the lights are never logged as going off, that's reported, and doesn't take long.
grep -v lights,off years.csv | "$PROGRAM" report "$harbour" - | grep -q 'Left out: 43,824 closures'

# The option names no more than the plain report does, and here the wear outgrows the wind.
"$PROGRAM" report "$harbour" years.csv --rough-wind > rough
sed '/^$/,$d' rough | awk '$1 == "harbour" { print $2, $3 }' | diff expected -

# A gauge that's stuck for five years is one fault, and a short enough limit doubts every closure.
sed 's/,on,.*/,on,0/' years.csv | "$PROGRAM" check "$harbour" - | grep -q 'harbour: 1 fault$'
"$PROGRAM" report "$harbour" years.csv --silent-after 1s | grep -q 'Left out: 43,824 closures'

# With temperatures, a log that runs from summer to winter still has just those two named.
python3 "$examples/make_log.py" 1826 24 cold > seasons.csv
"$PROGRAM" report "$harbour" seasons.csv --from 2026-07-01 > report
sed '/^==/,$d' report | awk '$1 == "harbour" { print $2, $3 }' | diff expected -

# Without them, cold passes for wear.
cut -d, -f1-5 seasons.csv | "$PROGRAM" report "$harbour" - > report
[ "$(grep -c SLOWING report)" -gt 2 ]

# --by-kind changes nothing in the report but the average closure.
"$PROGRAM" report "$harbour" years.csv | sed '/^The average/,/^$/d' > expected
"$PROGRAM" report "$harbour" years.csv --by-kind > report
grep -Eq '^  all +43,824 +[0-9:]+ +0:10 ' report
sed '/^The average/,/^$/d' report | diff expected -

# It doesn't take long even if the lights stay on for all five years, which makes one closure.
{ head -n 2 years.csv; sed 1d years.csv | grep -v lights; tail -n 1 years.csv; } |
  "$PROGRAM" closures "$harbour" - --by-kind > closures
grep -Eq '^  2026-01-01 [0-9:]+ +[0-9:]+ +0:10 ' closures

# A deck that's repaired every 20 weeks for five years is named for its wear since the last time.
# If the gauge then dies for two months, it's still listed.
python3 - > repaired.csv <<'END'
from datetime import datetime, timedelta
print("time,bridge,part,event,wind")
for n in range(1815 * 24):
    wind = n * 7 % 11
    took = 60 + n / 24 % 140 / 20 + wind / 2
    for at, event in (0, "raising"), (took, "up"), (300, "lowering"), (360, "down"):
        time = datetime(2026, 1, 1) + timedelta(n / 24, at)
        print(f"{time.isoformat(timespec='milliseconds')}Z,b,d,{event},{wind}")
END
printf 'bridge b\ndeck d\n' > b.txt
"$PROGRAM" report b.txt repaired.csv | sed -n 2p | grep -q 'd raise .* in 2030-08 .* in 2030-12$'
sed '/^2030-1[12]/s/[0-9]*$//' repaired.csv | "$PROGRAM" report b.txt - |
  grep -q "d raise .*% .* the wind isn't known"
