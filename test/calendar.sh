#!/bin/sh
# Runs the built program, $PROGRAM, with the longest shoot that a calendar may have.
set -eu

# At a target of 1/8, each of these scenes is a day.
film() {
  awk -v scenes="$1" 'BEGIN {
    for (scene = 1; scene <= scenes; scene++)
      printf "INT. PLACE %d - DAY\n\nRain.\n\nACTOR %d\nHello.\n\n", scene, scene % 40
  }'
}

python3 - > dates <<'PYTHON'
import datetime
for offset in range(1000):
    print(datetime.date(2027, 3, 1) + datetime.timedelta(offset))
PYTHON

film 1000 > film.fountain
echo 'shoot: 2027-03-01 to 2029-11-24' > open.txt
seq 1000 > scenes

# With nothing in the way, the days stay in order, and take every date.
"$PROGRAM" film.fountain --target 1/8 --calendar open.txt > board
awk '$2 == "INT." { print $1 }' board | diff scenes -
awk -F '[ :]' '$1 == "DAY" { print $4 }' board | diff dates -
grep -qx 'Idle dates: 0' board
grep -qx '  ACTOR 1: start 2027-03-01, finish 2029-10-16, work 25, hold 936' board

# Each place is lost a date sooner than the one before, so only the reverse order fits.
awk '{ printf "location PLACE %d: only 2027-01-01 to %s\n", 1001 - NR, $1 }' dates |
  cat open.txt - > tight.txt
"$PROGRAM" film.fountain --target 1/8 --calendar tight.txt > board
awk '$2 == "INT." { print 1001 - $1 }' board | diff scenes -

# One more day doesn't fit.
film 1001 > film.fountain
code=0
"$PROGRAM" film.fountain --target 1/8 --calendar open.txt > out 2> err || code=$?
test "$code" -eq 1
test ! -s out
grep -qx '  scene 1001, INT. PLACE 1001 - DAY' err
