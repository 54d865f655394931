#!/bin/sh
# Runs the built program, $PROGRAM, with every scene of a very long script in a list.
set -eu

# The odd scenes have a location each, and the even ones share 50.
awk 'BEGIN {
  for (scene = 1; scene <= 5000; scene++) {
    place = scene % 2 ? scene + 50 : scene % 100 / 2
    printf "INT. PLACE %d - DAY\n\nRain.\n\nACTOR %d\nHello.\n\n", place, scene % 40
  }
}' > film.fountain

# The first scene goes with the last, the second with the last but one, and so on.
pairs=$(seq 2500 | awk '{ print "--together", $1 "," 5001 - $1 }')
"$PROGRAM" film.fountain $pairs > board
seq 5000 > scenes
awk '$2 == "INT." { print $1 }' board | sort -n | diff scenes -
awk '
  $1 == "DAY" { today = $2 }
  $2 == "INT." { day[$1] = today }
  END { for (scene in day) if (day[scene] != day[5001 - scene]) exit 1 }
' board

# Each scene goes with the next, which makes one list of them all.
chain=$(seq 4999 | awk '{ print "--together", $1 "," $1 + 1 }')
code=0
"$PROGRAM" film.fountain $chain > out 2> err || code=$?
test "$code" -eq 1
test ! -s out
awk -F '[ ,]+' '$2 == "scene" { print $3 }' err | diff scenes -
