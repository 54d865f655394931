#!/bin/sh
# Runs the built program, $PROGRAM, with the Python that ships beside it.
set -eu

# Far longer than any film: 5,000 scenes, at 50 locations, with 40 actors.
awk 'BEGIN {
  for (scene = 1; scene <= 5000; scene++) {
    printf "INT. PLACE %d - DAY\n\nACTOR %d\nHello.\n\nACTOR %d\n", scene % 50, scene % 40, scene % 7
    for (line = 0; line <= scene % 31; line++) print "Goodbye."
    print ""
  }
}' > long.fountain

"$PROGRAM" long.fountain --target '4 4/8' > board
grep -qx 'Daily target: 4 1/2' board

# Every scene is on the board once.
seq 5000 > expected
awk '$2 == "INT." { print $1 }' board | sort -n | diff expected -

# The script has 114,909 lines and a blank one. At 55 to a page, that's a little under 2089 3/8 pages.
test "$(wc -l < long.fountain)" -eq 114910
grep -qx 'Script pages: 2089 3/8' board

# A heading or a speaker's line may hold any number of parentheses, nested or not, or of extensions.
python3 - > asides.fountain <<'PYTHON'
many = 50_000
print(f"INT. CAR{' (A)' * many} PARK {'(' * many}{')' * many} - DAY\n")
print(f"AL{' (A),' * many} BO\nHello.\n")
print(f"CY{', V.O.' * many} AND DI{' O.S.' * many}\nHello.")
PYTHON

"$PROGRAM" asides.fountain > board
grep -qx 'DAY 1: CAR PARK' board
grep -qx '  Cast: AL, BO, CY, DI' board

# Two scenes can't share one eighth.
printf 'INT. BARN\n\nEXT. PIER\n' > short.fountain
code=0
"$PROGRAM" short.fountain > out 2> err || code=$?
test "$code" -eq 1
test ! -s out
grep -q 'scene 2, EXT. PIER' err

# A long scene pays for six short ones. The board doesn't depend on whether its warning is written.
awk 'BEGIN {
  print "INT. HALL - DAY\n"
  for (line = 0; line < 27; line++) print "Rain.\n"
  for (scene = 0; scene < 6; scene++) print "EXT. ROAD - DAY\n\nRain.\n"
}' > montage.fountain

"$PROGRAM" montage.fountain > board 2> err
echo 'eighths: warning: scene 1, INT. HALL - DAY, runs 1 but is counted as 3/4' | diff - err
"$PROGRAM" montage.fountain > out 2> /dev/full
diff board out
