#!/bin/sh
# Runs a halftime with many waiting notes through the built program. Of 99 children, 60 leave and 40
# are noted on the bench, all before the 7 substitutions. It takes a few seconds.
set -eu

awk 'BEGIN {
  print "team Otters\nsize 11\npromise 50%"
  for (child = 1; child <= 99; child++) print "player " child " Child " child
  print "match 2026-09-12\n0 start\n0 lineup 1 2 3 4 5 6 7 8 9 10 11\n20 end"
  for (child = 40; child <= 99; child++) print "21 leaves Child " child
  for (child = 20; child < 60; child++) print "22 bench " child
  for (child = 1; child <= 7; child++) print "24 sub off " child " on " child + 11
  print "25 start\n45 end"
}' > otters.txt

timeout 90 "$PROGRAM" matches otters.txt > report
grep -q '45:00  8 9 10 11 12 13 14 15 16 17 18$' report
[ "$(grep -c ' met$' report)" = 18 ]
[ "$(grep -c Contradictions report)" = 0 ]
