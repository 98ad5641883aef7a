#!/bin/sh
# Runs a league's season through the built program: 10 teams of 18, with 10 matches each.
set -eu

# Child 18 never plays, and the volunteer misses the substitution at minute 20 of each half.
for team in 1 2 3 4 5 6 7 8 9 10; do
  awk -v team="$team" 'BEGIN {
    print "team Team " team "\nsize 11\npromise 25%"
    for (child = 1; child <= 18; child++) print "player " child " Child " child
    for (day = 10; day < 20; day++) {
      print "match 2026-09-" day
      for (kickoff = 0; kickoff <= 60; kickoff += 60) {
        print kickoff " start\n" kickoff " lineup 1 2 3 4 5 6 7 8 9 10 11"
        for (step = 0; step < 17; step++) {
          minute = 2 * step + 2
          on = (step + 11) % 17 + 1
          if (minute != 20) print kickoff + minute " sub off " step + 1 " on " on
          print kickoff + minute + 1 " shot " on
        }
        print kickoff + 40 " end"
      }
    }
  }' > "team$team.txt"
done

"$PROGRAM" season team*.txt > season
[ "$(grep -c 'short in' season)" = 10 ]
[ "$(grep -c 'Child 18 (Team [0-9]*): short in 10 of 10 matches' season)" = 10 ]

"$PROGRAM" matches team*.txt > matches
[ "$(grep -c '^It takes 2 missed substitutions' matches)" = 100 ]
