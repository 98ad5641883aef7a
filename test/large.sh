#!/bin/sh
# Runs a league's season through the built program: 10 teams of 18, with 10 matches each.
set -eu

# Child 18 never plays, and the volunteer misses the substitution at minute 20 of each half. If $1
# is 1, they also note the lineup at the end of each half.
write_season() {
  for team in 1 2 3 4 5 6 7 8 9 10; do
    awk -v team="$team" -v has_late_lineup="$1" 'BEGIN {
      lineup = " lineup 1 2 3 4 5 6 7 8 9 10 11"
      print "team Team " team "\nsize 11\npromise 25%"
      for (child = 1; child <= 18; child++) print "player " child " Child " child
      for (day = 10; day < 20; day++) {
        print "match 2026-09-" day
        for (kickoff = 0; kickoff <= 60; kickoff += 60) {
          print kickoff " start\n" kickoff lineup
          for (step = 0; step < 17; step++) {
            minute = 2 * step + 2
            on = (step + 11) % 17 + 1
            if (minute != 20) print kickoff + minute " sub off " step + 1 " on " on
            print kickoff + minute + 1 " shot " on
          }
          if (has_late_lineup) print kickoff + 39 lineup
          print kickoff + 40 " end"
        }
      }
    }' > "team$team.txt"
  done
}

write_season 1
"$PROGRAM" season team*.txt > season
[ "$(grep -c 'short in' season)" = 10 ]
[ "$(grep -c 'Child 18 (Team [0-9]*): short in 10 of 10 matches' season)" = 10 ]
"$PROGRAM" season team*.txt --whole-minutes > rounded
[ "$(grep 'short in' rounded)" = "$(grep 'short in' season)" ]
[ "$(grep -c 'at most 0 min of the 20 min promised' rounded)" = 100 ]

# Without those lineups, Child 18 may have come on in the missed change.
write_season 0
"$PROGRAM" matches team*.txt > matches
[ "$(grep -c '^It takes 2 missed substitutions' matches)" = 100 ]
[ "$(grep -c 'Child 18 .* doubtful: up to 80:00 if more was missed' matches)" = 100 ]
[ "$(grep -c SHORT matches)" = 0 ]
"$PROGRAM" matches team*.txt --whole-minutes > rounded
[ "$(grep -c 'Child 18 .* doubtful: up to 80 min if more was missed' rounded)" = 100 ]

# So the coach is asked about Child 18 in every match. Once the answer is that they sat throughout,
# those shortfalls are declared again.
"$PROGRAM" ask team*.txt > questions
[ "$(grep -c 'Child 18 is doubtful, and needs 20:00 of this play' questions)" = 100 ]
for file in team*.txt; do
  awk '{ print } /^100 end/ { print "0 to 100 sat Child 18" }' "$file" > "answered-$file"
done
"$PROGRAM" season answered-*.txt > season
[ "$(grep -c 'Child 18 (Team [0-9]*): short in 10 of 10 matches' season)" = 10 ]
