#!/bin/sh
# Tests the output and exit codes of the built program, $PROGRAM. It runs in an empty folder.
set -eu

cat > otters.txt <<'END'
team Otters
size 1
promise 50%
player 1 Ava
player 2 Bo
match 2026-09-12
0 start
0 lineup 1
15 sub off 1 on 2
20 end
END

"$PROGRAM" matches otters.txt > out
grep -q 'Ava  *15:00  *15:00  *10:00  met' out
grep -q 'Bo  *5:00  *5:00  *10:00  SHORT by at least 5:00' out

code=0
"$PROGRAM" matches missing.txt 2> err || code=$?
[ "$code" = 2 ]
grep -q 'no such file or folder' err

code=0
"$PROGRAM" matches otters.txt > /dev/full 2> err || code=$?
[ "$code" = 3 ]
grep -q 'the report is incomplete' err

"$PROGRAM" --help | grep -q usage
