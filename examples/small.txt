team Otters
size 2
promise 50%
player 1 Ava
player 2 Ben
player 3 Cy
player 4 Dev

match 2026-09-12 v Herons
0 start
0 lineup 1 2
8 sub off 2 on ?    // didn't catch who came on
12 goal 3
16 sub off ? on 4
20 end
