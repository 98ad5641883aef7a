// These lines hold for every match in the file.
team Otters
size 5
promise 50%
player 1 Ava Chen
player 2 Ben Okafor
player 3 Cleo Marsh
player 4 Dev Patel
player 5 Elena Ruiz
player 6 Finn Walsh
player 7 Gus Novak
player 8 Hana Sato

match 2026-09-12 v Herons
0:00 start
0:00 lineup 1 2 3 4 5
6:10 goal 4
10:00 sub off 4 5 on 6 7
14:30 sub off 3 on ?       // didn't catch the number
16:00 shot 8
20:00 end
25:00 start
25:00 lineup 1 3 4 5 6
31:00 seen 1 3 4 5 6
33:20 goal 7               // so a substitution was missed
36:00 foul 7
38:00 save 1
41:00 seen 3 4
45:00 end

match 2026-09-19 v Badgers
absent Elena Ruiz
0:00 start
0:00 lineup 1 2 3 4 6
8:00 arrives Gus Novak
9:00 sub off 2 on 77       // nobody wears 77
12:15 goal 7
20:00 end
22:00 sub off 3 on 2
25:00 start
30:00 gap                  // went to find a bandage
34:00 resume
34:00 lineup 1 2 3 6 7
39:00 sub off 6 on 8
45:00 end
