# Reviews

## 2027-01-09, of a09d101

One bug was found.

### Bug: a child who leaves in a break is declared short if their replacement is noted later in it

    team Otters
    size 2
    promise 50%
    player 1 Ava
    player 2 Ben
    player 3 Cy
    player 4 Dev
    match 2026-09-12
    0 start
    0 lineup 1 ?
    20 end
    21 leaves Ben
    24 sub on 3
    25 start
    45 end

Ben played the first half, though the volunteer didn't catch his number. He went home at halftime, and Cy took his place for the second half. Every note is true, and no substitution was missed.

**The right answer** is that Ben has 0:00 to 20:00 and is unclear, as is Dev, with 0:00 to 40:00. That's what the program prints if the substitution is at `21` in place of `24`. There's no play between those times, and NOTES.md says that a substitution in a break is for the next kickoff. SPEC.md allows a shortfall only when the child's greatest possible time is below the promise.

**What it did:** `matches` gives the first half's lineup as certainly `1 4`, and shows no contradiction.

    2  Ben     0:00      0:00     10:00  SHORT by at least 10:00
    4  Dev    20:00     40:00     20:00  met

So Ben is short though he played all that he was there for, and Dev has met the promise though he may never have played. `ask` prints `Nothing to ask.` Two such matches put Ben on the season list.

It also shows in these ways:
- With `24 sub off 2 on 3`, which says outright that Ben came off, he's still SHORT with 0:00, and the note is shown as `#2 Ben wasn't there`. At `21`, the same note gives Ben 20:00, met, and Dev 0:00, SHORT.
- With `0 lineup 1 2`, the notes are complete, and should give Ben 20:00, met, and Dev 0:00, SHORT. Both are unclear instead, under the false contradiction `#2 Ben leaves from the field, but no substitution is noted`.

### For the owner to decide

README.md or NOTES.md allows each of these, or leaves it open, but each can hurt a user. The examples have a team of two and a promise of 50%, with `0 start` and `20 end`. Those with a break also have `25 start` and `45 end`.

False shortfalls, with no contradiction shown:
1. **A child who's replaced a little after leaving, during play.** With four children, `0 lineup 1 ?`, `15 leaves Ben` and `15:20 sub on 3` make Ben (#2) SHORT with 0:00. He may have played until he was carried off, but the team can't be a child short for 20 seconds without a `players` note.
2. **A lineup hides a halftime substitution's clash.** With three children, `0 lineup 1 2`, `22 sub off 3 on 2` and `25 lineup 1 2` make #3 SHORT with 0:00, though a note has him coming off. Without the last note, the clash is shown and he's unclear.
3. **A substitution in the minute of the kickoff counts as the break's.** With four children and `0 lineup 1 2`, a `25 sub off 1 on 3` that's written after `25 start` carries the lineup over a break that has no notes, and #4 is SHORT with 0:00. At `25:01`, or with no substitution, #4 is unclear. README.md doesn't warn of this.
4. **Two substitutions with no numbers that only conflict together.** With four children, take `0 lineup 1 2`, `2 sub off ? ? on ? ?`, `4 sub off ? ? on ? ?` and `19 lineup 3 4`. #1 and #2 are SHORT with at most 4:00, though those notes bring them back on at 4:00.
5. **A change that leaves no trace.** With three children and only `0 lineup 1 2`, #3 is SHORT with 0:00. `ask` never asks about a child who's short.

Shortfalls that a shown contradiction doesn't put in doubt:

6. With three children and `0 lineup 1 2`, #3 is SHORT with 0:00 after any of these: `5 bench 1` and `19 lineup 1 2`, though he's the only spare; `5 goal 33`; or `20 goal 3` written below `20 end`. After `5 goal 3` and `19 lineup 1 2` he's doubtful.

Other answers:

7. **A team that goes back to full size.** Take `0 lineup 1 2`, `5 players 1`, `5 bench 2`, `10 players 2` and `10 sub on 2`. With no spare, the last note is shown as a contradiction. With one spare who never played, that child is unclear and not short. `10 seen 2` gives the exact times, but README.md doesn't say to write that.
8. **`sub off` with nobody going on.** With three children, `0 lineup 1 2` and `5 sub off 1` credit #3 with 15:00, met.
9. **Spelling decides the season list.** One match that's entered as both `v Herons` and `vs Herons` counts twice. A child who's short as `O'Neil` in one file and as `O’Neil` in another is two children, and isn't listed.
10. **Whole minutes can't be read back to a verdict.** In a 15-minute match, children with 7:40 and 7:20 both get `7  8  8`. One has met the promise, and the other is `SHORT by at least 0 min`.
11. **A file that's cut off just after a period's `end`** is reported as a shorter match, with verdicts. Only the length in the heading shows it.

### What was tried

- 150,000 files of random notes through `ask`, with ties, empty periods, comings and goings, confirmations and times near 1440:00. About half were reported and the rest refused. None panicked.
- 20,000 simulated matches with true but incomplete notes, compared with what really happened, with and without `--whole-minutes`. Each question of `ask` was then answered truly. When a leaver's replacement was noted at the time of leaving, no bound, verdict or contradiction was wrong, and one round settled every question. When it was noted a minute later in the break, 667 went wrong, 51 with a false shortfall.
- By hand: the edges of breaks, gaps, `players` and rounding, scores and slashes among shirt numbers, and the gaps that README.md and NOTES.md name.
- A byte-order mark, CR LF, UTF-16, a link, a pipe, the same file twice, two files joined, a report as input, bad options and a full disk. Each was read rightly or refused.
- One match of 11 a side with careless notes, in single runs of `matches`: 100 notes took 0.4 s, 300 took 2 s, 600 took 10 s and 1,500 took 70 s. No volunteer writes that many, so it isn't counted as a bug.

## 2027-01-09, of a492ee2

One more bug was found. The code hasn't changed since the review above, so its bug is still open.

### Bug: a child who's noted on the bench at halftime loses the first half, if the substitution is noted next

    team Otters
    size 2
    promise 50%
    player 1 Ava
    player 2 Ben
    player 3 Cy
    player 4 Dev
    match 2026-09-12
    0 start
    0 lineup 1 ?
    20 end
    21 bench 2
    24 sub on 3
    25 start
    45 end

Ben played the first half, though the volunteer didn't catch his number. At halftime he was told to sit out the second, and Cy took his place. Every note is true, and no substitution was missed. Unlike in the bug above, nobody leaves.

**The right answer** is that Ben has 0:00 to 20:00 and is unclear, as is Dev, with 0:00 to 40:00. That's what the program prints for `21 sub on 3` and then `24 bench 2`, and Ben is also unclear if either note is left out. README.md says that `bench` means "This child isn't on the field". At 21 that's true of Ben, and it's true at the next kickoff, whether or not he played before the whistle. SPEC.md allows a shortfall only when the child's greatest possible time is below the promise.

**What it did:** `matches` gives the first half's lineup as certainly `1 4`, and shows no contradiction.

    2  Ben     0:00      0:00     20:00  SHORT by at least 20:00
    4  Dev    20:00     40:00     20:00  met

So Ben is short though he played his half, and Dev has met the promise though he may never have played. `ask` prints `Nothing to ask.` Two such matches put Ben on the season list.

It also shows in these ways:
- With both notes at one time, as `22 bench 2` and `22 sub on 3`, the report is the same.
- With `0 lineup 1 2` and `24 sub off 2 on 3`, the notes are complete, and Dev should be SHORT with 0:00. He's doubtful instead, under the false contradiction `This needs #2 Ben on the bench, but the earlier notes point to the field`.
- With `0 lineup 1 2`, and `21 lineup 1 3` in place of the `bench` note, the substitution is shown as a contradiction. The second half is `3 and 1 of (1 2 4)`, and Dev is unclear. NOTES.md says that a lineup and a substitution in a break are both for the next kickoff, so it should be `1 3`, and Dev SHORT. With the two notes the other way round, it is.

### For the owner to decide

These go on from the list above, with the same team of two, promise and whistles.

False shortfalls:

12. **A substitution that's written backwards.** With three children and `0 lineup 1 2`, take `5 sub off 3 on 1`, where #3 really went on and played 15:00. The contradiction is shown, but he's SHORT with at most 5:00, not doubtful, and `ask` asks nothing. So too with `5 sub off 3 on ?`, where correcting one number to `1` would give him 15:00, though the report says that it allows for every way of reconciling the notes with one wrong number. NOTES.md counts a backwards note as two mistakes. README.md doesn't warn of it.
13. **A mistyped time.** With three children, `0 lineup 1 2`, `10 goal 2` and then `1 sub off 1 on 3`, meant for 11, make #1 SHORT with 1:00. The note is out of order in the file, but is sorted with no warning.
14. **A misspelled name on a borrowed shirt.** `player 9 Avah` below a `match` line, meant for Ava, adds a guest who gets her minutes. Ava is SHORT with 0:00, with no contradiction. The season list doesn't show why.

Other answers:

15. **A substitution with no numbers can hide a certain shortfall.** With four children, `0 lineup 1 2` and `2 sub off ? ? on ? ?` can only mean that #1 and #2 came off at 2:00. All four are unclear, and #1 and #2 have up to 20:00.
16. **A forgotten `resume`** leaves the rest of the match a gap, with no warning. After `5 gap`, even `6 lineup 1 2` and `25 lineup 1 2` leave a third child unclear, with up to 35:00.
17. **A child who's there for a minute can be short.** With three children, `0 lineup 1 2` and `19 arrives Cy` make Cy `SHORT by at least 0:30`. That counts toward the season list as much as a whole match on the bench.
18. **Shirts 0 and 00 are one number,** so a team that has both is refused with `also wears #0`.
19. **Turkish capitals make a second child.** One who's short as `Işık` in one match and as `IŞIK` in another isn't listed, though NOTES.md says that case doesn't matter.

### What was tried

- 30,000 simulated matches of one to four periods, with a stopwatch that runs or stops in breaks, thin squads, `players`, gaps, and comings and goings. About 1,000 were refused, as NOTES.md says, for a child who left and came back at one time. In 370, true notes gave a false contradiction or, twice, a wrong bound. Nearly all of those have a leaving and an arrival in one break. That's either the first review's bug, or goes against NOTES.md's rule that a child who comes back keeps their place, or README.md's that `sub off` means somebody came on.
- The other 28,600 again, with one or three missed substitutions and wrong numbers. Where one mistake was noticed, the true times were outside the bounds in 39. In those that were read, the wrong number had put a child on the other side of their substitution, as in item 12. Reordering the roster never changed a row. True answers to `ask` were never refused, and settled every question within three rounds.
- By hand: the order of notes within a break, a substitution that's split over two lines or written twice, escape codes and other scripts in names, extreme sizes and promises, and odd options.
- Size, in single runs. `ask` took 2 s for a match of 11 a side with 80 notes and every child confirmed throughout, 7 s with about 450 confirmations and the wrong shirt numbers, and 14 s with a roster of 99. `season` took 44 s and 107 MB for 2,000 careless matches.
