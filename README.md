# Did Everyone Get to Play

`playtime` rebuilds youth soccer lineups from a volunteer's incomplete notes. It gives each child's least and greatest possible minutes, shows the notes that contradict each other, and lists the children who keep falling short of the league's promise.

    stet release -o out/playtime
    out/playtime matches examples/otters.txt --date 2026-09-12
    out/playtime season examples/otters.txt

Both commands take any number of files. `matches` reports on every match unless it's given a date. `season` lists the children who were short in at least two matches, or in `--times N`. The exit code is 0 for any report, 2 if the input can't be used, and 3 if the report couldn't be written.

Here is part of the first report. The volunteer missed the substitution that brought #7 on:

    Lineups
      Period 2  25:00  to  31:00  1 3 4 5 6
                31:00  to  33:20  1 3 4 and 2 of (5 6 7)
                33:20  to  45:00  1 3 4 7 and 1 of (5 6)

    Minutes
      #  Child       Least  Greatest  Promised  Verdict
      5  Elena Ruiz  16:00     30:00     20:00  unclear
      7  Gus Novak   21:40     24:00     20:00  met
      8  Hana Sato    5:30      5:30     20:00  SHORT by at least 14:30

    Contradictions
      examples/otters.txt:25: 33:20 goal 7
        This needs #7 Gus Novak on the field, but the earlier notes point to the bench.
          See line 23: 25:00 lineup 1 3 4 5 6

## What "possible" means

An *account* of a match says who was on the field at each moment. A *best account* is one that needs the fewest mistakes in the notes, counting missed substitutions and wrong shirt numbers. Least and greatest are taken over all the best accounts. A child is **short** if even their greatest time is below the promise, has **met** it if even their least time reaches it, and is otherwise **unclear**.

**A mistake that leaves no trace can't be allowed for.** If a child goes on and comes off again with no note of it, the report won't know. So write `gap` when you look away, and note a lineup now and then.

**One sighting doesn't always earn a child any time.** In a team of two, take `0 lineup 1 2`, `5 goal 3` and `19 lineup 1 2`. Either the 3 is one wrong number, or two substitutions were missed. The wrong number is fewer mistakes, so #3's greatest time is 0:00, and the goal is shown as a contradiction. Without the second lineup, one missed substitution would explain the goal as well, and #3's greatest time would rise. So read a match's contradictions before you act on its shortfalls.

## Writing the notes

A file is for one team, and [examples/otters.txt](examples/otters.txt) is a whole one. `//` begins a comment.

    team Otters
    size 5                       // the most players allowed on the field
    promise 50%                  // of the play that each child was there for
    player 1 Ava Chen            // one line for each child
    player 2 Ben Okafor

    match 2026-09-12 v Herons    // then any number of matches
    absent Ben Okafor
    0:00 start
    20:00 end

A `size`, `promise` or `player` line just below a `match` line is for that match alone, as for a guest or a borrowed shirt.

Each note begins with a time, as `12` or `12:30`, in minutes and seconds on one stopwatch. It can run or stop during a break, but it can't go back. Write `?` for a number that you didn't catch.

| Note | Meaning |
|-|-|
| `start`, `end` | The whistles for a period. |
| `lineup 1 2 3 4 5` | These children are on the field. It needn't name them all. |
| `sub off 4 5 on 6 7` | A substitution. Either side can be left out. |
| `goal 4` | This child is on the field. So too for `assist`, `shot`, `save`, `foul`, `card`, `injury` and `seen`. |
| `bench 8` | This child isn't on the field. |
| `arrives Gus Novak`, `leaves Gus Novak` | A child comes late or goes early. |
| `players 4` | The team plays with this many from now on, as after a red card. |
| `gap`, `resume` | Nobody was watching in between, so anything may have changed. |
| `same` | In a break: the lineup carries over. |

After a break the lineup is unknown, unless the break has a `lineup`, a `same`, or the substitutions that were made.

## What's proved, and what's tested

Proved:
- No lineup in a report has more children than the allowed size, or names a child who is absent from the match.
- All the time that's counted lies within a period, so halftime never counts.
- A child is declared short only if no best account keeps the promise, and has met it only if none breaks it.
- The season list has exactly the children with enough shortfalls.

Checked on every run, by a check that's proved: the least and greatest times cover every best account, and each is reached by one. The search itself isn't proved, so if its answer ever failed the check, the program would stop instead of reporting. The proofs about lineups and verdicts rest on this check.

Only tested:
- Reading the files, and turning the notes into the evidence that an account is judged by. That includes pairing the whistles, counting each second once, and keeping a child out before they arrive or after they leave. Simulated matches with a careless volunteer compare the results with what really happened.
- Which children a lineup calls certain or possible, against a search of every account of small matches.
- Finding and explaining contradictions, gathering each child's matches for the season, refusing a match that's given twice, and the text of the reports.
