# Did Everyone Get to Play

A youth soccer league promises every child a fair share of each match, but the volunteer who takes notes can miss a substitution or mistype a shirt number. `playtime` is a command that rebuilds the lineups from those incomplete notes. It gives each child's least and greatest possible minutes, shows the notes that contradict each other, and lists the children who keep falling short over a season. Where the notes can't settle whether the promise was kept, it says what to ask the coach, and takes the answers.

## A first report

The notes are a plain text file. This one, [examples/small.txt](examples/small.txt), is for a team of four that plays two at a time, and promises each child half of the match. Each note begins with the minute on the stopwatch, and `?` stands for a shirt number that the volunteer didn't catch.

    team Otters
    size 2
    promise 50%
    player 1 Ava
    player 2 Ben
    player 3 Cy
    player 4 Dev

    match 2026-09-12 v Herons
    0 start
    0 lineup 1 2
    8 sub off 2 on ?    // didn't catch who came on
    12 goal 3
    16 sub off ? on 4
    20 end

Build the program, and ask it for the report on that match:

    stet release -o out/playtime
    out/playtime matches examples/small.txt

It prints this:

    Otters, 2026-09-12 v Herons
    20:00 of play, 2 a side. Each child is promised 50% of the play they were there for.

    Lineups
      Period 1   0:00  to   8:00  1 2
                 8:00  to  16:00  1 3
                16:00  to  20:00  4 and 1 of (1 3)

    Minutes
      #  Child  Least  Greatest  Promised  Verdict
      1  Ava    16:00     20:00     10:00  met
      2  Ben     8:00      8:00     10:00  SHORT by at least 2:00
      3  Cy      8:00     12:00     10:00  unclear
      4  Dev     4:00      4:00     10:00  SHORT by at least 6:00

    These minutes assume that no substitution was missed without a trace.

The goal shows that it was Cy who came on at 8:00. Nothing shows whether he or Ava came off at 16:00, so he played between 8 and 12 minutes, and his verdict is unclear. Ava had her 10 minutes either way, and Ben and Dev didn't.

The main rules are proved, such as that no lineup is too large, that halftime never counts, and that a child is short only if their greatest time is below the promise. How the notes are read, and how the report is printed, are mostly only tested. [The full list](#whats-proved-and-whats-tested) is at the end. Before you act on a shortfall, read the [limits](#limits), since some mistakes in the notes can cause a false one.

## Commands

Each command takes any number of files.
- `playtime matches` prints a report like the one above for every match, or with `--date 2026-09-12` for one day's.
- `playtime season` lists the children who were short in at least two matches, or in `--times N`, and gives everyone's totals.
- `playtime ask` says [what to ask the coach](#asking-the-coach) about every match, and also takes `--date`.

`matches` and `season` also take [`--whole-minutes`](#whole-minutes). The exit code is 0 for any report, 2 if the input can't be used, and 3 if the report couldn't be written. A closed pipe, as with `| head`, ends it quietly by SIGPIPE.

## Writing the notes

A file is for one team, and [examples/otters.txt](examples/otters.txt) has one with two matches. `//` begins a comment.

    team Otters
    size 5                       // the most players allowed on the field
    promise 50%                  // of the play that each child was there for
    player 1 Ava Chen            // one line for each child
    player 2 Ben Okafor

    match 2026-09-12 v Herons    // then any number of matches
    absent Ben Okafor
    0:00 start
    20:00 end

A `size`, `promise` or `player` line just below a `match` line is for that match alone, as for a guest or a borrowed shirt. An `absent` line goes there too. Any of these is refused if it follows a timed note of its match, since it may be meant for the next.

Each note begins with a time, as `12` or `12:30`, in minutes and seconds on one stopwatch. It can run or stop during a break, but it can't go back. Write `?` for a number that you didn't catch.

| Note | Meaning |
|-|-|
| `start`, `end` | The whistles for a period. |
| `lineup 1 2 3 4 5` | These children are on the field. It needn't name them all. |
| `sub off 4 5 on 6 7` | A substitution. Either side can be left out. |
| `goal 4` | This child is on the field. So too for `assist`, `shot`, `save`, `foul`, `card`, `injury` and `seen`. |
| `bench 8` | This child isn't on the field. |
| `arrives Gus Novak`, `leaves Gus Novak` | A child comes late or goes early. |
| `players 4` | The team plays with this many from now on, as after a red card. |
| `gap`, `resume` | Nobody was watching in between, so anything may have changed. |
| `same` | In a break: the lineup carries over. |
| `to 45 played Elena Ruiz`, `to 20 sat Ben Okafor` | A confirmation: the child was on the field, or on the bench, until that time. |

The team is taken to fill its places, so `sub off 4` means that somebody came on. If nobody did, note the smaller team with `players`, and then who went off with `bench`.

To go back up, write `10 players 2` and `10 sub on 2`. A substitution with no `off` fills the places that a `players` note adds, if it adds enough, and the two have one time or are in one break, in either order. Those children come from the bench, and nobody comes off.

After a break the lineup is unknown, unless the break has a `lineup`, a `same`, or the substitutions that were made. A break's substitutions include those at the time of its kickoff.

- **A child who leaves in a break** is there for all of its substitutions, and may be the one who's replaced. One who comes back within it keeps their place.
- **A `bench` or `lineup` note between `end` and `start`** describes the next kickoff, and is read after all of that break's substitutions. If a later one of those names a child, it has the last word, and the note says nothing about that child. So `21 lineup 1 2` and then `24 sub off 2 on 3` give `1 3`.
- **A note about who finished a period belongs before its `end`.** After the `end` it's taken for the next kickoff, so `21 lineup 1 2` and then `24 sub on 3` are a contradiction.
- **In a break with a `lineup` and no `same`,** the substitutions that come before its first `lineup` are checked against the lineup at the whistle, and count as evidence of it. After them the lineup is unknown, so the `lineup` may show other changes with no contradiction.

## What "possible" means

An *account* of a match says who was on the field at each moment. A *best account* is one that needs the fewest mistakes in the notes, counting missed substitutions and wrong shirt numbers, among those that obey every [confirmation](#asking-the-coach). Least and greatest are taken over all the best accounts. A child has **met** the promise if even their least time reaches it, and is **unclear** if only their greatest time does. If even that is below the promise, the notes get a second reading, and the child is either **short** or **doubtful**.

Here is part of what `out/playtime matches examples/otters.txt --date 2026-09-12` prints. The volunteer missed the substitution that brought #7 on, so the report shows the note that gives that away, and allows for every way of explaining it:

    Lineups
      Period 2  25:00  to  31:00  1 3 4 5 6
                31:00  to  33:20  1 3 4 and 2 of (5 6 7)
                33:20  to  45:00  1 3 4 7 and 1 of (5 6)

    Minutes
      #  Child       Least  Greatest  Promised  Verdict
      5  Elena Ruiz  16:00     30:00     20:00  unclear
      7  Gus Novak   21:40     24:00     20:00  met
      8  Hana Sato    5:30      5:30     20:00  SHORT by at least 14:30

    Contradictions
      examples/otters.txt:25: 33:20 goal 7
        This needs #7 Gus Novak on the field, but the earlier notes point to the bench.
          See line 23: 25:00 lineup 1 3 4 5 6

## Doubtful, or short?

A *clash* is a note that raises the fewest mistakes needed. Other contradictions, such as a number that nobody wears, aren't clashes. More may have gone wrong at a clash than the best accounts allow for. In a team of two:
- Take `0 lineup 1 2`, `5 goal 3` and `19 lineup 1 2`. One wrong number is fewer mistakes than two missed substitutions, so #3's greatest time is 0:00. But if the goal was noted rightly, he may have played most of the match.
- Take `0 lineup 1 2` and `12 goal 3`. No best account has #4 on the field. But coaches change several children at once, so she may have come on with #3.

So a child's *second reading* adds a gap before each clash that's in doubt for them. They're short only if their greatest time is below the promise in that reading too. Otherwise the verdict gives that second greatest time:

    #  Child  Least  Greatest  Promised  Verdict
    3  Cy      0:00      0:00     10:00  doubtful: up to 20:00 if more was missed

The rest of the report is from the first reading, including how much a child is short by. In the season report a doubtful match is a match attended, and no shortfall. The totals count it under Doubtful alone.

**Noting a full lineup late in each period clears most doubt.** These are the rules:
- A *full lineup* is a `lineup` or an incident, such as `seen`, that names a different child, who's there, for every place in the team.
- The lineup is *unknown* before the first kickoff, in a gap (written or read as one), in a break from where it's no longer followed, and after the last whistle.
- A clash is *in doubt* for every child, unless it's a full lineup itself, or one follows it before the lineup is next unknown. It's always in doubt for a child whom the report says it needs on the field.
- The gap begins just after the last full lineup before the clash, or where the lineup was last unknown if that's later. It ends just before the clashing note. All notes still count, and the first reading's gaps stay.

## Asking the coach

A coach or a video can settle an unclear or doubtful verdict. First, find out what to ask:

    $ out/playtime ask examples/otters.txt
    Otters, 2026-09-12 v Herons
      #5 Elena Ruiz is unclear, and needs 4:00 of this play:
        31:00 to 45:00
      #6 Finn Walsh is unclear, and needs 4:00 of this play:
        31:00 to 45:00

That's each child's *open play*, where some best accounts have them on the field and some don't. What they *need* of it is their promised time, less the play in which all of those accounts have them on. For a doubtful child, the best accounts of both readings count.

The coach says that Elena stayed on. So copy her stretch to begin a *confirmation*, anywhere among that match's timed notes, and end it with `played` or `sat` and her name:

    31:00 to 45:00 played Elena Ruiz

Then report again. The answer settles Finn's verdict too, and `ask` now prints `Nothing to ask.`

    $ out/playtime matches examples/otters.txt --date 2026-09-12
    Minutes
      #  Child       Least  Greatest  Promised  Verdict
      5  Elena Ruiz  30:00     30:00     20:00  met
      6  Finn Walsh  16:00     18:20     20:00  SHORT by at least 1:40

    Confirmed
      examples/otters.txt:30: 31:00 to 45:00 played Elena Ruiz

- **Answers can raise new questions.** One that disagrees with the notes shows that more was missed, and can make another child unclear or doubtful. So ask again after each round.
- **Any stretch can be confirmed,** whether or not it was asked about, as when a coach disputes a shortfall.
- **A confirmation is never taken for a mistake,** however many notes are against it. It can be shown as a clash where it begins, or be quoted as the cause of one. It's never a full lineup.

A confirmation holds from just after all the notes at its first time until just before all those at its second. It covers only play, so one that crosses a break is read as one for each period. Confirmations may overlap if they agree. One is refused, with its file and line, if its name is unknown, it covers no play, or the child isn't there for all of that play. So are confirmations that no account could obey: a child both played and sat, more played than the team has places, or too few are left to fill them.

## Whole minutes

For a form with no boxes for seconds, add `--whole-minutes` to `matches` or `season`. The rows for the first match in examples/otters.txt become:

    #  Child       Least  Greatest  Promised  Verdict
    5  Elena Ruiz     16        30        20  unclear
    7  Gus Novak      21        24        20  met
    8  Hana Sato       5         6        20  SHORT by at least 14 min

It rounds the Least, Greatest and Promised columns, and the times in verdicts and in the season list. Everything else keeps its seconds, and `ask` refuses the option, since its lines are copied back into the notes.

Times aren't rounded to the nearest minute, but in the direction that keeps the report true:
- **Down:** Least, and `SHORT by at least`. But a shortfall of under a minute keeps its seconds, as in `SHORT by at least 0:10`.
- **Up:** Greatest, Promised, `at most` and `up to`.

A shortfall or a season total is worked out from the exact times, and then rounded once. **Verdicts and the season list go by the exact times.**

## Limits

The program knows only what the notes say. Each of these can make a child falsely short:
- **A mistake that leaves no trace** goes unnoticed, as when a child goes on and comes off again with no note of it. So write `gap` when you look away, and note a lineup now and then.
- **A replacement that's noted a little after a child leaves during play,** as with `15 leaves Ben` and `15:20 sub on 3`, can be read as showing that Ben was on the bench all along, so give both notes the same time.
- **A substitution that has the time of a kickoff** counts as the break's even if it's written after the `start`, so it carries the old lineup over a break in which nobody was watching.
- **A contradiction doesn't always put a shortfall in doubt,** so #3 can still be short after `5 goal 33`, after a `20 goal 3` that's written below `20 end`, or after a `5 bench 1` that a later lineup goes against, though he was the only spare.
- **A substitution that's written backwards,** such as `5 sub off 3 on 1` or `5 sub off 3 on ?` when #3 really went on, is shown as a contradiction, but can leave him short and not doubtful.
- **A mistyped time,** such as `1` for `11`, is taken as written, and the note is sorted into that place with no warning.
- **A misspelled name on a borrowed shirt,** such as `player 9 Avah` for Ava, adds a guest who gets her minutes, and no contradiction is shown.
- **Two substitutions with no numbers that only conflict together** aren't noticed, since each is checked by itself. The times then take one of them not to have happened.
- **A wrong confirmation** gives wrong verdicts, since confirmations are taken on trust.

These two can make a report say less than you'd like:
- **A substitution with no numbers can leave a period unclear.** Take `0 lineup 1 2`, `2 sub off ? on ?` and `19 lineup 1 2`. Somebody came on, so something else was missed or mistyped, and there's no telling what. The substitution is shown as a contradiction, and its period is read as a `gap`, along with any that the lineup carries over to or from. To get those minutes back, correct the notes.
- **A close verdict can't be worked out again from whole minutes.** A child can be short with `at most 10 min of the 10 min promised`, or have met a promise of 8 with a least of 7. Leave the option out to see why.

## What's proved, and what's tested

**The proofs don't say that a verdict matches what really happened.** They say that it follows from the [best accounts](#what-possible-means) of the match. Reading the notes, and working out from them which accounts are allowed and what counts as a mistake, is mostly only tested. A slip there can give a wrong time or verdict with everything below still true. The proofs also stop short of printing the report, and don't say that a run finishes.

### Proved

Times here are the exact ones, unless whole minutes are mentioned.

Lineups and times:
- No lineup has more children than the allowed size, or names a child who is absent, hasn't arrived yet or has left.
- Each second between a `start` and its `end` is counted once and has one lineup. No other second is counted, so halftime never is.
- No child is credited with more play than they were there for, even in a doubtful verdict.
- No lineup goes against a confirmation, and nor does any account that a time comes from.

Verdicts, for a child who was there for any play:
- Their promised time is the match's percentage of the play that they were there for, rounded up to a second.
- They've **met** the promise exactly when their least time reaches it.
- They're **short** exactly when their greatest time is below it in both readings.
- They're **doubtful** exactly when it's below in the first reading alone. The verdict then gives their greatest time in the second.
- A second reading changes nothing but to add gaps. In a match with no clash, nobody is doubtful.

Reports:
- Each row of a match's Minutes has that child's own times and verdict.
- With `--whole-minutes`, that row has the same verdict, and each time in it is rounded [as described above](#whole-minutes), by less than a minute.
- The shortfall in that row is never zero, and never more than the exact one.
- A match's contradictions are all of its clashes and all of the notes that were found to be wrong by themselves, and no others.
- `ask` has a question for each child who's unclear or doubtful, and for nobody else. It never lists play that's already confirmed for that child.
- The season list has exactly the children who were declared short in enough different matches, each with the number of those matches. A doubtful match never counts.
- Input that gives a match twice is refused.

### Checked on every run

The code that finds these answers isn't proved, but a proved check looks at each one. If a check ever failed, the program would stop instead of reporting. The proofs above rest on the first check.
- A child's least and greatest times cover every best account, and each is reached by one.
- A question from `ask` decides the promise: a best account keeps it exactly when the child plays what they need of the listed play.

### Only tested

Most of these are tested against a plain model of the rules, on random notes. Simulated matches, with missed changes, wrong numbers and true confirmations, also compare the results with what really happened.

Reading the notes:
- Reading the files, including the size, the promise and the confirmations, the order of notes that have the same time or are in one break, and that usable notes aren't refused.
- What makes two names, or two matches, the same.
- Who was seen where, how many places the team fills, and which changes a substitution, a gap, a break or a child's coming or going allows.
- That true `leaves`, `bench` and `lineup` notes can come before their break's substitutions, and that a later `lineup` never hides those substitutions' clashes.
- Which substitutions fill the places that a `players` note adds.
- Finding the notes that are wrong by themselves, such as a number that nobody wears.
- Finding the substitutions that the other notes leave no room for, and which periods then become a gap. Times and lineups allow for that gap, and clashes are found without it.
- Which clashes are in doubt for a child, and so whether their second reading has gaps, and where.
- Which confirmations are refused, and that one holds at the notes in the middle of it but not at those at its ends or in a break.

Writing the reports:
- Which children a lineup calls certain or possible, other than the confirmed ones.
- That all of a question's listed play is really open, and how it's joined and ordered.
- The reason that's given for a contradiction, and that the lines it quotes are enough to cause it, with none to spare.
- The season report's totals, how many matches a child was there for, the times beside each shortfall, and how those times are rounded.
- Laying out and printing the reports, that the options take effect, and that `--whole-minutes` changes nothing else.
