# Notes

## Open questions about the spec

None.

## Rules that must always hold

1. No lineup has more children than the league allows, or a child who's absent, late or gone.
2. Halftime never counts as play, and each second of play counts once.
3. A child's exact least and greatest times cover every best account of the match, and each is reached by one.
4. Nobody is declared short unless their greatest time is below the promise in both readings. Only a clash can make the second reading differ from the first.
5. Notes that contradict each other are shown, and never quietly settled one way. So adding a `lineup` after a break's substitutions never hides their clash with the period before.
6. A true `leaves`, `bench` or `lineup` note never causes a contradiction or a false shortfall by coming before its break's substitutions.
7. A child is on the season list only for declared shortfalls, so never for a doubtful match, and no match counts twice.
8. No lineup or time, in either reading, goes against a confirmation. It's never taken for a mistake, and confirmations that no account can obey are refused.
9. Each account that `ask` considers for a child keeps their promise exactly when it gives them what they need of their listed play. Their confirmed play is never listed.
10. `--whole-minutes` never changes a verdict, or who is on the season list. Each time is less than a minute from the exact one, and never says more than is known: a least time and a shortfall are rounded down, and a greatest or a promised time is rounded up. A printed shortfall is never zero, so one of under a minute keeps its seconds.

## Other rules

Files:
- A file is UTF-8, and the stopwatch goes up to 1440:00.
- A line that can't be read, whistles that don't pair up, attendance that's impossible, two children in one shirt, or a `size` or `promise` that's given twice for the same matches stops the run with the file and line, and no report.
- With `--date`, the other days' matches are read but not worked out. So their attendance isn't checked, nor whether their confirmations can be obeyed.
- Notes with the same time stay as written, except that a child is there for every note at the time when they arrive or leave. So a child who leaves and comes back needs two different times, or the file is refused.

Attendance and places:
- Attendance is taken as written. It goes by name, so that a mistyped number can't make the wrong child absent.
- Children who arrive with no play between them, at one time or in one break, arrive together: any of them may take an empty place. So too for leaving: none of them is a spare player for another.
- A child who leaves from the field while there's a spare player needs a substitution, or that counts as a missed one.
- A team with too few children for its places plays everyone. With no spare, `sub off 1` is shown as a contradiction, and #1 keeps the minutes.
- A place that a substitution fills is added at that substitution, and not at its `players` note. Substitutions take new places in the order written, each from the first `players` note with enough left, and not across a note that takes places away. One that finds too few replaces children as usual.

Breaks and gaps:
- A child who arrives in a break is there for all of its notes.
- A `lineup`, `bench` or `leaves` note that comes before its break's last substitution or `players` note is put off until just after it, with the `leaves` notes last.
- A break's `bench` note can name a child who has just left, if it's put off. It can also name one who leaves in the break and isn't replaced, even if the team has no spare.
- A substitution has the last word only on the children whom its numbers can be taken to name. A lineup that it overrules isn't a full one, but is still shown if it counts too many.
- In a break with a `lineup` and no `same`, the substitutions before that `lineup` belong to the period before, so that's the one that's read as a gap if they have no room. If the last is written after the `start`, any note between the two is checked against the lineup at the whistle too.
- A `gap` lasts until its `resume` or the end of the match. One that comes after the point where a break's `lineup` is read still makes the lineup unknown.

Contradictions:
- A number that nobody wears, that belongs to a child who isn't there, or that's on both sides of a substitution is shown as a contradiction and then read as `?`. It adds nothing to the count of mistakes.
- A `?` stands for a child, so a `bench` note can't count more children than there are to spare.
- An incident outside play, or a lineup note or substitution after the last whistle, is shown as a contradiction and left out.
- A substitution has no room if it counts more children than either side names, and too many stay on the field, or on the bench, across it in every best account. Confirmations can be what keeps them there. This isn't checked if the team changes size with no play in between. Otherwise a best account may leave out the unnamed changes.
- A substitution that's written backwards counts as two mistakes.
- One sighting of a child who should be on the bench may be a wrong number, so it never raises their least time or lowers their greatest. It raises their greatest only if missed substitutions explain it with as few mistakes.
- A clash is shown only at the first note that reveals it. It quotes lines, among those that are read before it, whose numbers or confirmations are enough to cause it, with none to spare. The whistles, the attendance and how many children each substitution changed are taken as given. If it takes no earlier number, it quotes the late arrivals that it overlooks, or nothing if the note is impossible by itself.

Second readings:
- For a full lineup, the team's places are those that it's filling at that note, so there are fewer after a `players` note or with too few children. A note that names enough children is a full lineup even if it has more numbers besides.
- A clash at a time when the lineup is unknown, such as before the first `start`, is in doubt for every child unless it's a full lineup itself.
- A second reading's gap can take no time, and anything may still have changed in it.

Confirmations:
- Those that begin together stay as written. One that crosses a break can be a clash again at the next kickoff, but is one line when it's quoted as a cause.
- One holds at the notes in the middle of it, so it's refused even if the team has too few or too many places for it only at an instant, as between two `players` notes with one time.
- If they can't all be obeyed, the refusal is at the last written of those that conflict, and gives the lines of the others.

The season:
- A match is known by its team, its date and the words after the date. A child is known by team and name, whatever their case or shirt, so two children on a team need different names.
- A child who was there for none of a match's play is absent, and that match doesn't count for them.
- The season list marks the shortfalls that come from a match with contradictions.
- The season's total times are those of the first reading, even for a doubtful match.
