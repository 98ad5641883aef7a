# Notes

## Open questions about the spec

None.

## Rules that must always hold

1. No lineup has more children than the league allows.
2. A child who isn't there is never in a lineup, whether they're absent, late or gone.
3. Halftime never counts as play, and each second of play counts once.
4. A child's least and greatest minutes cover every best account of the match, and each is reached by one.
5. Nobody is declared short unless their greatest time is below the promise in both readings.
6. Notes that contradict each other are shown, and never quietly settled one way.
7. A child is on the season list only for declared shortfalls, and no match counts twice. A doubtful match never counts toward it.
8. A match with no clash keeps all the verdicts of its first reading.
9. No lineup or time, in either reading, goes against a confirmation. It's never taken for a mistake, and confirmations that no account can obey are refused.
10. Each account that `ask` considers for a child keeps their promise exactly when it gives them what they need of their listed play. Their confirmed play is never listed.
11. The rules about confirmations change no report on notes that have none.
12. `--whole-minutes` never changes a verdict, or who is on the season list. Those go by the exact times.
13. A time in whole minutes is less than a minute from the exact one, and never says more than is known. A least time and a shortfall are rounded down, and a greatest time, an `at most` and an `up to` are rounded up. So the printed bounds still cover every best account, though it's the exact ones that are reached.
14. A true `leaves`, `bench` or `lineup` note never causes a contradiction or a false shortfall by coming before its break's substitutions.
15. Adding a `lineup` after a break's substitutions never hides their clash with the period before.
16. A printed shortfall is never zero, and never more than the exact one. So one of under a minute keeps its seconds.

## Other rules

- A missed substitution and a mistyped shirt number each count as one mistake, and a substitution that's written backwards counts as two.
- The promise is a percentage that the notes give. A child who comes late or leaves early is promised that share of the play that they were there for.
- A child keeps falling short if they're declared short in two or more matches, in a row or not. The organizer can choose another number.
- A team can't play short without a `players` note. So after `5 sub off 1` with one spare, that child is credited with the rest of the match, even if nobody went on. With no spare, #1 keeps the minutes and the note is shown as a contradiction.
- A place that a substitution fills is added at that substitution, and not at its `players` note. Substitutions take new places in the order written, each from the first `players` note with enough left, and not across a note that takes places away. One that finds too few replaces children as usual.
- The team fills all its places whenever enough children are there, and otherwise plays everyone. A `players` note lasts through breaks, and a `gap` lasts until its `resume` or the end of the match.
- Times and attendance are taken as written. Attendance goes by name, so that a mistyped number can't make the wrong child absent.
- Notes are sorted by time, and ties stay as written, except that a child is there for every note at the time when they arrive or leave. So a child who leaves and comes back needs two different times, or the file is refused.
- Children who arrive with no play between them, at one time or in one break, arrive together: any of them may take an empty place. So too for leaving: none of them is a spare player for another. A child who arrives in a break is there for all of its notes, and one who goes and comes back within it keeps their place. A child who leaves in a break is there for all of its substitutions, including those at the time of its kickoff, and may be the one who's replaced.
- A number that nobody wears, that belongs to a child who isn't there, or that's on both sides of a substitution is shown as a contradiction and then read as `?`. It adds nothing to the count of mistakes.
- One sighting of a child who should be on the bench may be a wrong number, so it never raises their least time or lowers their greatest. It can raise their greatest only if missed substitutions explain it with as few mistakes as a wrong number does. Otherwise it changes no minutes, but it's shown as a contradiction and can make them doubtful.
- A `?` stands for a child, so a `bench` note can't count more children than there are to spare.
- A substitution that counts more children than either side names is shown as a contradiction if too many stay on the field, or on the bench, across it in every best account. Its period is then read as a gap, and so is each that's joined to it by a break in which the lineup was followed. This isn't checked if the team changes size with no play in between. Otherwise a best account may leave out the unnamed changes. The gap can leave true shortfalls unclear. Two such notes that only conflict together aren't noticed, and the bounds then take one of them not to have happened.
- A clash is shown at the first note that reveals it, and not again at later notes that confirm it.
- A clash quotes lines, among those that are read before it, whose numbers or confirmations are enough to cause it, with none to spare. The whistles, the attendance and how many children each substitution changed are taken as given. If it takes no earlier number, it quotes the late arrivals that it overlooks, or nothing if the note is impossible by itself.
- A confirmation counts as a note at the time when it begins, after all the other notes there. Those that begin together stay as written. One that crosses a break can be a clash again at the next kickoff, but is one line when it's quoted as a cause.
- A confirmation holds at the notes in the middle of it, so it's refused even if the team has too few or too many places for it only at an instant, as between two `players` notes with one time.
- If confirmations can't all be obeyed, the refusal is at the last written of those that conflict, and gives the lines of the others.
- Confirmations can leave a substitution with no numbers no room. It's then shown and read as a gap like any other, and the confirmations still hold in that gap.
- For a full lineup, the team's places are those that it's filling at that note, so there are fewer after a `players` note or with too few children. A note that names enough children is a full lineup even if it has more numbers besides.
- A clash at a time when the lineup is unknown, such as before the first `start`, is in doubt for every child unless it's a full lineup itself.
- A second reading's gap can take no time, and anything may still have changed in it.
- A `lineup`, `bench` or `leaves` note that comes before its break's last substitution or `players` note is put off until just after it, with the `leaves` notes last. A `bench` note that's put off can name a child who has just left. A `gap` after the point where a `lineup` is read still makes the lineup unknown.
- A break's `bench` note can name a child who leaves in it and isn't replaced, even if the team has no spare.
- A substitution has the last word only on the children whom its numbers can be taken to name. A lineup that it overrules isn't a full one, but is still shown if it counts too many.
- A substitution in a break is for the next kickoff. An incident outside play, or a lineup note or substitution after the last whistle, is shown as a contradiction and left out.
- If a break has a `lineup` and no `same`, the earlier lineup is followed only as far as the last substitution before that `lineup`. Those substitutions belong to the period before, so that's the one that's read as a gap if they have no room. If the last is written after the `start`, any note between the two is checked against the earlier lineup too.
- A child who leaves from the field while there's a spare player needs a substitution, or that counts as a missed one.
- A match with contradictions still gets verdicts. The season list marks the shortfalls that come from one.
- The season's total times are those of the first reading, even for a doubtful match.
- With `--whole-minutes`, a shortfall and a season total are worked out from the exact times, and then rounded once.
- A promised time is rounded up to a whole second, and with `--whole-minutes` up to a whole minute, so a short child's greatest time is never printed above it. A child who was there for none of the play is absent, and that match doesn't count for them.
- Across matches, a child is known by team and name, whatever their case or shirt. Two children on a team need different names.
- A match is known by its team, its date and the words after the date. Giving one twice is refused.
- A line that can't be read, whistles that don't pair up, attendance that's impossible, two children in one shirt, or a `size` or `promise` that's given twice for the same matches stops the run with the file and line, and no report.
- With `--date`, the other days' matches are read but not worked out. So their attendance isn't checked, nor whether their confirmations can be obeyed.
- A file is UTF-8, and the stopwatch goes up to 1440:00.
