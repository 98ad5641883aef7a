# Notes

## Open questions about the spec

1. **What does "possible" mean, if substitutions can be missed?** If any number can be missed without a trace, then any child may have played nearly all of the match or nearly none of it, and no shortfall could ever be declared. So the bounds cover every account of the match that needs the *fewest* mistakes in the notes. A missed substitution and a mistyped shirt number each count as one mistake, and a substitution that's written backwards counts as two. A mistake that leaves no trace can therefore put the truth outside the bounds. A volunteer who looked away can say so, and then any change may have happened. Is that the standard of evidence that the league wants?
2. **What is the promise?** It's a percentage that the notes give. A child who comes late or leaves early is promised that share of the play that they were there for.
3. **What is "keep falling short"?** It's a declared shortfall in two or more matches, in a row or not. The organizer can choose another number.

## Rules that must always hold

1. No lineup has more children than the league allows.
2. A child who isn't there is never in a lineup.
3. Halftime never counts as play.
4. A child's least and greatest minutes cover every best account of the match, and each is reached by one.
5. Nobody is declared short unless even their greatest possible time is below the promise.
6. Notes that contradict each other are shown, and never quietly settled one way.
7. A child is on the season list only for declared shortfalls, and no match counts twice.
