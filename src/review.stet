// Everything that's worked out about one match.
import ./bounds
import ./contradictions { Contradiction }
import ./lineups { Stretch }
import ./matches { Match }
import ./promise { Standing }
import ./timeline

pub data Review {
  file_name: Text,
  game: Match,
  contradictions: List<Contradiction>,
  mistakes: Int,
  stretches: List<Stretch>,
  standings: List<Standing>,  // one for each child on the roster
}

pub fn of(file_name: Str, take game: Match) -> Review {
  laid_out = timeline.build(game)
  spans = laid_out.spans
  standings =
    List.filled_by(game.roster.size, child => promise.standing(spans, child, game.promise))
  stretches = lineups.stretches(spans, game.periods)
  found = contradictions.find(game, laid_out)
  mistakes = bounds.fewest_mistakes(spans)
  Review { file_name, game, contradictions: found, mistakes, stretches, standings }
}
