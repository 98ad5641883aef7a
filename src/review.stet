// Everything that's worked out about one match.
import ./bounds
import ./lineups { Stretch }
import ./matches { Match }
import ./promise { Standing }
import ./timeline

pub data Review {
  game: Match,
  mistakes: Int,
  stretches: List<Stretch>,
  standings: List<Standing>,  // one for each child on the roster
}

pub fn of(take game: Match) -> Review {
  spans = timeline.build(game).spans
  standings =
    List.filled_by(game.roster.size, child => promise.standing(spans, child, game.promise))
  stretches = lineups.stretches(spans, game.periods)
  Review { game, mistakes: bounds.fewest_mistakes(spans), stretches, standings }
}
