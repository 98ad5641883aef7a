// Everything that's worked out about one match.
import ./bounds
import ./matches { Match }
import ./promise { Standing }
import ./timeline

pub data Review {
  game: Match,
  mistakes: Int,
  standings: List<Standing>,  // one for each child on the roster
}

pub fn of(take game: Match) -> Review {
  spans = timeline.build(game).spans
  standings =
    List.filled_by(game.roster.size, child => promise.standing(spans, child, game.promise))
  Review { game, mistakes: bounds.fewest_mistakes(spans), standings }
}
