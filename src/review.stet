// Everything that's worked out about one match.
import ./accounts { Seconds }
import ./bounds
import ./contradictions { Contradiction }
import ./lineups { Stretch }
import ./matches { Match }
import ./promise { Standing }
import ./timeline

pub data Review {
  file_name: Text,
  game: Match,
  contradictions: List<Contradiction>,
  mistakes: Int,
  stretches: List<Stretch>,
  standings: List<Standing>,  // one for each child on the roster
}

pub fn of(file_name: Str, take game: Match) -> Review {
  // No lineup in the report is too large, or names a child who's absent from the match.
  claim if succeeds {
    every stretch in result.stretches {
      stretch.certain.size <= stretch.team_size <= result.game.allowed_size
        and every child in stretch.certain + stretch.possible {
          not result.game.roster[child].is_absent
        }
    }
  }

  // Each second of play has exactly one lineup, and a second of a break has none.
  claim if succeeds {
    every second: Seconds {
      result.stretches.count(stretch => stretch.covers(second)) == Int(result.game.is_play(second))
    }
  }

  // No lineup names a child before they arrive, or after they leave.
  claim if succeeds {
    every stretch in result.stretches {
      every second: Seconds {
        every child in stretch.certain + stretch.possible {
          if stretch.covers(second) { result.game.is_there(child, second) }
        }
      }
    }
  }

  laid_out = timeline.build(game)
  spans = laid_out.spans
  standings =
    List.filled_by(game.roster.size, child => promise.standing(spans, child, game.promise))
  stretches = lineups.stretches(spans, game.periods)
  found = contradictions.find(game, laid_out)
  mistakes = bounds.fewest_mistakes(spans)
  Review { file_name, game, contradictions: found, mistakes, stretches, standings }
}
