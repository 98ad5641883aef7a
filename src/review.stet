// Everything that's worked out about one match.
part proofs/review

import ./accounts { Lineup, Seconds, Span, is_allowed, is_fewest, plays, seconds_per_day }
import ./bounds
import ./clashes { Clash }
import ./contradictions { Contradiction }
import ./lineups { Stretch }
import ./matches { Match }
import ./promise { Standing }
import ./second_reading
import ./timeline
import ./unnamed_subs

// A child's times are the exact bounds, and are judged by the match's own promise, as a share of
// the play that they were there for.
pub spec fn is_right(standing: Standing, game: Match, spans: [Span], child: Int) -> Bool {
  bounds.are_exact(standing.time, spans, child)
    and standing.available == game.seconds_there(child, seconds_per_day)
    and promise.follows_promise(standing, game.promise)
    and promise.is_fair(standing, spans, child, game.promise)
}

// Every account that a reading allows has each child where the confirmations put them.
pub spec fn obeys_confirmations(reading: [Span], game: Match) -> Bool {
  every account: List<Lineup> {
    every at, span in reading {
      every second: Seconds {
        every child in 0..game.roster.size {
          if is_allowed(reading, account) and span.covers(second) {
            not game.confirms(child, not plays(account, at, child), second)
          }
        }
      }
    }
  }
}

pub type Review {
  pub readonly file_name: Text,
  pub readonly game: Match,
  pub readonly first_reading: List<Span>,  // what the lineups and times are worked out from
  pub readonly clashes: List<Clash>,
  pub readonly contradictions: List<Contradiction>,
  pub readonly mistakes: Int,
  pub readonly stretches: List<Stretch>,
  pub readonly standings: List<Standing>,  // one for each child on the roster
}
  claim @standings.size == @game.roster.size
  claim every child, standing in @standings { is_right(standing, @game, @first_reading, child) }

  // Whatever counts as an allowed account, nobody is credited with more play than they were there
  // for.
  claim every child, standing in @standings {
    standing.time.greatest <= @game.seconds_there(child, seconds_per_day)
  }

  claim has_confirmations(@first_reading, @game)

  // No lineup goes against a confirmation, and nor does any account that a time comes from.
  claim lineups.obey_confirmations(@stretches, @game) and obeys_confirmations(@first_reading, @game)

pub fn of(file_name: Str, take game: Match) -> Review {
  // The review is of this match, and of all the evidence in its notes.
  claim if succeeds {
    as_written = timeline.build(game)
    identical(result.game, game)
      and result.first_reading
        == unnamed_subs.with_gaps(as_written.spans, unnamed_subs.without_room(as_written))
  }

  claim if succeeds { is_fewest(result.first_reading, result.mistakes) }

  // The second readings go by every clash, and by nothing else.
  claim if succeeds {
    clashes.are_all_found(result.clashes, timeline.build(game).spans)
  }

  // Every contradiction is listed, so a review that lists none takes every note at its word.
  claim if succeeds {
    as_written = timeline.build(game)
    flawed = unnamed_subs.flawed_with(as_written, unnamed_subs.without_room(as_written))
    contradictions.are_all_found(result.contradictions, game, as_written.spans, flawed)
  }

  claim if succeeds and result.contradictions.is_empty() { result.mistakes == 0 }

  // Nobody is declared short if their second reading can keep the promise to them.
  claim if succeeds {
    every child, standing in result.standings {
      second = second_reading.of(game, result.first_reading, result.clashes, child)
      promise.follows_second_reading(standing, second, child)
    }
  }

  // A second reading credits nobody with more play than they were there for.
  claim if succeeds {
    every child, standing in result.standings {
      if standing.verdict is :doubtful(up_to) {
        up_to <= game.seconds_there(child, seconds_per_day)
      }
    }
  }

  // The gaps of a second reading can't undo a confirmation.
  claim if succeeds {
    every child in 0..game.roster.size {
      obeys_confirmations(
        second_reading.of(game, result.first_reading, result.clashes, child),
        game,
      )
    }
  }

  // If no note clashes, every verdict is that of the first reading.
  claim if succeeds {
    spans = timeline.build(game).spans
    if every at in 0..spans.size { not clashes.is_clash(spans, at) } {
      every standing in result.standings { standing.verdict is not :doubtful(_) }
    }
  }

  // No lineup in the report is too large, or names a child who's absent from the match.
  claim if succeeds {
    every stretch in result.stretches {
      stretch.certain.size <= stretch.team_size <= result.game.allowed_size
        and every child in stretch.certain + stretch.possible {
          not result.game.roster[child].is_absent
        }
    }
  }

  // Each second of play has exactly one lineup, and a second of a break has none.
  claim if succeeds {
    every second: Seconds {
      result.stretches.count(stretch => stretch.covers(second)) == Int(result.game.is_play(second))
    }
  }

  // No lineup names a child before they arrive, or after they leave.
  claim if succeeds {
    every stretch in result.stretches {
      every second: Seconds {
        every child in stretch.certain + stretch.possible {
          if stretch.covers(second) { result.game.is_there(child, second) }
        }
      }
    }
  }

  // The clashes come from the notes as they're written.
  as_written = timeline.build(game)
  no_room = unnamed_subs.without_room(as_written)
  flawed = unnamed_subs.flawed_with(as_written, no_room)
  clashing = clashes.find(game, as_written.spans)
  found = contradictions.list(game, as_written.spans, clashing, flawed)

  // The lineups and times also allow for a gap wherever a substitution has no room.
  first_reading = unnamed_subs.with_gaps(as_written.spans, no_room)
  stretches = lineups.stretches(first_reading, game.periods)
  standings = List.filled_by(game.roster.size, child => {
    second = second_reading.of(game, first_reading, clashing, child)
    promise.standing(first_reading, second, child, game.promise)
  })

  proof lineups_obey(stretches, first_reading, game)
  proof reading_obeys(first_reading, first_reading, game)
  mistakes = bounds.fewest_mistakes(first_reading)
  Review {
    file_name,
    game,
    first_reading,
    clashes: clashing,
    contradictions: found,
    mistakes,
    stretches,
    standings,
  }
}
