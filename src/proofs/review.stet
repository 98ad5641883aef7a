// Why the lineups and both readings obey the confirmations, given that each span has them.
part of review

pub spec fn has_confirmations(spans: [Span], game: Match) -> Bool {
  every span in spans {
    span.marks.size == game.roster.size and timeline.follows_confirmations(game, span)
  }
}

proof fn reading_obeys(reading: [Span], spans: [Span], game: Match) {
  require has_confirmations(spans, game), second_reading.adds_only_gaps(reading, spans)
  claim obeys_confirmations(reading, game)
}

pub proof fn lineups_obey(stretches: [Stretch], spans: [Span], game: Match) {
  require has_confirmations(spans, game)
  require every stretch in stretches { lineups.fits_throughout(stretch, spans) }
  claim lineups.obey_confirmations(stretches, game)
}
