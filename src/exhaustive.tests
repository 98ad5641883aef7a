// A slow model of the search, which tries every account of a small match. It shares no code with
// the program. A lineup here is a number with a bit for each child.
import random
import ./accounts { Confirmed, Mark, Span }

pub const child_count = 4

pub fn random_spans(seed: u64) -> List<Span> {
  var rng = random.new(seed)
  choices: List<Mark> = [:unseen, :unseen, :unseen, :on_field, :on_field, :on_bench, :absent]
  List.filled_by(1 + rng.below(4), _ => {
    marks = List.filled_by(child_count, _ => choices[rng.below(choices.size)])
    Span {
      seconds: [0, 1, 60, 600, 20_000][rng.below(5)],
      team_size: min([0, 1, 2, 2, 2, 3][rng.below(6)], marks.count(mark => mark != :absent)),
      free_entries: [0, 0, 0, 1, 1, 4][rng.below(6)],
      marks,
    }
  })
}

// The same spans, with confirmations that some lineup in each can obey.
pub fn confirmed_spans(seed: u64) -> List<Span> {
  var rng = random.new(~seed), spans = random_spans(seed)
  for edit span in spans {
    var there = [0, 1, 2, 3].filter(child => span.marks[child] != :absent)
    rng.shuffle(edit there)
    for rank, child in there {
      if rng.below(3) > 0 { continue }
      span.confirmed.push(Confirmed { line_number: 1, child, is_on: rank < span.team_size })
    }
  }

  spans
}

pub fn is_on(lineup: Int, child: Int) -> Bool { ((lineup >> child) & 1) == 1 }

fn children_in(lineup: Int) -> List<Int> { [0, 1, 2, 3].filter(child => is_on(lineup, child)) }

pub data Candidate { lineups: List<Int>, mistakes: Int }

pub fn best_candidates(spans: [Span]) -> List<Candidate> {
  var candidates: List<Candidate> = [Candidate { lineups: [], mistakes: 0 }]
  for span in spans {
    var longer = List<Candidate>()
    for lineup in 0..1 << child_count {
      on = children_in(lineup)
      if on.size != span.team_size or on.any(child => span.marks[child] == :absent) { continue }
      if span.confirmed.any(place => on.has(place.child) != place.is_on) { continue }
      mistyped = on.count(child => span.marks[child] == :on_bench)
        + children_in(~lineup).count(child => span.marks[child] == :on_field)
      for earlier in candidates {
        came_on = children_in(lineup & ~(earlier.lineups.last() else 0)).size
        mistakes = earlier.mistakes + mistyped + max(came_on - span.free_entries, 0)
        longer.push(Candidate { lineups: earlier.lineups + [lineup], mistakes })
      }
    }

    candidates = longer
  }

  fewest = candidates.map(candidate => candidate.mistakes).min()
  candidates.filter(candidate => candidate.mistakes == fewest)
}

pub fn Candidate.seconds(self, spans: [Span], child: Int) -> Int {
  var total = 0
  for at, lineup in @lineups {
    if is_on(lineup, child) { total += spans[at].seconds }
  }

  total
}
