// Finds the notes that can't be taken at their word, and says why.
//
// A note clashes with the earlier ones if it takes more mistakes to explain the match up to that
// note than up to the one before. So each mistake is reported once, where it first shows.
import ./accounts { Mark, Span }
import ./bounds
import ./matches { Child, Match }
import ./notes { Line }
import ./timeline { Flaw, Timeline }

// `earlier` is the lines that this one disagrees with.
pub data Contradiction { line: Line, reason: Text, earlier: List<Line> = [] }

fn who(child: Child) -> Text { "#{child.shirt} {child.name}" }

fn flaw_reason(roster: [Child], flaw: Flaw) -> Text {
  match flaw {
    :not_on_roster(shirt) => "Nobody wears #{shirt}, so this could have been anyone."
    :not_there(child) => "{who(roster[child])} wasn't there, so this could have been anyone."
    :named_twice(child) => "{who(roster[child])} is named twice."
    :too_many(named, team_size) => "This puts {named} on the field, in a team of {team_size}."
    :outside_play => "This isn't during play, so it's left out."
  }
}

// The spans in `from..to` that raise the fewest mistakes, given that number before and after them.
fn clashing_spans(spans: [Span], from: Size, to: Size, before: Int, after: Int) -> List<Size> {
  if before == after { return [] }
  if to == from + 1 { return [from] }
  middle = (from + to) / 2
  between = bounds.fewest_mistakes(spans[..middle])
  clashing_spans(spans, from, middle, before, between)
    + clashing_spans(spans, middle, to, between, after)
}

fn is_sighting(mark: Mark) -> Bool { mark is :on_field | :on_bench }

// The children whose sighting in the last span would be enough to cause its clash.
fn misplaced_children(spans: [Span]) -> List<Size> {
  at = spans.size - 1
  before = bounds.fewest_mistakes(spans[..at])
  blank = spans[at].marks.map(mark => if is_sighting(mark) { Mark.unseen } else { mark })
  var trial = copy spans, children = List<Size>()
  for child, mark in spans[at].marks {
    if not is_sighting(mark) { continue }
    trial[at].marks = blank
    trial[at].marks[child] = mark
    if bounds.fewest_mistakes(trial) > before { children.push(child) }
  }

  children
}

fn is_lineup(game: Match, span: Span) -> Bool {
  span.seconds == 0 and game.notes[span.note].event is :lineup(_)
}

// The earlier notes' sightings that bear on the last span, which are those since the lineup was
// last written out or could last have changed completely.
fn evidence(game: Match, spans: [Span]) -> List<Span> {
  earlier = spans.filter(span => span.note < spans[spans.size - 1].note)
  from = earlier.find_last_where(span => {
    is_lineup(game, span) or (span.free_entries >= span.team_size and not is_sub(game, span))
  }) else 0

  earlier[from..].filter(span => span.marks.any(mark => is_sighting(mark)))
}

fn is_sub(game: Match, span: Span) -> Bool {
  span.seconds == 0 and game.notes[span.note].event is :sub(_, _)
}

fn lines_of(game: Match, spans: [Span]) -> List<Line> {
  var lines = spans.map(span => game.notes[span.note].line)
  lines.dedup()
  lines
}

// The lines that keep a child from being where `mark` says. That's the last one that placed the
// child, if it disagrees, and otherwise it takes all of the evidence together.
fn lines_against(game: Match, spans: [Span], child: Size, mark: Mark) -> List<Line> {
  sightings = evidence(game, spans)
  latest = sightings.last_where(span => is_sighting(span.marks[child]) or is_lineup(game, span))
  if latest is some(span) and span.marks[child] != mark {
    if is_sighting(span.marks[child]) or mark == :on_field { return [game.notes[span.note].line] }
  }

  lines_of(game, sightings)
}

fn explain_misplaced(game: Match, spans: [Span], child: Size) -> Contradiction {
  span = spans[spans.size - 1]
  line = game.notes[span.note].line
  name = who(game.roster[child])
  mark = span.marks[child]
  if span.marks.count(other => other != :absent) == span.team_size {
    reason = "{name} can't be on the bench when there are no spare players."
    return Contradiction { line, reason }
  }

  (here, before) = if mark == :on_field { ("field", "bench") } else { ("bench", "field") }
  Contradiction {
    line,
    reason: "This needs {name} on the {here}, but the earlier notes point to the {before}.",
    earlier: lines_against(game, spans, child, mark),
  }
}

// Explains why the last span clashes with those before it.
fn explain_clash(game: Match, spans: [Span]) -> List<Contradiction> {
  note = game.notes[spans[spans.size - 1].note]
  if note.event is :leaves(name) {
    child = matches.find_child(game.roster, name) else panic("the timeline has checked this name")
    reason = "{who(game.roster[child])} leaves from the field, but no substitution is noted."
    earlier = lines_against(game, spans, child, :on_bench)
    return [Contradiction { line: note.line, reason, earlier }]
  }

  misplaced = misplaced_children(spans)
  if misplaced.is_empty() {
    reason = "These children can't all be where this note puts them."
    return [
      Contradiction { line: note.line, reason, earlier: lines_of(game, evidence(game, spans)) },
    ]
  }

  misplaced.map(child => explain_misplaced(game, spans, child))
}

// Returns them in the order of their lines.
pub fn find(game: Match, laid_out: Timeline) -> List<Contradiction> {
  var found = laid_out.flawed.map(flawed => Contradiction {
    line: game.notes[flawed.note].line,
    reason: flaw_reason(game.roster, flawed.flaw),
  })

  spans = laid_out.spans
  for at in clashing_spans(spans, 0, spans.size, 0, bounds.fewest_mistakes(spans)) {
    found.append(explain_clash(game, spans[..=at]))
  }

  found.sorted_by(contradiction => contradiction.line.number)
}
