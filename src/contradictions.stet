// Finds the notes that can't be taken at their word, and says why.
//
// A note clashes with the earlier ones if it takes more mistakes to explain the match up to that
// note than up to the one before. So each mistake is reported once, where it first shows.
part proofs/contradictions

import ./accounts { Lineup, Mark, Span, is_allowed, is_fewest, mistakes_in }
import ./bounds
import ./matches { Child, Match }
import ./notes { Line }
import ./timeline { Flaw, FlawedNote }

// `needs_on_field` is the child whom the reason says that the note needs there, if any.
pub data Clash { note: Size, needs_on_field: Size? = none }

pub data Contradiction {
  line: Line,
  reason: Text,
  earlier: List<Line> = [],  // the lines that this one disagrees with
  clash: Clash? = none,      // none if the reason is a flaw
}

// It takes more mistakes to explain the spans up to this one than those before it.
pub spec fn is_clash(spans: [Span], at: Int) -> Bool {
  0 <= at < spans.size and any before: Int {
    any after: Int {
      is_fewest(spans[..at], before) and is_fewest(spans[..at + 1], after) and before < after
    }
  }
}

pub spec fn Contradiction.is_about(self, game: Match, note: Int) -> Bool {
  0 <= note < game.notes.size and @line == game.notes[note].line
}

// Every flawed note and every clash is among them, and there are no others.
pub spec fn are_all_found(
  found: [Contradiction],
  game: Match,
  spans: [Span],
  flawed_notes: [FlawedNote],
) -> Bool {
  every flawed in flawed_notes {
    any shown in found { shown.is_about(game, flawed.note) }
  }
    and every at, span in spans {
      if is_clash(spans, at) {
        any shown in found { shown.is_about(game, span.note) }
      }
    }
    and every shown in found {
      any flawed in flawed_notes { shown.is_about(game, flawed.note) }
        or any at, span in spans { is_clash(spans, at) and shown.is_about(game, span.note) }
    }
}

fn who(child: Child) -> Text { "#{child.shirt} {child.name}" }

fn flaw_reason(roster: [Child], flaw: Flaw) -> Text {
  match flaw {
    :not_on_roster(shirt) => "Nobody wears #{shirt}, so this could have been anyone."
    :not_there(child) => "{who(roster[child])} wasn't there, so this could have been anyone."
    :named_twice(child) => "{who(roster[child])} is named twice."
    :too_many(named, team_size) => "This puts {named} on the field, in a team of {team_size}."
    :too_many_benched(named, spare) => "This puts {named} on the bench, with {spare} to spare."
    :no_room(count) =>
      "The other notes leave no room to change {count.with_noun("child", "children")} here, "
        + "so this part of the match is read as a gap."
    :outside_play => "This isn't during play, so it's left out."
  }
}

// The spans in `from..to` that raise the fewest mistakes, given that number before and after them.
fn clashing_spans(spans: [Span], from: Size, to: Size, before: Int, after: Int) -> List<Size> {
  proved require from <= to <= spans.size
  proved require is_fewest(spans[..from], before) and is_fewest(spans[..to], after)
  claim every at in result { from <= at < to and is_clash(spans, at) }
  claim every at in from..to {
    if is_clash(spans, at) { result.has(at) }
  }

  claim result.is_empty() == (before == after)

  proof mistakes_only_grow(spans, from, to, before, after)
  if before == after {
    prove every at in from..to { not is_clash(spans, at) } by {
      no_clash_between(spans, from, to, before, at)
    }

    return []
  }

  if to == from + 1 { return [from] }
  middle = (from + to) / 2
  between = bounds.fewest_mistakes(spans[..middle])
  clashing_spans(spans, from, middle, before, between)
    + clashing_spans(spans, middle, to, between, after)
}

fn is_sighting(mark: Mark) -> Bool { mark is :on_field | :on_bench }

fn without_sightings(marks: [Mark]) -> List<Mark> {
  marks.map(mark => if is_sighting(mark) { Mark.unseen } else { mark })
}

// Leaves out the last span's sightings of everyone but `child`.
fn only_about(spans: [Span], child: Size) -> List<Span> {
  at = spans.size - 1
  var trial = copy spans
  trial[at].marks = without_sightings(spans[at].marks)
  trial[at].marks[child] = spans[at].marks[child]
  trial
}

// The children whose sighting in the last span would be enough to cause its clash.
fn misplaced_children(spans: [Span]) -> List<Size> {
  marks = spans[spans.size - 1].marks
  var sighted = List<Size>()
  for child, mark in marks {
    if is_sighting(mark) { sighted.push(child) }
  }

  if sighted.size == 1 { return sighted }
  before = bounds.fewest_mistakes(spans[..spans.size - 1])
  sighted.filter(child => bounds.fewest_mistakes(only_about(spans, child)) > before)
}

// Whether a span names nobody, and has the same team to pick from as the one before it.
fn is_blank(span: Span, previous: Span) -> Bool {
  span.team_size == previous.team_size
    and span.marks == without_sightings(previous.marks)
    and span.confirmed == previous.confirmed
}

// Whether the last span still clashes if the earlier numbers and confirmations are ignored, apart
// from those in the `believed` notes.
fn clashes_with(game: Match, spans: [Span], believed: [Size]) -> Bool {
  own_note = spans[spans.size - 1].note
  lines = (believed + [own_note]).map(note => game.notes[note].line.number)
  var trial = List<Span>()
  for written in spans {
    is_believed = written.note == own_note or believed.has(written.note)
    marks = if is_believed { written.marks } else { without_sightings(written.marks) }
    confirmed = written.confirmed.filter(place => lines.has(place.line_number))
    span = Span { ..written, marks, confirmed }

    // These two cases keep the search small. Nothing from before a whole new lineup bears on the
    // last span, and a run of blank spans allows the same as one with all of their free entries.
    if span.free_entries >= span.team_size { trial.clear() }
    if trial is [.., earlier, latest] and is_blank(latest, earlier) and is_blank(span, latest) {
      trial[trial.size - 1].free_entries += span.free_entries
    } else {
      trial.push(span)
    }
  }

  mistakes = bounds.fewest_mistakes(trial)
  mistakes > 0 and mistakes > bounds.fewest_mistakes(trial[..trial.size - 1])
}

// The latest of the `suspects` that are enough to cause the last span's clash.
fn recent_enough(game: Match, spans: [Span], suspects: [Size]) -> List<Size> {
  var count = 2
  while count < suspects.size and not clashes_with(game, spans, suspects.last_items(count)) {
    count *= 4
  }

  copy suspects.last_items(count)
}

// Drops the `suspects` that the last span's clash doesn't need, oldest first. They go in long runs
// at first, since most have nothing to do with it.
fn needed_among(game: Match, spans: [Span], suspects: [Size]) -> List<Size> {
  var needed = copy suspects, run = max(suspects.size, 1)
  loop {
    count = needed.size
    var at = 0
    while at < needed.size {
      fewer = needed[..at] + needed[min(at + run, needed.size)..]
      if clashes_with(game, spans, fewer) { needed = fewer } else { at += run }
    }

    if run == 1 and (needed.size == count or needed.is_empty()) { return needed }
    run = min(run, max(needed.size, 1)).ceil_div(2)
  }
}

// The latest arrival of each latecomer that the last span puts on the field, or else of them all.
fn late_arrivals(game: Match, spans: [Span]) -> List<Size> {
  var arrivals = List<Size>(), of_players = List<Size>()
  for child, mark in spans[spans.size - 1].marks {
    if mark == :absent { continue }
    last_away = spans.last_where(span => span.marks[child] == :absent) else continue
    moves = game.comings_and_goings(child)
    wait = game.notes[last_away.note..].find_where(note => {
      note.event is :arrives(_) and moves.has(note)
    }) else panic("a child who was away and is there has arrived")

    arrivals.push(last_away.note + wait)
    if mark == :on_field { of_players.push(last_away.note + wait) }
  }

  if of_players.is_empty() { arrivals } else { of_players }
}

// The earlier lines that are enough to cause the last span's clash, with none to spare. The last
// line that placed `child` is preferred, if it's enough.
fn lines_against(game: Match, spans: [Span], child: Size?) -> List<Line> {
  last = spans[spans.size - 1]
  sightings = spans.filter(span => span.note != last.note and span.marks.any(is_sighting))
  var suspects = sightings.map(span => span.note)
  suspects.dedup()
  latest = sightings.last_where(span => {
    child is some(placed)
      and (is_sighting(span.marks[placed]) or game.notes[span.note].event is :lineup(_))
  })

  if latest is some(span) and clashes_with(game, spans, [span.note]) {
    suspects = [span.note]
  } else {
    suspects = recent_enough(game, spans, suspects)
  }

  var needed = needed_among(game, spans, suspects)

  // If it takes no earlier number, then the note is impossible by itself, or else it overlooks that
  // someone came late.
  if needed.is_empty()
      and not clashes_with(game, [Span { ..last, free_entries: last.team_size }], []) {
    needed = late_arrivals(game, spans)
  }

  needed.sorted().map(note => game.notes[note].line)
}

fn explain_misplaced(game: Match, spans: [Span], child: Size) -> Contradiction {
  claim spans.last() is some(last) and result.is_about(game, last.note)

  span = spans[spans.size - 1]
  line = game.notes[span.note].line
  name = who(game.roster[child])
  mark = span.marks[child]
  if span.marks.count(other => other != :absent) == span.team_size {
    reason = "{name} can't be on the bench when there are no spare players."
    return Contradiction { line, reason, clash: Clash { note: span.note } }
  }

  (here, before) = if mark == :on_field { ("field", "bench") } else { ("bench", "field") }
  Contradiction {
    line,
    reason: "This needs {name} on the {here}, but the earlier notes point to the {before}.",
    earlier: lines_against(game, only_about(spans, child), child),
    clash: Clash { note: span.note, needs_on_field: if mark == :on_field { child } else { none } },
  }
}

// Explains why the last span clashes with those before it.
fn explain_clash(game: Match, spans: [Span]) -> List<Contradiction> {
  claim not result.is_empty()
  claim every shown in result {
    spans.last() is some(span) and shown.is_about(game, span.note)
  }

  clash = Clash { note: spans[spans.size - 1].note }
  note = game.notes[clash.note]
  if note.event is :leaves(name) {
    child = matches.find_child(game.roster, name) else panic("the timeline has checked this name")
    reason = "{who(game.roster[child])} leaves from the field, but no substitution is noted."
    earlier = lines_against(game, spans, child)
    return [Contradiction { line: note.line, reason, earlier, clash }]
  }

  misplaced = misplaced_children(spans)
  if misplaced.is_empty() {
    reason = "These children can't all be where this note puts them."
    earlier = lines_against(game, spans, none)
    return [Contradiction { line: note.line, reason, earlier, clash }]
  }

  misplaced.map(child => explain_misplaced(game, spans, child))
}

// Returns them in the order of their lines.
pub fn find(game: Match, spans: [Span], flawed_notes: [FlawedNote]) -> List<Contradiction> {
  claim are_all_found(result, game, spans, flawed_notes)

  // If there's no clash, nothing is marked as one.
  claim result.all(shown => shown.clash is none) or any at in 0..spans.size { is_clash(spans, at) }

  // Notes that can't all be right are never reconciled in silence.
  claim if result.is_empty() { is_fewest(spans, 0) }

  var found = flawed_notes.map(flawed => Contradiction {
    line: game.notes[flawed.note].line,
    reason: flaw_reason(game.roster, flawed.flaw),
  })

  proof nothing_needs_no_mistakes(spans[..0])
  clashes = clashing_spans(spans, 0, spans.size, 0, bounds.fewest_mistakes(spans))
  for done, at in clashes {
    invariant every flawed in flawed_notes {
      any shown in found { shown.is_about(game, flawed.note) }
    }

    invariant every clash in clashes[..done] {
      any shown in found { shown.is_about(game, spans[clash].note) }
    }

    found.append(explain_clash(game, spans[..=at]))
  }

  found.sorted_by(contradiction => contradiction.line.number)
}
