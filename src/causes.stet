// Finds the earlier lines to quote beside a clash, by trying which of them it can do without.
import ./accounts { Span }
import ./bounds
import ./clashes { Clash, is_sighting, only_about, without_sightings }
import ./matches { Match }
import ./notes { Line }

// Whether a span names nobody, and has the same team to pick from as the one before it.
fn is_blank(span: Span, previous: Span) -> Bool {
  span.team_size == previous.team_size
    and span.marks == without_sightings(previous.marks)
    and span.confirmed == previous.confirmed
}

// Whether the last span still clashes if the earlier numbers and confirmations are ignored, apart
// from those in the `believed` notes.
fn clashes_with(game: Match, spans: [Span], believed: [Size]) -> Bool {
  own_note = spans[spans.size - 1].note
  lines = (believed + [own_note]).map(note => game.notes[note].line.number)
  var trial = List<Span>()
  for written in spans {
    is_believed = written.note == own_note or believed.has(written.note)
    marks = if is_believed { written.marks } else { without_sightings(written.marks) }
    confirmed = written.confirmed.filter(place => lines.has(place.line_number))
    span = Span { ..written, marks, confirmed }

    // These two cases keep the search small. Nothing from before a whole new lineup bears on the
    // last span, and a run of blank spans allows the same as one with all of their free entries.
    if span.free_entries >= span.team_size { trial.clear() }
    if trial is [.., earlier, latest] and is_blank(latest, earlier) and is_blank(span, latest) {
      trial[trial.size - 1].free_entries += span.free_entries
    } else {
      trial.push(span)
    }
  }

  mistakes = bounds.fewest_mistakes(trial)
  mistakes > 0 and mistakes > bounds.fewest_mistakes(trial[..trial.size - 1])
}

// Each try costs a search. Most clashes take only the last note or two, so the first try is that
// small, and the tries grow quickly so that a cause far back takes only a few more. Any numbers
// would find a cause with no line to spare, but where there are several, others may find another.
const first_try = 2
const growth_per_try = 4

// The latest of the `suspects` that are enough to cause the last span's clash.
fn recent_enough(game: Match, spans: [Span], suspects: [Size]) -> List<Size> {
  var count = first_try
  while count < suspects.size and not clashes_with(game, spans, suspects.last_items(count)) {
    count *= growth_per_try
  }

  copy suspects.last_items(count)
}

// Drops the `suspects` that the last span's clash doesn't need, oldest first. They go in long runs
// at first, since most have nothing to do with it.
fn needed_among(game: Match, spans: [Span], suspects: [Size]) -> List<Size> {
  var needed = copy suspects, run = max(suspects.size, 1)
  loop {
    count = needed.size
    var at = 0
    while at < needed.size {
      fewer = needed[..at] + needed[min(at + run, needed.size)..]
      if clashes_with(game, spans, fewer) { needed = fewer } else { at += run }
    }

    if run == 1 and (needed.size == count or needed.is_empty()) { return needed }
    run = min(run, max(needed.size, 1)).ceil_div(2)
  }
}

// The latest arrival of each latecomer that the last span puts on the field, or else of them all.
fn late_arrivals(game: Match, spans: [Span]) -> List<Size> {
  var arrivals = List<Size>(), of_players = List<Size>()
  for child, mark in spans[spans.size - 1].marks {
    if mark == :absent { continue }
    last_away = spans.last_where(span => span.marks[child] == :absent) else continue
    moves = game.comings_and_goings(child)
    wait = game.notes[last_away.note..].find_where(note => {
      note.event is :arrives(_) and moves.has(note)
    }) else panic("a child who was away and is there has arrived")

    arrivals.push(last_away.note + wait)
    if mark == :on_field { of_players.push(last_away.note + wait) }
  }

  if of_players.is_empty() { arrivals } else { of_players }
}

// The earlier lines that are enough to cause the last span's clash, with none to spare. The last
// line that placed `child` is preferred, if it's enough.
fn lines_against(game: Match, spans: [Span], child: Size?) -> List<Line> {
  last = spans[spans.size - 1]
  sightings = spans.filter(span => span.note != last.note and span.marks.any(is_sighting))
  var suspects = sightings.map(span => span.note)
  suspects.dedup()
  latest = sightings.last_where(span => {
    child is some(placed)
      and (is_sighting(span.marks[placed]) or game.notes[span.note].event is :lineup(_))
  })

  if latest is some(span) and clashes_with(game, spans, [span.note]) {
    suspects = [span.note]
  } else {
    suspects = recent_enough(game, spans, suspects)
  }

  var needed = needed_among(game, spans, suspects)

  // If it takes no earlier number, then the note is impossible by itself, or else it overlooks that
  // someone came late.
  if needed.is_empty()
      and not clashes_with(game, [Span { ..last, free_entries: last.team_size }], []) {
    needed = late_arrivals(game, spans)
  }

  needed.sorted().map(note => game.notes[note].line)
}

// The earlier lines that a clash disagrees with.
pub fn of(game: Match, spans: [Span], clash: Clash) -> List<Line> {
  so_far = spans[..=clash.span]
  match clash.kind {
    :needs_on_field(child) | :needs_on_bench(child) =>
      lines_against(game, only_about(so_far, child), child)
    :no_spare(_) => []
    :leaves_from_field(child) => lines_against(game, so_far, child)
    :together => lines_against(game, so_far, none)
  }
}
