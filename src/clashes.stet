// Finds the notes that clash with the earlier ones.
//
// A note clashes if it takes more mistakes to explain the match up to that note than up to the one
// before. So each mistake is found once, where it first shows.
part proofs/clashes

import ./accounts { Lineup, Mark, Span, is_allowed, is_fewest, mistakes_in }
import ./bounds
import ./matches { Match }

pub type Kind =
  | needs_on_field(child: Size)
  | needs_on_bench(child: Size)
  | no_spare(child: Size)  // everyone who's there has to play
  | leaves_from_field(child: Size)
  | together  // no one child's place is enough to cause it

// A span has a clash for each child whom it misplaces, or else just one.
pub data Clash { span: Size, note: Size, kind: Kind }

// It takes more mistakes to explain the spans up to this one than those before it.
pub spec fn is_clash(spans: [Span], at: Int) -> Bool {
  0 <= at < spans.size and any before: Int {
    any after: Int {
      is_fewest(spans[..at], before) and is_fewest(spans[..at + 1], after) and before < after
    }
  }
}

// Every span that clashes is among them, and there are no others.
pub spec fn are_all_found(found: [Clash], spans: [Span]) -> Bool {
  every clash in found {
    is_clash(spans, clash.span) and clash.note == spans[clash.span].note
  }
    and every at in 0..spans.size {
      if is_clash(spans, at) {
        any clash in found { clash.span == at }
      }
    }
}

// The spans in `from..to` that raise the fewest mistakes, given that number before and after them.
fn clashing_spans(spans: [Span], from: Size, to: Size, before: Int, after: Int) -> List<Size> {
  proved require from <= to <= spans.size
  proved require is_fewest(spans[..from], before) and is_fewest(spans[..to], after)
  claim every at in result { from <= at < to and is_clash(spans, at) }
  claim every at in from..to {
    if is_clash(spans, at) { result.has(at) }
  }

  claim result.is_empty() == (before == after)

  proof mistakes_only_grow(spans, from, to, before, after)
  if before == after {
    prove every at in from..to { not is_clash(spans, at) } by {
      no_clash_between(spans, from, to, before, at)
    }

    return []
  }

  if to == from + 1 { return [from] }
  middle = (from + to) / 2
  between = bounds.fewest_mistakes(spans[..middle])
  clashing_spans(spans, from, middle, before, between)
    + clashing_spans(spans, middle, to, between, after)
}

pub fn is_sighting(mark: Mark) -> Bool { mark is :on_field | :on_bench }

pub fn without_sightings(marks: [Mark]) -> List<Mark> {
  marks.map(mark => if is_sighting(mark) { Mark.unseen } else { mark })
}

// Leaves out the last span's sightings of everyone but `child`.
pub fn only_about(spans: [Span], child: Size) -> List<Span> {
  at = spans.size - 1
  var trial = copy spans
  trial[at].marks = without_sightings(spans[at].marks)
  trial[at].marks[child] = spans[at].marks[child]
  trial
}

// The children whose sighting in the last span would be enough to cause its clash.
fn misplaced_children(spans: [Span]) -> List<Size> {
  marks = spans[spans.size - 1].marks
  var sighted = List<Size>()
  for child, mark in marks {
    if is_sighting(mark) { sighted.push(child) }
  }

  if sighted.size == 1 { return sighted }
  before = bounds.fewest_mistakes(spans[..spans.size - 1])
  sighted.filter(child => bounds.fewest_mistakes(only_about(spans, child)) > before)
}

// The ways in which the last span clashes with those before it.
fn kinds_of_clash(game: Match, spans: [Span]) -> List<Kind> {
  claim not result.is_empty()

  span = spans[spans.size - 1]
  if game.notes[span.note].event is :leaves(name) {
    child = matches.find_child(game.roster, name) else panic("the timeline has checked this name")
    return [:leaves_from_field(child)]
  }

  misplaced = misplaced_children(spans)
  if misplaced.is_empty() { return [:together] }
  has_spare = span.marks.count(mark => mark != :absent) != span.team_size
  misplaced.map(child => {
    if not has_spare { return Kind.no_spare(child) }
    if span.marks[child] == :on_field {
      Kind.needs_on_field(child)
    } else {
      Kind.needs_on_bench(child)
    }
  })
}

// Returns them in the order of their spans.
pub fn find(game: Match, spans: [Span]) -> List<Clash> {
  claim are_all_found(result, spans)
  claim result.is_empty() or any at in 0..spans.size { is_clash(spans, at) }

  // Notes that can't all be right are never reconciled in silence.
  claim if result.is_empty() { is_fewest(spans, 0) }

  proof nothing_needs_no_mistakes(spans[..0])
  clashing = clashing_spans(spans, 0, spans.size, 0, bounds.fewest_mistakes(spans))
  var found = List<Clash>()
  for done, at in clashing {
    invariant every earlier in clashing[..done] {
      any clash in found { clash.span == earlier }
    }

    kinds = kinds_of_clash(game, spans[..=at])
    found.append(kinds.map(kind => Clash { span: at, note: spans[at].note, kind }))
  }

  found
}
