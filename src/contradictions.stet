// Says why each clashing or flawed note can't be taken at its word.
import ./accounts { Span }
import ./causes
import ./clashes { Clash, is_clash }
import ./matches { Child, Match }
import ./notes { Line }
import ./timeline { Flaw, FlawedNote }

pub data Contradiction {
  line: Line,
  reason: Text,
  earlier: List<Line> = [],  // the lines that this one disagrees with
}

pub spec fn Contradiction.is_about(self, game: Match, note: Int) -> Bool {
  0 <= note < game.notes.size and @line == game.notes[note].line
}

// Every flawed note and every clash is among them, and there are no others.
pub spec fn are_all_found(
  found: [Contradiction],
  game: Match,
  spans: [Span],
  flawed_notes: [FlawedNote],
) -> Bool {
  every flawed in flawed_notes {
    any shown in found { shown.is_about(game, flawed.note) }
  }
    and every at, span in spans {
      if is_clash(spans, at) {
        any shown in found { shown.is_about(game, span.note) }
      }
    }
    and every shown in found {
      any flawed in flawed_notes { shown.is_about(game, flawed.note) }
        or any at, span in spans { is_clash(spans, at) and shown.is_about(game, span.note) }
    }
}

fn who(child: Child) -> Text { "#{child.shirt} {child.name}" }

fn flaw_reason(roster: [Child], flaw: Flaw) -> Text {
  match flaw {
    :not_on_roster(shirt) => "Nobody wears #{shirt}, so this could have been anyone."
    :not_there(child) => "{who(roster[child])} wasn't there, so this could have been anyone."
    :named_twice(child) => "{who(roster[child])} is named twice."
    :too_many(named, team_size) => "This puts {named} on the field, in a team of {team_size}."
    :too_many_benched(named, spare) => "This puts {named} on the bench, with {spare} to spare."
    :no_room(count) =>
      "The other notes leave no room to change {count.with_noun("child", "children")} here, "
        + "so this part of the match is read as a gap."
    :outside_play => "This isn't during play, so it's left out."
  }
}

fn clash_reason(roster: [Child], kind: clashes.Kind) -> Text {
  match kind {
    :needs_on_field(child) =>
      "This needs {who(roster[child])} on the field, but the earlier notes point to the bench."
    :needs_on_bench(child) =>
      "This needs {who(roster[child])} on the bench, but the earlier notes point to the field."
    :no_spare(child) =>
      "{who(roster[child])} can't be on the bench when there are no spare players."
    :leaves_from_field(child) =>
      "{who(roster[child])} leaves from the field, but no substitution is noted."
    :together => "These children can't all be where this note puts them."
  }
}

// Returns them in the order of their lines.
pub fn list(
  game: Match,
  spans: [Span],
  clashing: [Clash],
  flawed_notes: [FlawedNote],
) -> List<Contradiction> {
  proved require clashes.are_all_found(clashing, spans)
  claim are_all_found(result, game, spans, flawed_notes)
  claim if result.is_empty() { clashing.is_empty() and flawed_notes.is_empty() }

  of_flaws = flawed_notes.map(flawed => Contradiction {
    line: game.notes[flawed.note].line,
    reason: flaw_reason(game.roster, flawed.flaw),
  })

  of_clashes = clashing.map(clash => Contradiction {
    line: game.notes[clash.note].line,
    reason: clash_reason(game.roster, clash.kind),
    earlier: causes.of(game, spans, clash),
  })

  (of_flaws + of_clashes).sorted_by(contradiction => contradiction.line.number)
}
