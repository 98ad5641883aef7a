// The text that several reports have in common.
import ./layout
import ./matches { Match }
import ./notes { Line }
import ./review { Review }

// The line that names a match.
pub fn title(game: Match) -> Text { layout.line("{game.team}, {game.label()}") }

pub fn quotation(reviewed: Review, line: Line) -> Text {
  layout.line("  {reviewed.file_name}:{line.number}: {line.text}")
}

// Quotes each contradictory line, with why it's wrong and the lines that it disagrees with.
pub fn contradiction_list(reviewed: Review) -> Text {
  var text = "", quoted = 0
  for contradiction in reviewed.contradictions {
    line = contradiction.line
    if line.number != quoted { text += quotation(reviewed, line) }
    quoted = line.number
    text += layout.line("    {contradiction.reason}")
    for earlier in contradiction.earlier {
      text += layout.line("      See line {earlier.number}: {earlier.text}")
    }
  }

  text
}
