// The list of what to ask the coach.
import cores
import ./layout
import ./questions { Question }
import ./report_parts
import ./review { Review }
import ./stopwatch

fn question_text(reviewed: Review, question: Question) -> Text {
  child = reviewed.game.roster[question.child]
  is_doubtful = reviewed.standings[question.child].verdict is :doubtful(_)
  var text = layout.line(
    "  #{child.shirt} {child.name} is {if is_doubtful { "doubtful" } else { "unclear" }}, "
      + "and needs {stopwatch.format(question.needed)} of this play:"
  )
  for play in question.open {
    text += layout.line("    {stopwatch.format(play.start)} to {stopwatch.format(play.end)}")
  }

  text
}

fn match_text(reviewed: Review) -> Text? {
  asked = questions.of(reviewed)
  if asked.is_empty() { return none }
  report_parts.title(reviewed.game)
    + asked.map(question => question_text(reviewed, question)).join("")
}

pub fn render(reviews: [Review]) -> Text {
  parts = cores.map(reviews, reviewed => match_text(reviewed)).filter_map(text => text)
  if parts.is_empty() { "Nothing to ask.\n" } else { parts.join("\n") }
}
