// The pieces that the reports are made of. They hold other people's text, so each one replaces
// control characters.
import printf
import unicode

pub fn line(text: Str) -> Text { "{printf.replace_control_chars(text.replace("\t", " "))}\n" }

// Lays out a table, indented under its heading.
pub fn columns(rows: [List<Text>], alignments: [unicode.Align]) -> Text {
  unicode.format_table(rows, alignments).lines().map(row => "  {row}\n").join("")
}
