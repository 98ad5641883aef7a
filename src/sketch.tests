// A short way for tests to write spans and lineups, with a character for each child.
import ./accounts { Lineup, Mark, Seconds, Span }

table mark_of(symbol: u8) -> Mark {
  'F'  => :on_field
  'B'  => :on_bench
  'x'  => :absent
  else => :unseen
}

// In `marks`, F is seen on the field, B is seen on the bench, x is absent and a dot is unseen.
pub fn span(seconds: Seconds, team_size: Size, free_entries: Size, marks: Str) -> Span {
  Span { seconds, team_size, free_entries, marks: marks.bytes.map(mark_of) }
}

// Reads lineups such as "110 101", where 1 is on the field.
pub fn lineups(text: Str) -> List<Lineup> {
  text.words().map(word => word.bytes.map(digit => digit == '1'))
}
