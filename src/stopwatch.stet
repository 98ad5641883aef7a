// Reads and writes times on the match's stopwatch.
import ./accounts { Seconds, seconds_per_day }

// Reads MINUTES or MINUTES:SECONDS.
pub fn parse(text: Str) -> Seconds? {
  (minutes_text, seconds_text) = text.cut(':')
  minutes = try minutes_text.parse_digits(10)
  digits = seconds_text else "00"
  seconds = try digits.parse_digits(10)
  if digits.size != 2 or seconds >= 60 or minutes > seconds_per_day / 60 { return none }
  Seconds.of(minutes * 60 + seconds)
}

// The text is that many seconds, written as minutes, a colon and two digits.
pub spec fn shows(text: [u8], seconds: Int) -> Bool {
  any colon in 0..text.size {
    text[colon] == ':'
      and text.size == colon + 3
      and text[..colon].parse_digits(10) is some(minutes)
      and text[colon + 1..].parse_digits(10) is some(rest)
      and rest < 60
      and 60 * minutes + rest == seconds
  }
}

pub fn format(seconds: Int) -> Text {
  claim if seconds >= 0 { shows(result, seconds) }

  "{seconds / 60}:{(seconds % 60).zero_pad(2)}"
}

test parse {
  "0"                   => 0
  "12"                  => 720
  "12:05"               => 725
  "1440:00"             => 86_400
  "1440:01"             => none
  "9223372036854775807" => none
  "12:5"                => none
  "12:60"               => none
  "12:"                 => none
  "-1"                  => none
  "1:02:03"             => none
}

test "a time reads back as it was written" (seconds: Seconds) {
  expect parse(format(seconds)) == seconds
}
