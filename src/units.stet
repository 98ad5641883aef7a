// Writes an amount of playing time, either exactly or in whole minutes.
import ./stopwatch

pub type Unit = seconds | whole_minutes

// A lower bound is only still true if it's rounded down, and an upper bound if it's rounded up.
pub type Rounding = down | up

// The text is that many seconds, or else whole minutes that are less than one away, on that side.
pub spec fn shows(text: [u8], seconds: Int, unit: Unit, rounding: Rounding) -> Bool {
  match unit {
    :seconds => stopwatch.shows(text, seconds)
    :whole_minutes => text.parse_digits(10) is some(minutes) and match rounding {
      :down => seconds - 60 < 60 * minutes <= seconds
      :up => seconds <= 60 * minutes < seconds + 60
    }
  }
}

// A time for a column, as in 16:00 or 16.
pub fn Unit.figure(self, seconds: Int, rounding: Rounding) -> Text {
  claim if seconds >= 0 { shows(result, seconds, self, rounding) }

  if self == :seconds { return stopwatch.format(seconds) }
  minutes = if rounding == :down { seconds / 60 } else { seconds.ceil_div(60) }
  "{minutes}"
}

pub spec fn shows_phrase(text: [u8], seconds: Int, unit: Unit, rounding: Rounding) -> Bool {
  match unit {
    :seconds => shows(text, seconds, unit, rounding)
    :whole_minutes =>
      text.strip_suffix(" min") is some(figure) and shows(figure, seconds, unit, rounding)
  }
}

// In whichever unit it's written, the phrase is some time, and no more than that many seconds.
pub spec fn shows_some_of(text: [u8], seconds: Int) -> Bool {
  (seconds > 0 and stopwatch.shows(text, seconds))
    or (text.strip_suffix(" min") is some(figure)
      and figure.parse_digits(10) is some(minutes)
      and 0 < 60 * minutes <= seconds)
}

// A time for a sentence, as in 16:00 or 16 min.
pub fn Unit.phrase(self, seconds: Int, rounding: Rounding) -> Text {
  claim if seconds >= 0 { shows_phrase(result, seconds, self, rounding) }

  figure = @figure(seconds, rounding)
  if self == :seconds { figure } else { "{figure} min" }
}

test Unit.figure {
  :seconds, 961, :down       => "16:01"
  :seconds, 961, :up         => "16:01"
  :whole_minutes, 0, :up     => "0"
  :whole_minutes, 959, :down => "15"
  :whole_minutes, 960, :down => "16"
  :whole_minutes, 960, :up   => "16"
  :whole_minutes, 961, :up   => "17"
}
