// Writes an amount of playing time, either exactly or in whole minutes.
import ./stopwatch

pub type Unit = seconds | whole_minutes

pub type Rounding = down | up

// A lower bound is only still true if it's rounded down, and an upper bound if it's rounded up. A
// promised time goes up too, so that a short child's greatest time is never printed above it.
pub table Measure | rounding: Rounding {
  least           | :down
  greatest        | :up
  promised        | :up
}

// The text is that many seconds, or else whole minutes that are less than one away, on that side.
pub spec fn shows(text: [u8], seconds: Int, unit: Unit, rounding: Rounding) -> Bool {
  match unit {
    :seconds => stopwatch.shows(text, seconds)
    :whole_minutes => text.parse_digits(10) is some(minutes) and match rounding {
      :down => seconds - 60 < 60 * minutes <= seconds
      :up => seconds <= 60 * minutes < seconds + 60
    }
  }
}

// A time for a column, as in 16:00 or 16.
pub fn Unit.figure(self, measure: Measure, seconds: Int) -> Text {
  claim if seconds >= 0 { shows(result, seconds, self, measure.rounding) }

  if self == :seconds { return stopwatch.format(seconds) }
  minutes = if measure.rounding == :down { seconds / 60 } else { seconds.ceil_div(60) }
  "{minutes}"
}

pub spec fn shows_phrase(text: [u8], seconds: Int, unit: Unit, rounding: Rounding) -> Bool {
  match unit {
    :seconds => shows(text, seconds, unit, rounding)
    :whole_minutes =>
      text.strip_suffix(" min") is some(figure) and shows(figure, seconds, unit, rounding)
  }
}

// In whichever unit it's written, the phrase is some time, and no more than that many seconds.
pub spec fn shows_some_of(text: [u8], seconds: Int) -> Bool {
  (seconds > 0 and stopwatch.shows(text, seconds))
    or (text.strip_suffix(" min") is some(figure)
      and figure.parse_digits(10) is some(minutes)
      and 0 < 60 * minutes <= seconds)
}

// A time for a sentence, as in 16:00 or 16 min.
pub fn Unit.phrase(self, measure: Measure, seconds: Int) -> Text {
  claim if seconds >= 0 { shows_phrase(result, seconds, self, measure.rounding) }

  figure = @figure(measure, seconds)
  if self == :seconds { figure } else { "{figure} min" }
}

// The least that a child is short by, for a sentence. Under a minute it keeps its seconds, since it
// would be rounded down to nothing.
pub fn Unit.shortfall(self, seconds: Int) -> Text {
  unit: Unit = if seconds < 60 { :seconds } else { self }
  unit.phrase(:least, seconds)
}

test Unit.figure {
  :seconds, :least, 961          => "16:01"
  :seconds, :greatest, 961       => "16:01"
  :whole_minutes, :greatest, 0   => "0"
  :whole_minutes, :least, 959    => "15"
  :whole_minutes, :least, 960    => "16"
  :whole_minutes, :greatest, 960 => "16"
  :whole_minutes, :greatest, 961 => "17"
  :whole_minutes, :promised, 961 => "17"
}

test Unit.shortfall {
  :seconds, 119       => "1:59"
  :whole_minutes, 59  => "0:59"
  :whole_minutes, 60  => "1 min"
  :whole_minutes, 119 => "1 min"
}
