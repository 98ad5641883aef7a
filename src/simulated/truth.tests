// Helpers for the tests in this folder, which play matches and so know what really happened.
import ../lineups { Stretch }
import ../promise
import ../review { Review }

// The lines above a match's notes, for a roster in which Child n wears #n.
pub fn heading(roster_size: Int, size: Int, percent: Int = 50) -> Text {
  roster = List.filled_by(roster_size, child => "player {child} Child {child}\n").join("")
  "team Otters\nsize {size}\npromise {percent}%\n{roster}match 2026-09-12\n"
}

pub fn shirts(children: [Int]) -> Text { children.map(child => "{child}").join(" ") }

// Who was on the field and on the bench for the minute from second `start`.
pub data Minute { start: Int, on: List<Int>, bench: List<Int> }

pub fn stretch_at(reviewed: Review, minute: Minute) -> Stretch {
  reviewed.stretches.first_where(stretch => stretch.start <= minute.start < stretch.end)
    else panic("every minute of play is in a stretch")
}

// The promise has to be 50%.
pub fn expect_truth_is_covered(minutes: [Minute], reviewed: Review) {
  for child, standing in reviewed.standings {
    played = 60 * minutes.count(minute => minute.on.has(child))
    there = 60 * minutes.count(minute => (minute.on + minute.bench).has(child))
    expect standing.time.least <= played <= standing.time.greatest
    expect standing.available == there
    expect standing.verdict != if 2 * played < there { promise.Verdict.met } else { :short }
  }

  for minute in minutes {
    stretch = stretch_at(reviewed, minute)
    expect stretch.certain.all(child => minute.on.has(child))
    expect minute.on.all(child => (stretch.certain + stretch.possible).has(child))
  }
}
