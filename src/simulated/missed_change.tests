// Plays a half in which the volunteer misses a change of any number of children, and then sees one
// of them score. If the coach changes them back, that's missed too, and a late lineup hides it.
import random
import ../sketch { review_of }
import ./truth { heading, shirts }

const roster_size = 7

data MissedChange { text: Text, scorer: Int, minutes_played: List<Int> }

fn missed_change(seed: u64, is_changed_back: Bool) -> MissedChange {
  var rng = random.new(seed), squad = List.filled_by(roster_size, child => Int(child))
  rng.shuffle(edit squad)
  size = 2 + rng.below(3)
  count = 1 + rng.below(min(size, roster_size - size))
  (starters, changed) = (squad[..size], squad[count..size + count])
  scorer = squad[size]
  from = 1 + rng.below(10)
  to = if is_changed_back { from + 1 + rng.below(19 - from) } else { 20 }
  goal = from + rng.below(to - from)

  var text = heading(roster_size, size, rng.below(101)) + "0 start\n0 lineup {shirts(starters)}\n"
  var minutes_played = List.filled(roster_size, 0)
  for minute in 0..20 {
    on = if from <= minute < to { changed } else { starters }
    for child in on { minutes_played[child] += 1 }
    if minute == goal { text += "{minute} goal {scorer}\n" }
    if rng.below(4) == 0 { text += "{minute} shot {on[rng.below(size)]}\n" }
  }

  if is_changed_back { text += "19 lineup {shirts(starters)}\n" }
  MissedChange { text: text + "20 end\n", scorer, minutes_played }
}

fn MissedChange.falsely_short(self) -> List<Int> {
  standings = review_of(@text).standings
  List.filled_by(roster_size, child => Int(child)).filter(child => {
    standings[child].verdict == :short and 60 * @minutes_played[child] >= standings[child].promised
  })
}

test "a missed change that a goal reveals makes nobody falsely short" (seed: u64) {
  expect missed_change(seed, is_changed_back: false).falsely_short().is_empty()
}

test "a scorer isn't falsely short for going on and off unnoted" (seed: u64) {
  half = missed_change(seed, is_changed_back: true)
  expect not half.falsely_short().has(half.scorer)
}
