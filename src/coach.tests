// Adds confirmations to drawn matches. They're random too, so they often disagree with the notes.
import random
import ./drawn
import ./referee
import ./sheets { Sheet, everyone, seconds_per_tick }

// Adds a confirmation within one half, whether or not it can be obeyed.
pub fn with_any_answer(sheet: Sheet, edit rng: random.Rng) -> Sheet {
  half = sheet.halves()[rng.below(2)]
  (kickoff, end) = (half.start.time, half.end.time)
  from = kickoff + seconds_per_tick * rng.below((end - kickoff) / seconds_per_tick)
  until = end - seconds_per_tick * rng.below((end - from) / seconds_per_tick)
  sheet.with_last_at(from, :confirmed(rng.below(everyone.size), rng.below(2) == 0, until))
}

// Adds only confirmations that can be obeyed.
pub fn answered(sheet: Sheet, seed: u64) -> Sheet {
  var rng = random.new(~seed), kept = copy sheet
  for _ in 0..2 + rng.below(10) {
    trial = with_any_answer(kept, edit rng)
    if referee.can_obey(trial) { kept = trial }
  }

  kept
}

pub fn sheet(seed: u64) -> Sheet { answered(drawn.sheet(seed), seed) }

pub fn busy_sheet(seed: u64) -> Sheet { answered(drawn.sheet(seed, is_busy: true), seed) }

pub fn steadied_sheet(seed: u64) -> Sheet { answered(drawn.steadied(drawn.sheet(seed)), seed) }
