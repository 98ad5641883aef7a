// Plays matches for a team with few children, who come and go in groups. Its volunteer makes no
// mistakes.
import random
import ../sketch { review_of }
import ./truth { Minute, expect_truth_is_covered, heading, shirts }

type ThinSquad {
  rng: random.Rng,
  size: Int,
  there: List<Int> = [],
  on: List<Int> = [],
  notes: List<Text> = [],
  minutes: List<Minute> = [],
}

const thin_roster: List<Int> = [0, 1, 2, 3, 4]

fn without(children: [Int], others: [Int]) -> List<Int> {
  children.filter(child => not others.has(child))
}

// Returns the children whom the coach picks for the empty places.
fn ThinSquad.fill_places(edit self) -> List<Int> {
  var bench = without(@there, @on)
  @rng.shuffle(edit bench)
  bench.truncate(@size - @on.size)
  @on.extend(bench)
  bench
}

// Children come and go at any of these minutes, between which there's no play.
fn ThinSquad.come_and_go(edit self, first: Int, last: Int) {
  var movers = thin_roster.filter(_ => @rng.below(3) == 0)
  @rng.shuffle(edit movers)
  for child in movers {
    verb = if @there.has(child) { "leaves" } else { "arrives" }
    @notes.push("{first + @rng.below(last - first + 1)} {verb} Child {child}")
  }

  @there = without(@there, movers) + without(movers, @there)
  off = without(@on, @there)
  @on = without(@on, off)
  on = @fill_places()
  if not (off.is_empty() or on.is_empty()) {
    @notes.push("{first + @rng.below(last - first + 1)} sub off {shirts(off)} on {shirts(on)}")
  }
}

fn ThinSquad.play(edit self, from: Int, to: Int) {
  for minute in from..to {
    @minutes.push(Minute { start: minute * 60, on: @on, bench: without(@there, @on) })
  }
}

fn thin_match(seed: u64) -> ThinSquad {
  var squad = ThinSquad { rng: random.new(seed), size: 2 + Int(seed % 2) }
  squad.there = thin_roster.filter(_ => squad.rng.below(2) == 0)
  for child in squad.there { squad.notes.push("0 arrives Child {child}") }
  squad.notes.push("0 start")
  if not squad.fill_places().is_empty() { squad.notes.push("0 lineup {shirts(squad.on)}") }
  squad.play(0, 2)
  squad.come_and_go(2, 2)
  squad.play(2, 4)

  squad.notes.push("4 end")
  squad.come_and_go(4, 8)
  has_lineup = squad.rng.below(2) == 0 and not squad.on.is_empty()
  known = if has_lineup { "lineup {shirts(squad.on)}" } else { "same" }
  squad.notes.push("{4 + squad.rng.below(5)} {known}")
  squad.notes.push("8 start")
  squad.play(8, 10)
  squad.come_and_go(10, 10)
  squad.play(10, 12)
  squad.notes.push("12 end")
  for child in without(thin_roster, squad.there) { squad.notes.push("13 arrives Child {child}") }
  squad
}

test "true notes cover the truth, in whatever order children come and go" (seed: u64) {
  squad = thin_match(seed)
  reviewed = review_of(heading(thin_roster.size, squad.size) + squad.notes.join("\n"))
  expect reviewed.contradictions.is_empty()
  expect_truth_is_covered(squad.minutes, reviewed)
}
