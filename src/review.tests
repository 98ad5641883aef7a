// Plays random matches minute by minute, has a careless volunteer take notes, and compares the
// review of those notes with what really happened.
import random
import ./team_file

const roster_size = 7
const allowed_size = 4

type Pitch {
  rng: random.Rng,
  carelessness: Size,  // the percentage of chances to make a mistake that the volunteer takes
  on: List<Int> = [0, 1, 2, 3],
  bench: List<Int> = [4, 5],  // Child 6 comes late.
  is_watching: Bool = true,
  mistakes: Int = 0,
  text: Text = "team Otters\nsize 4\npromise 50%\n",
  minutes: List<Minute> = [],
}

data Minute { start: Int, on: List<Int>, bench: List<Int> }

fn Pitch.chance(edit self, percent: Int) -> Bool { @rng.below(100) < percent }

fn Pitch.write(edit self, minute: Int, note: Str) { @text += "{minute} {note}\n" }

// What the volunteer writes for a child's shirt.
fn Pitch.shirt(edit self, child: Int) -> Text {
  if @chance(10) { return "?" }
  if not @chance(@carelessness) { return "{child}" }
  @mistakes += 1
  "{(child + 1 + @rng.below(roster_size - 1)) % roster_size}"
}

fn Pitch.write_lineup(edit self, minute: Int) {
  var shirts = List<Text>()
  for child in copy @on { shirts.push(@shirt(child)) }
  @write(minute, "lineup {shirts.join(" ")}")
}

fn Pitch.write_sub(edit self, minute: Int, off: Int, on: Int) {
  written = (@shirt(off), @shirt(on))

  // Writing a substitution backwards counts as two mistakes, even if it has only one number.
  if written == ("?", "{off}") or written == ("{on}", "?") { @mistakes += 1 }
  @write(minute, "sub off {written.0} on {written.1}")
}

// Returns who went off and who came on.
fn Pitch.change(edit self) -> (Int, Int) {
  place = @rng.below(@on.size)
  seat = @rng.below(@bench.size)
  swap(edit @on[place], edit @bench[seat])
  (@bench[seat], @on[place])
}

fn Pitch.play_minute(edit self, minute: Int) {
  if @chance(if @is_watching { 3 } else { 40 }) {
    @write(minute, if @is_watching { "gap" } else { "resume" })
    @is_watching = not @is_watching
  }

  if @chance(25) {
    (off, on) = @change()
    if @is_watching and @chance(3 * @carelessness) {
      @mistakes += 1
    } else if @is_watching {
      @write_sub(minute, off, on)
    }
  }

  if @chance(40) {
    place = @rng.below(@on.size)
    note = "shot {@shirt(@on[place])}"
    @write(minute, note)
  }

  @minutes.push(Minute { start: minute * 60, on: @on, bench: @bench })
}

fn play(seed: u64, carelessness: Size) -> Pitch {
  var pitch = Pitch { rng: random.new(seed), carelessness }
  for child in 0..roster_size { pitch.text += "player {child} Child {child}\n" }
  pitch.text += "match 2026-09-12\n"
  arrival = 1 + pitch.rng.below(9)
  for kickoff in [0, 15] {
    _ = pitch.change()
    pitch.write(kickoff, "start")
    pitch.write_lineup(kickoff)
    for minute in kickoff..kickoff + 10 {
      if minute == arrival {
        pitch.bench.push(6)
        pitch.write(minute, "arrives Child 6")
      }

      pitch.play_minute(minute)
    }

    pitch.write(kickoff + 10, "end")
    if kickoff == 0 { pitch.write(12, "leaves Child {pitch.bench.remove(0)}") }
  }

  pitch
}

fn Pitch.review(self) -> Review { of("file", team_file.parse(@text)[0]) }

fn Review.stretch_at(self, minute: Minute) -> Stretch {
  @stretches.first_where(stretch => stretch.start <= minute.start < stretch.end)
    else panic("every minute of play is in a stretch")
}

fn expect_truth_is_covered(pitch: Pitch, reviewed: Review) {
  for child, standing in reviewed.standings {
    played = 60 * pitch.minutes.count(minute => minute.on.has(child))
    there = 60 * pitch.minutes.count(minute => (minute.on + minute.bench).has(child))
    expect standing.time.least <= played <= standing.time.greatest
    expect standing.available == there
    expect standing.verdict != if 2 * played < there { promise.Verdict.met } else { :short }
  }

  for minute in pitch.minutes {
    stretch = reviewed.stretch_at(minute)
    expect stretch.certain.all(child => minute.on.has(child))
    expect minute.on.all(child => (stretch.certain + stretch.possible).has(child))
  }
}

test "incomplete notes with no mistakes cover the truth, and have no contradictions" (seed: u64) {
  set_time_limit(120s)
  pitch = play(seed, 0)
  reviewed = pitch.review()
  expect reviewed.contradictions.is_empty() and reviewed.mistakes == 0
  expect_truth_is_covered(pitch, reviewed)
}

test "careless notes cover the truth whenever every mistake left a trace" (seed: u64) {
  set_time_limit(120s)
  pitch = play(seed, 4)
  reviewed = pitch.review()
  expect reviewed.mistakes <= pitch.mistakes
  if reviewed.mistakes == pitch.mistakes { expect_truth_is_covered(pitch, reviewed) }
}

test "however bad the notes are, lineups are legal and the trouble is shown" (seed: u64) {
  set_time_limit(120s)
  pitch = play(seed, 30)
  reviewed = pitch.review()
  expect reviewed.mistakes == 0 or not reviewed.contradictions.is_empty()
  expect reviewed.stretches.sum(stretch => stretch.end - stretch.start) == 20 * 60
  for minute in pitch.minutes {
    stretch = reviewed.stretch_at(minute)
    expect stretch.team_size == allowed_size and stretch.certain.size <= allowed_size
    expect (stretch.certain + stretch.possible).all(child => (minute.on + minute.bench).has(child))
  }
}
