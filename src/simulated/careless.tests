// Plays random matches minute by minute, has a careless volunteer take notes, and compares the
// review of those notes with what really happened.
import random
import ../promise
import ../questions
import ../sketch { review_of }
import ./truth { Minute, expect_truth_is_covered, heading, stretch_at }

const roster_size = 7
const allowed_size = 4

type Pitch {
  rng: random.Rng,
  carelessness: Size,  // the percentage of chances to make a mistake that the volunteer takes
  on: List<Int> = [0, 1, 2, 3],
  bench: List<Int> = [4, 5],  // Child 6 comes late.
  is_watching: Bool = true,
  mistakes: Int = 0,
  text: Text,
  minutes: List<Minute> = [],
}

fn Pitch.chance(edit self, percent: Int) -> Bool { @rng.below(100) < percent }

fn Pitch.write(edit self, minute: Int, note: Str) { @text += "{minute} {note}\n" }

// What the volunteer writes for a child's shirt.
fn Pitch.shirt(edit self, child: Int) -> Text {
  if @chance(10) { return "?" }
  if not @chance(@carelessness) { return "{child}" }
  @mistakes += 1
  "{(child + 1 + @rng.below(roster_size - 1)) % roster_size}"
}

fn Pitch.write_lineup(edit self, minute: Int) {
  var shirts = List<Text>()
  for child in copy @on { shirts.push(@shirt(child)) }
  @write(minute, "lineup {shirts.join(" ")}")
}

fn Pitch.write_sub(edit self, minute: Int, off: Int, on: Int) {
  written = (@shirt(off), @shirt(on))

  // Writing a substitution backwards counts as two mistakes, even if it has only one number.
  if written == ("?", "{off}") or written == ("{on}", "?") { @mistakes += 1 }
  @write(minute, "sub off {written.0} on {written.1}")
}

// Returns who went off and who came on.
fn Pitch.change(edit self) -> (Int, Int) {
  place = @rng.below(@on.size)
  seat = @rng.below(@bench.size)
  swap(edit @on[place], edit @bench[seat])
  (@bench[seat], @on[place])
}

fn Pitch.play_minute(edit self, minute: Int) {
  if @chance(if @is_watching { 3 } else { 40 }) {
    @write(minute, if @is_watching { "gap" } else { "resume" })
    @is_watching = not @is_watching
  }

  if @chance(25) {
    (off, on) = @change()
    if @is_watching and @chance(3 * @carelessness) {
      @mistakes += 1
    } else if @is_watching {
      @write_sub(minute, off, on)
    }
  }

  if @chance(40) {
    place = @rng.below(@on.size)
    note = "shot {@shirt(@on[place])}"
    @write(minute, note)
  }

  @minutes.push(Minute { start: minute * 60, on: @on, bench: @bench })
}

fn play(seed: u64, carelessness: Size) -> Pitch {
  var pitch = Pitch {
    rng: random.new(seed),
    carelessness,
    text: heading(roster_size, allowed_size),
  }

  arrival = 1 + pitch.rng.below(9)
  for kickoff in [0, 15] {
    _ = pitch.change()
    pitch.write(kickoff, "start")
    pitch.write_lineup(kickoff)
    for minute in kickoff..kickoff + 10 {
      if minute == arrival {
        pitch.bench.push(6)
        pitch.write(minute, "arrives Child 6")
      }

      pitch.play_minute(minute)
    }

    pitch.write(kickoff + 10, "end")
    if kickoff == 0 { pitch.write(12, "leaves Child {pitch.bench.remove(0)}") }
  }

  pitch
}

test "incomplete notes with no mistakes cover the truth, and have no contradictions" (seed: u64) {
  set_time_limit(120s)
  pitch = play(seed, 0)
  reviewed = review_of(pitch.text)
  expect reviewed.contradictions.is_empty() and reviewed.mistakes == 0
  expect_truth_is_covered(pitch.minutes, reviewed)
}

test "careless notes cover the truth whenever every mistake left a trace" (seed: u64) {
  set_time_limit(120s)
  pitch = play(seed, 4)
  reviewed = review_of(pitch.text)
  expect reviewed.mistakes <= pitch.mistakes
  if reviewed.mistakes == pitch.mistakes { expect_truth_is_covered(pitch.minutes, reviewed) }
}

test "however bad the notes are, lineups are legal and the trouble is shown" (seed: u64) {
  set_time_limit(120s)
  pitch = play(seed, 30)
  reviewed = review_of(pitch.text)
  expect reviewed.mistakes == 0 or not reviewed.contradictions.is_empty()
  expect reviewed.stretches.sum(stretch => stretch.end - stretch.start) == 20 * 60
  for minute in pitch.minutes {
    stretch = stretch_at(reviewed, minute)
    expect stretch.team_size == allowed_size and stretch.certain.size <= allowed_size
    expect (stretch.certain + stretch.possible).all(child => (minute.on + minute.bench).has(child))
  }
}

// The coach truly confirms some runs of minutes, which may overlap and may cross the break. Returns
// each child and minute that they cover.
fn Pitch.confirm_some(edit self) -> List<(Int, Minute)> {
  var covered = List<(Int, Minute)>()
  for _ in 0..8 {
    (child, first) = (@rng.below(roster_size), @rng.below(@minutes.size))
    longest = @minutes[first..].first_items(1 + @rng.below(@minutes.size))
    is_on = longest[0].on.has(child)
    count = longest.find_where(
      minute => not (if is_on { minute.on } else { minute.bench }).has(child)
    ) else longest.size
    if count == 0 { continue }
    covered.append(longest[..count].map(minute => (child, minute)))
    (from, to) = (longest[0].start / 60, longest[count - 1].start / 60 + 1)
    @write(from, "to {to} {if is_on { "played" } else { "sat" }} Child {child}")
  }

  covered
}

test "true confirmations hold however bad the notes are, and add no mistake" (seed: u64) {
  set_time_limit(120s)
  var pitch = play(seed, each(0, 4, 30))
  covered = pitch.confirm_some()
  reviewed = review_of(pitch.text)
  expect reviewed.mistakes <= pitch.mistakes
  if reviewed.mistakes == pitch.mistakes { expect_truth_is_covered(pitch.minutes, reviewed) }
  for (child, minute) in covered {
    stretch = stretch_at(reviewed, minute)
    expect stretch.certain.has(child) == minute.on.has(child) and not stretch.possible.has(child)
  }
}

// The coach truly answers for each minute of the open play.
fn Pitch.answer(edit self, question: questions.Question) {
  for minute in copy @minutes {
    if not question.open.any(open => open.start <= minute.start < open.end) { continue }
    place = if minute.on.has(question.child) { "played" } else { "sat" }
    @write(minute.start / 60, "to {minute.start / 60 + 1} {place} Child {question.child}")
  }
}

test "if the notes are only incomplete, true answers settle a child's verdict" (seed: u64) {
  set_time_limit(120s)
  var pitch = play(seed, 0)
  question = questions.of(review_of(pitch.text)).first() else return
  pitch.answer(question)
  standing = review_of(pitch.text).standings[question.child]
  played = pitch.minutes.filter(minute => minute.on.has(question.child))
  listed = played.count(minute => question.open.any(open => open.start <= minute.start < open.end))
  expect standing.time.least == 60 * played.size and standing.time.greatest == 60 * played.size
  expect standing.verdict
    == if 60 * listed >= question.needed { promise.Verdict.met } else { :short }
}
