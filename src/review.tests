// Plays random matches minute by minute, has a careless volunteer take notes, and compares the
// review of those notes with what really happened.
import random
import ./drawn
import ./questions
import ./referee
import ./sketch { review_of }

const roster_size = 7
const allowed_size = 4

type Pitch {
  rng: random.Rng,
  carelessness: Size,  // the percentage of chances to make a mistake that the volunteer takes
  on: List<Int> = [0, 1, 2, 3],
  bench: List<Int> = [4, 5],  // Child 6 comes late.
  is_watching: Bool = true,
  mistakes: Int = 0,
  text: Text = "team Otters\nsize 4\npromise 50%\n",
  minutes: List<Minute> = [],
}

data Minute { start: Int, on: List<Int>, bench: List<Int> }

fn Pitch.chance(edit self, percent: Int) -> Bool { @rng.below(100) < percent }

fn Pitch.write(edit self, minute: Int, note: Str) { @text += "{minute} {note}\n" }

// What the volunteer writes for a child's shirt.
fn Pitch.shirt(edit self, child: Int) -> Text {
  if @chance(10) { return "?" }
  if not @chance(@carelessness) { return "{child}" }
  @mistakes += 1
  "{(child + 1 + @rng.below(roster_size - 1)) % roster_size}"
}

fn Pitch.write_lineup(edit self, minute: Int) {
  var shirts = List<Text>()
  for child in copy @on { shirts.push(@shirt(child)) }
  @write(minute, "lineup {shirts.join(" ")}")
}

fn Pitch.write_sub(edit self, minute: Int, off: Int, on: Int) {
  written = (@shirt(off), @shirt(on))

  // Writing a substitution backwards counts as two mistakes, even if it has only one number.
  if written == ("?", "{off}") or written == ("{on}", "?") { @mistakes += 1 }
  @write(minute, "sub off {written.0} on {written.1}")
}

// Returns who went off and who came on.
fn Pitch.change(edit self) -> (Int, Int) {
  place = @rng.below(@on.size)
  seat = @rng.below(@bench.size)
  swap(edit @on[place], edit @bench[seat])
  (@bench[seat], @on[place])
}

fn Pitch.play_minute(edit self, minute: Int) {
  if @chance(if @is_watching { 3 } else { 40 }) {
    @write(minute, if @is_watching { "gap" } else { "resume" })
    @is_watching = not @is_watching
  }

  if @chance(25) {
    (off, on) = @change()
    if @is_watching and @chance(3 * @carelessness) {
      @mistakes += 1
    } else if @is_watching {
      @write_sub(minute, off, on)
    }
  }

  if @chance(40) {
    place = @rng.below(@on.size)
    note = "shot {@shirt(@on[place])}"
    @write(minute, note)
  }

  @minutes.push(Minute { start: minute * 60, on: @on, bench: @bench })
}

fn play(seed: u64, carelessness: Size) -> Pitch {
  var pitch = Pitch { rng: random.new(seed), carelessness }
  for child in 0..roster_size { pitch.text += "player {child} Child {child}\n" }
  pitch.text += "match 2026-09-12\n"
  arrival = 1 + pitch.rng.below(9)
  for kickoff in [0, 15] {
    _ = pitch.change()
    pitch.write(kickoff, "start")
    pitch.write_lineup(kickoff)
    for minute in kickoff..kickoff + 10 {
      if minute == arrival {
        pitch.bench.push(6)
        pitch.write(minute, "arrives Child 6")
      }

      pitch.play_minute(minute)
    }

    pitch.write(kickoff + 10, "end")
    if kickoff == 0 { pitch.write(12, "leaves Child {pitch.bench.remove(0)}") }
  }

  pitch
}

fn Review.stretch_at(self, minute: Minute) -> Stretch {
  @stretches.first_where(stretch => stretch.start <= minute.start < stretch.end)
    else panic("every minute of play is in a stretch")
}

fn expect_truth_is_covered(minutes: [Minute], reviewed: Review) {
  for child, standing in reviewed.standings {
    played = 60 * minutes.count(minute => minute.on.has(child))
    there = 60 * minutes.count(minute => (minute.on + minute.bench).has(child))
    expect standing.time.least <= played <= standing.time.greatest
    expect standing.available == there
    expect standing.verdict != if 2 * played < there { promise.Verdict.met } else { :short }
  }

  for minute in minutes {
    stretch = reviewed.stretch_at(minute)
    expect stretch.certain.all(child => minute.on.has(child))
    expect minute.on.all(child => (stretch.certain + stretch.possible).has(child))
  }
}

test "incomplete notes with no mistakes cover the truth, and have no contradictions" (seed: u64) {
  set_time_limit(120s)
  pitch = play(seed, 0)
  reviewed = review_of(pitch.text)
  expect reviewed.contradictions.is_empty() and reviewed.mistakes == 0
  expect_truth_is_covered(pitch.minutes, reviewed)
}

test "careless notes cover the truth whenever every mistake left a trace" (seed: u64) {
  set_time_limit(120s)
  pitch = play(seed, 4)
  reviewed = review_of(pitch.text)
  expect reviewed.mistakes <= pitch.mistakes
  if reviewed.mistakes == pitch.mistakes { expect_truth_is_covered(pitch.minutes, reviewed) }
}

test "however bad the notes are, lineups are legal and the trouble is shown" (seed: u64) {
  set_time_limit(120s)
  pitch = play(seed, 30)
  reviewed = review_of(pitch.text)
  expect reviewed.mistakes == 0 or not reviewed.contradictions.is_empty()
  expect reviewed.stretches.sum(stretch => stretch.end - stretch.start) == 20 * 60
  for minute in pitch.minutes {
    stretch = reviewed.stretch_at(minute)
    expect stretch.team_size == allowed_size and stretch.certain.size <= allowed_size
    expect (stretch.certain + stretch.possible).all(child => (minute.on + minute.bench).has(child))
  }
}

// The coach truly confirms some runs of minutes, which may overlap and may cross the break. Returns
// each child and minute that they cover.
fn Pitch.confirm_some(edit self) -> List<(Int, Minute)> {
  var covered = List<(Int, Minute)>()
  for _ in 0..8 {
    (child, first) = (@rng.below(roster_size), @rng.below(@minutes.size))
    longest = @minutes[first..].first_items(1 + @rng.below(@minutes.size))
    is_on = longest[0].on.has(child)
    count = longest.find_where(
      minute => not (if is_on { minute.on } else { minute.bench }).has(child)
    ) else longest.size
    if count == 0 { continue }
    covered.append(longest[..count].map(minute => (child, minute)))
    (from, to) = (longest[0].start / 60, longest[count - 1].start / 60 + 1)
    @write(from, "to {to} {if is_on { "played" } else { "sat" }} Child {child}")
  }

  covered
}

test "true confirmations hold however bad the notes are, and add no mistake" (seed: u64) {
  set_time_limit(120s)
  var pitch = play(seed, each(0, 4, 30))
  covered = pitch.confirm_some()
  reviewed = review_of(pitch.text)
  expect reviewed.mistakes <= pitch.mistakes
  if reviewed.mistakes == pitch.mistakes { expect_truth_is_covered(pitch.minutes, reviewed) }
  for (child, minute) in covered {
    stretch = reviewed.stretch_at(minute)
    expect stretch.certain.has(child) == minute.on.has(child) and not stretch.possible.has(child)
  }
}

// The coach truly answers for each minute of the open play.
fn Pitch.answer(edit self, question: questions.Question) {
  for minute in copy @minutes {
    if not question.open.any(open => open.start <= minute.start < open.end) { continue }
    place = if minute.on.has(question.child) { "played" } else { "sat" }
    @write(minute.start / 60, "to {minute.start / 60 + 1} {place} Child {question.child}")
  }
}

test "if the notes are only incomplete, true answers settle a child's verdict" (seed: u64) {
  set_time_limit(120s)
  var pitch = play(seed, 0)
  question = questions.of(review_of(pitch.text)).first() else return
  pitch.answer(question)
  standing = review_of(pitch.text).standings[question.child]
  played = pitch.minutes.filter(minute => minute.on.has(question.child))
  listed = played.count(minute => question.open.any(open => open.start <= minute.start < open.end))
  expect standing.time.least == 60 * played.size and standing.time.greatest == 60 * played.size
  expect standing.verdict
    == if 60 * listed >= question.needed { promise.Verdict.met } else { :short }
}

// A half in which the volunteer misses a change of any number of children, and then sees one of
// them score. If the coach changes them back, that's missed too, and a late lineup hides it.
data MissedChange { text: Text, scorer: Int, minutes_played: List<Int> }

fn missed_change(seed: u64, is_changed_back: Bool) -> MissedChange {
  var rng = random.new(seed), squad = List.filled_by(roster_size, child => Int(child))
  rng.shuffle(edit squad)
  size = 2 + rng.below(3)
  count = 1 + rng.below(min(size, roster_size - size))
  (starters, changed) = (squad[..size], squad[count..size + count])
  scorer = squad[size]
  from = 1 + rng.below(10)
  to = if is_changed_back { from + 1 + rng.below(19 - from) } else { 20 }
  goal = from + rng.below(to - from)

  var text = "team Otters\nsize {size}\npromise {rng.below(101)}%\n"
  for child in 0..roster_size { text += "player {child} Child {child}\n" }
  text += "match 2026-09-12\n0 start\n0 lineup {shirts(starters)}\n"
  var minutes_played = List.filled(roster_size, 0)
  for minute in 0..20 {
    on = if from <= minute < to { changed } else { starters }
    for child in on { minutes_played[child] += 1 }
    if minute == goal { text += "{minute} goal {scorer}\n" }
    if rng.below(4) == 0 { text += "{minute} shot {on[rng.below(size)]}\n" }
  }

  if is_changed_back { text += "19 lineup {shirts(starters)}\n" }
  MissedChange { text: text + "20 end\n", scorer, minutes_played }
}

fn MissedChange.falsely_short(self) -> List<Int> {
  standings = review_of(@text).standings
  List.filled_by(roster_size, child => Int(child)).filter(child => {
    standings[child].verdict == :short and 60 * @minutes_played[child] >= standings[child].promised
  })
}

test "a missed change that a goal reveals makes nobody falsely short" (seed: u64) {
  expect missed_change(seed, is_changed_back: false).falsely_short().is_empty()
}

test "a scorer isn't falsely short for going on and off unnoted" (seed: u64) {
  half = missed_change(seed, is_changed_back: true)
  expect not half.falsely_short().has(half.scorer)
}

// A team with few children, who come and go in groups. Its volunteer makes no mistakes.
type ThinSquad {
  rng: random.Rng,
  size: Int,
  there: List<Int> = [],
  on: List<Int> = [],
  notes: List<Text> = [],
  minutes: List<Minute> = [],
}

const thin_roster: List<Int> = [0, 1, 2, 3, 4]

fn without(children: [Int], others: [Int]) -> List<Int> {
  children.filter(child => not others.has(child))
}

fn shirts(children: [Int]) -> Text { children.map(child => "{child}").join(" ") }

// Returns the children whom the coach picks for the empty places.
fn ThinSquad.fill_places(edit self) -> List<Int> {
  var bench = without(@there, @on)
  @rng.shuffle(edit bench)
  bench.truncate(@size - @on.size)
  @on.extend(bench)
  bench
}

// Children come and go at any of these minutes, between which there's no play.
fn ThinSquad.come_and_go(edit self, first: Int, last: Int) {
  var movers = thin_roster.filter(_ => @rng.below(3) == 0)
  @rng.shuffle(edit movers)
  for child in movers {
    verb = if @there.has(child) { "leaves" } else { "arrives" }
    @notes.push("{first + @rng.below(last - first + 1)} {verb} Child {child}")
  }

  @there = without(@there, movers) + without(movers, @there)
  off = without(@on, @there)
  @on = without(@on, off)
  on = @fill_places()
  if not (off.is_empty() or on.is_empty()) {
    @notes.push("{first + @rng.below(last - first + 1)} sub off {shirts(off)} on {shirts(on)}")
  }
}

fn ThinSquad.play(edit self, from: Int, to: Int) {
  for minute in from..to {
    @minutes.push(Minute { start: minute * 60, on: @on, bench: without(@there, @on) })
  }
}

fn thin_match(seed: u64) -> ThinSquad {
  var squad = ThinSquad { rng: random.new(seed), size: 2 + Int(seed % 2) }
  squad.there = thin_roster.filter(_ => squad.rng.below(2) == 0)
  for child in squad.there { squad.notes.push("0 arrives Child {child}") }
  squad.notes.push("0 start")
  if not squad.fill_places().is_empty() { squad.notes.push("0 lineup {shirts(squad.on)}") }
  squad.play(0, 2)
  squad.come_and_go(2, 2)
  squad.play(2, 4)

  squad.notes.push("4 end")
  squad.come_and_go(4, 8)
  has_lineup = squad.rng.below(2) == 0 and not squad.on.is_empty()
  known = if has_lineup { "lineup {shirts(squad.on)}" } else { "same" }
  squad.notes.push("{4 + squad.rng.below(5)} {known}")
  squad.notes.push("8 start")
  squad.play(8, 10)
  squad.come_and_go(10, 10)
  squad.play(10, 12)
  squad.notes.push("12 end")
  for child in without(thin_roster, squad.there) { squad.notes.push("13 arrives Child {child}") }
  squad
}

test "true notes cover the truth, in whatever order children come and go" (seed: u64) {
  squad = thin_match(seed)
  roster = thin_roster.map(child => "player {child} Child {child}\n").join("")
  text = "team Otters\nsize {squad.size}\npromise 50%\n{roster}match 2026-09-12\n"
    + squad.notes.join("\n")
  reviewed = review_of(text)
  expect reviewed.contradictions.is_empty()
  expect_truth_is_covered(squad.minutes, reviewed)
}

test "a change of one unnamed child is allowed for, and shown if it doesn't fit" (seed: u64) {
  sheet = drawn.sheet(seed, each(drawn.Kind.all))
  reviewed = review_of(sheet.text())
  for sub in referee.unnamed_subs(sheet).filter(sub => sub.count == 1) {
    way = referee.best_way_with(sheet, sub)
    does_fit = way?.mistakes == referee.fewest_mistakes(sheet)
    expect does_fit != reviewed.contradictions.any(shown => {
      shown.line.number == sub.entry.line and shown.reason.contains("no room")
    })

    some(best) = way else continue
    for child, standing in reviewed.standings {
      expect standing.time.least <= best.least[child]
      expect best.greatest[child] <= standing.time.greatest
    }
  }
}
