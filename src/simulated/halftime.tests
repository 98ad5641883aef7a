// Plays matches in which a lot happens at halftime, and has a volunteer note it truly but in any
// order. Then it compares the review with what really happened.
import random
import ../drawn
import ../referee
import ../sheets { Entry, Happening, Sheet, everyone, unknown }
import ../sketch { review_of }

const half = 20 * 60

type Halftime {
  rng: random.Rng,
  is_vague: Bool,  // whether the volunteer misses some numbers
  // whether the team plays the first half with fewer, and then gets them back
  is_short_handed: Bool,
  on: List<Int>,
  bench: List<Int>,
  earlier: List<List<Int>> = [],  // the lineup before each substitution
  notes: List<Happening> = [],    // from the `end` to the last note at the time of the `start`
}

fn Halftime.chance(edit self, one_in: Int) -> Bool { @rng.below(one_in) == 0 }

fn Halftime.shirts(edit self, children: [Int]) -> List<Int> {
  children.map(child => if @is_vague and @chance(3) { unknown } else { child })
}

fn Halftime.substitute(edit self) {
  (place, seat) = (@rng.below(@on.size), @rng.below(@bench.size))
  @earlier.push(@on)
  swap(edit @on[place], edit @bench[seat])
  (off, on) = (@shirts([@bench[seat]]), @shirts([@on[place]]))

  // With a place to fill, leaving out the `off` would say that nobody came off.
  @notes.push(:sub(if @is_vague and not @is_short_handed and @chance(3) { [] } else { off }, on))
}

// Some children take the empty places, and nobody comes off.
fn Halftime.fill(edit self, count: Int) {
  @rng.shuffle(edit @bench)
  coming = @bench.split_off(@bench.size - count)
  @earlier.push(@on)
  @on.extend(coming)
  on = @shirts(coming)
  @notes.push(:sub([], on))
}

fn Halftime.make_changes(edit self, size: Int) {
  while @notes.is_empty() or @on.size < size or @chance(2) {
    if @on.size < size and @chance(2) {
      @fill(1 + @rng.below(size - @on.size))
    } else if @bench.is_empty() {
      return
    } else {
      @substitute()
    }
  }
}

// Writes a note anywhere from position `first` up to the kickoff, and returns where.
fn Halftime.write_in_break(edit self, take note: Happening, first: Int = 0) -> Int {
  kickoff = @notes.find(:start) else panic("the kickoff is noted first")
  at = first + @rng.below(kickoff - first + 1)
  @notes.insert(at, note)
  at
}

// Anyone may go, but those who are about to play come back.
fn Halftime.come_and_go(edit self) {
  for child in @on + @bench {
    if not @chance(3) { continue }
    at = @write_in_break(:leaves(child))
    if @on.has(child) or @chance(3) { _ = @write_in_break(:arrives(child), at + 1) }
  }
}

// Notes some who'll start the next half, or sit it out. If every number is caught, it may instead
// be the children of that moment, since the later substitutions name all who differ.
fn Halftime.look(edit self) {
  at = @write_in_break(:lineup([]))
  done = @notes[..at].count(note => note is :sub(_, _))
  is_last = done == @earlier.size
  on = if is_last or @is_vague or @chance(2) { copy @on } else { copy @earlier[done] }

  // Once the substitutions are over, nobody writes about a child who has gone home.
  benched = (@on + @bench).filter(child => {
    not on.has(child) and not (is_last and @notes[..at].has(:leaves(child)))
  })

  note: Happening = if benched.is_empty() or @chance(2) {
    :lineup(@shirts(on))
  } else {
    :bench(@shirts(benched.first_items(1 + @rng.below(benched.size))))
  }

  @notes[at] = note
}

// The coach changes any number of children, and only a lineup shows it.
fn Halftime.reshuffle(edit self) {
  var squad = @on + @bench
  @rng.shuffle(edit squad)
  @bench = squad.split_off(@on.size)
  @on = squad
  at = @notes.size - Int(@notes.last() is some(:start) and @chance(2))
  @notes.insert(at, :lineup(@shirts(copy @on)))
}

// The notes, and who really played each half.
data Played { sheet: Sheet, halves: List<List<Int>>, is_vague: Bool }

fn play(seed: u64) -> Played {
  var rng = random.new(seed), squad = copy everyone
  rng.shuffle(edit squad)
  size = 2 + rng.below(2)
  places = if rng.below(3) == 0 { 1 + rng.below(size - 1) } else { size }
  count = max(size, places + 1 + rng.below(squad.size - places))
  (starters, bench) = (copy squad[..places], copy squad[places..count])
  (is_vague, is_short_handed) = (rng.below(2) == 0, places < size)
  var halftime = Halftime { rng, is_vague, is_short_handed, on: starters, bench }
  first_half: List<Happening> = [:players(places), :start, :lineup(halftime.shirts(starters)), :end]

  halftime.make_changes(size)
  kickoff = if halftime.chance(3) {
    halftime.rng.below(halftime.notes.size)
  } else {
    halftime.notes.size
  }

  halftime.notes.insert(kickoff, :start)
  if is_short_handed { _ = halftime.write_in_break(:players(size)) }
  if halftime.chance(4) {
    halftime.reshuffle()
    halftime.come_and_go()
  } else {
    if halftime.chance(2) { _ = halftime.write_in_break(:same) }
    halftime.come_and_go()
    for _ in 0..halftime.rng.below(3) { halftime.look() }
  }

  var entries = List<Entry>(), time = 0, is_in_play = false
  for happening in first_half + halftime.notes + [Happening.end] {
    if happening is :end { time += half } else if not is_in_play { time += 10 }
    if happening is :start | :end { is_in_play = happening is :start }
    entries.push(Entry { line: 0, time, happening })
  }

  (there_at_first, absent) = (copy squad[..count], copy squad[count..])
  sheet = Sheet { size, promise: 50, absent, there_at_first, entries }
  Played { sheet, halves: [starters, halftime.on], is_vague }
}

test "true halftime notes agree and cover the truth, in whatever order they come" (seed: u64) {
  played = play(seed)
  reviewed = review_of(played.sheet.text())
  expect reviewed.contradictions.is_empty()
  for child, standing in reviewed.standings {
    seconds = half * played.halves.count(lineup => lineup.has(child))
    expect standing.time.least <= seconds <= standing.time.greatest
    expect played.is_vague or standing.time.least == standing.time.greatest
    expect standing.verdict != :short or 2 * seconds < standing.available
  }
}

// The clashes at these entries.
fn clashes_at(sheet: Sheet, entries: [Entry]) -> List<Text> {
  reviewed = review_of(sheet.text())
  reviewed.clashes.filter_map(clash => {
    line = reviewed.game.notes[clash.note].line
    if entries.any(entry => entry.line == line.number) { "{line.text}: {clash.kind}" } else { none }
  })
}

test "a lineup after a break's substitutions changes none of their clashes" (seed: u64) {
  // The other kinds seldom have a substitution in their break.
  sheet = drawn.sheet(seed, :busy)
  in_break = referee.in_break(sheet)
  subs = in_break.filter(entry => entry.happening is :sub(_, _))
  last = subs.last() else return
  time = each(last.time, in_break[in_break.size - 1].time)
  shirts = everyone[Int(seed % 3)..].first_items(sheet.size)
  expect clashes_at(sheet.with_last_at(time, :lineup(copy shirts)), subs) == clashes_at(sheet, subs)
}
