// Draws small matches with every kind of note. The numbers are random, so the notes often disagree,
// but no line is ever one that the program may refuse.
import random
import ./referee
import ./sheets { Entry, Happening, Sheet, everyone, names, seconds_per_tick, unknown, unworn }

// A test tries every kind, or says why it doesn't.
// - A busy match has more notes in its break, and more children leave then. Its team often changes
//   size.
// - A steady match has no numbers in its substitutions, and sightings that all agree on one lineup.
//   So there's often no room for a substitution to have happened.
// - A confirmed match has confirmations that can be obeyed, though they often go against the notes.
pub table Kind     | is_busy: Bool | is_steady: Bool | is_confirmed: Bool {
  plain            | false         | false           | false
  busy             | true          | false           | false
  steady           | false         | true            | false
  confirmed        | false         | false           | true
  confirmed_busy   | true          | false           | true
  confirmed_steady | false         | true            | true
}

// The entries are written after these, and after a line for each absent child.
const heading_lines = 4 + names.size

const last_tick = 9

type Volunteer { rng: random.Rng, sheet: Sheet, time: Int = 0, is_in_gap: Bool = false }

fn Volunteer.write(edit self, take happening: Happening) {
  line = heading_lines + @sheet.absent.size + @sheet.entries.size + 1
  @sheet.entries.push(Entry { line, time: @time, happening })
}

fn Volunteer.shirts(edit self, count: Int) -> List<Int> {
  var shirts = copy everyone
  @rng.shuffle(edit shirts)
  shirts.truncate(count)
  for at in 0..count {
    if @rng.below(6) == 0 {
      shirts[at] = [unknown, unknown, unworn, shirts[0]][@rng.below(4)]
    }
  }

  shirts
}

fn Volunteer.write_any(edit self) {
  count = 1 + @rng.below(@sheet.size + 1)
  happening: Happening = match @rng.below(16) {
    0..=2 => :lineup(@shirts(@sheet.size))
    3 => :lineup(@shirts(count))
    4..=7 => :goal(@shirts(1))
    8 => :goal(@shirts(2))
    9 => :bench(@shirts(count))
    10..=12 => :sub(@shirts(1), @shirts(1))
    13 => :sub(@shirts(count - 1), @shirts(if count == 1 { 1 } else { @rng.below(3) }))
    14 => :players(1 + @rng.below(@sheet.size))
    else => :gap
  }

  if happening is :gap { @is_in_gap = true }
  @write(happening)
}

fn Volunteer.write_some(edit self) {
  if @is_in_gap and @rng.below(2) == 0 {
    @write(:resume)
    @is_in_gap = false
  }

  for _ in 0..@rng.below(3) { @write_any() }
}

fn Volunteer.write_changes(edit self) {
  for _ in 0..@rng.below(4) {
    happening: Happening = match @rng.below(7) {
      0 => :lineup(@shirts(@sheet.size))
      1 => :bench(@shirts(1))
      2 => :sub([], @shirts(1))
      3 => :players(1 + @rng.below(@sheet.size))
      else => :sub(@shirts(1), @shirts(1))
    }

    @write(happening)
  }
}

// The team goes down to one, or else it may get places back as children come on.
fn Volunteer.write_resizing(edit self) {
  if @rng.below(3) == 0 { return @write(:players(1)) }
  var happenings: List<Happening> = [:players(2 + @rng.below(@sheet.size - 1))]
  for _ in 0..@rng.below(3) { happenings.push(:sub([], @shirts(1 + @rng.below(2)))) }
  @rng.shuffle(edit happenings)
  for happening in happenings { @write(happening) }
}

fn volunteers_sheet(seed: u64, kind: Kind) -> Sheet {
  var rng = random.new(seed)
  absent = everyone.filter(_ => rng.below(8) == 0)
  coming = everyone.filter(child => not absent.has(child))
  late = coming.filter(_ => rng.below(5) == 0)
  arrivals = everyone.map(_ => rng.below(last_tick + 1))
  var there = coming.filter(child => not late.has(child)), gone = List<Int>()
  (size, promise) = (2 + rng.below(2), rng.below(101))
  (kickoffs, ends) = ([rng.below(2), 4 + rng.below(3)], [4, 8])
  var volunteer = Volunteer { rng, sheet: Sheet { size, promise, absent, there_at_first: there } }
  for tick in 0..=last_tick {
    volunteer.time = tick * seconds_per_tick
    returning = gone.filter(_ => volunteer.rng.below(3) == 0)
    for child in late.filter(child => arrivals[child] == tick) + returning {
      volunteer.write(:arrives(child))
      there.push(child)
    }

    volunteer.write_some()
    if kind.is_busy and volunteer.rng.below(3) == 0 { volunteer.write_resizing() }
    if ends.has(tick) { volunteer.write(:end) }
    is_rush = kind.is_busy and ends[0] <= tick <= kickoffs[1]
    if is_rush { volunteer.write_changes() }
    if ends[0] <= tick <= kickoffs[1] and volunteer.rng.below(5) == 0 { volunteer.write(:same) }
    if kickoffs.has(tick) { volunteer.write(:start) }
    if ends.has(tick) or kickoffs.has(tick) { volunteer.write_some() }

    leaving = there.filter(_ => volunteer.rng.below(if is_rush { 6 } else { 25 }) == 0)
    for child in leaving { volunteer.write(:leaves(child)) }
    there.retain(child => not leaving.has(child))
    gone = gone.filter(child => not returning.has(child)) + leaving
  }

  volunteer.sheet
}

fn steadied(noted: Sheet) -> Sheet {
  regulars = noted.there_at_first + everyone.filter(child => not noted.there_at_first.has(child))
  entries = noted.entries.map(entry => {
    happening: Happening = match entry.happening {
      :lineup(_) | :goal(_) => :lineup(copy regulars[..noted.size])
      :sub(off, on) => :sub(off.map(_ => unknown), on.map(_ => unknown))
      else => entry.happening
    }

    Entry { ..entry, happening }
  })

  Sheet { ..noted, entries }
}

// Adds a confirmation within one half, whether or not it can be obeyed.
pub fn with_any_answer(noted: Sheet, edit rng: random.Rng) -> Sheet {
  half = noted.halves()[rng.below(2)]
  (kickoff, end) = (half.start.time, half.end.time)
  from = kickoff + seconds_per_tick * rng.below((end - kickoff) / seconds_per_tick)
  until = end - seconds_per_tick * rng.below((end - from) / seconds_per_tick)
  noted.with_last_at(from, :confirmed(rng.below(everyone.size), rng.below(2) == 0, until))
}

// Adds only confirmations that can be obeyed.
fn answered(noted: Sheet, seed: u64) -> Sheet {
  var rng = random.new(~seed), kept = copy noted
  for _ in 0..2 + rng.below(10) {
    trial = with_any_answer(kept, edit rng)
    if referee.can_obey(trial) { kept = trial }
  }

  kept
}

pub fn sheet(seed: u64, kind: Kind) -> Sheet {
  var noted = volunteers_sheet(seed, kind)
  if kind.is_steady { noted = steadied(noted) }
  if kind.is_confirmed { answered(noted, seed) } else { noted }
}
