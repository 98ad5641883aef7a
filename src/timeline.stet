// Lays a match's notes out as spans.
//
// A sighting is an instant with marks. A substitution is two instants, with the children in their
// places before it and after it, and a free entry between them. The play between notes has no
// marks. A confirmation begins with a sighting in each period, and is repeated in every span that
// it covers.
part proofs/timeline

import ./accounts { Confirmed, Mark, Seconds, Span, is_away, seconds_available, seconds_per_day }
import ./attendance { Attendance }
import ./breaks { Step }
import ./confirmations
import ./matches { Child, Confirmation, Match }
import ./notes { Note, Shirt }
import ./places { Places }
import ./watch { Watch }

// What's wrong with a note, other than a clash.
pub type Flaw =
  | not_on_roster(shirt: Text)
  | not_there(child: Size)
  | named_twice(child: Size)
  | too_many(named: Size, team_size: Size)
  | too_many_benched(named: Size, spare: Int)
  | no_room(count: Size)  // for a substitution of this many
  | outside_play

pub data FlawedNote { note: Size, flaw: Flaw }

// A substitution that counts more children than either of its sides names. `span` is the instant
// just after it.
pub data UnnamedSub { note: Size, span: Size, count: Size }

pub data Timeline {
  spans: List<Span> = [],
  flawed: List<FlawedNote> = [],
  unnamed_subs: List<UnnamedSub> = [],
}

pub spec fn is_during_play(game: Match, start: Int, seconds: Int) -> Bool {
  any period in game.periods { period.start <= start and start + seconds <= period.end }
}

// The team is no larger than allowed, absent children can't be picked, and only play takes time.
pub spec fn is_legal(game: Match, span: Span) -> Bool {
  span.team_size <= game.allowed_size
    and span.marks.size == game.roster.size
    and (span.seconds == 0 or is_during_play(game, span.start, span.seconds))
    and every child in 0..span.marks.size {
      if game.roster[child].is_absent { span.marks[child] == :absent }
    }
}

// Every second of play before `until` is in exactly one span, and no other second is in any.
pub spec fn counts_play_once(game: Match, spans: [Span], until: Int) -> Bool {
  every second: Seconds {
    spans.count(span => span.covers(second)) == Int(second < until and game.is_play(second))
  }
}

// A child is marked absent for just the seconds when they aren't there.
pub spec fn follows_attendance(game: Match, span: Span) -> Bool {
  every second: Seconds {
    every child in 0..span.marks.size {
      if span.covers(second) {
        (span.marks[child] != :absent) == game.is_there(child, second)
      }
    }
  }
}

// A child's place is confirmed for just the seconds that a confirmation covers.
pub spec fn follows_confirmations(game: Match, span: Span) -> Bool {
  every second: Seconds {
    every child in 0..game.roster.size {
      every is_on: Bool {
        if span.covers(second) {
          span.confirms(child, is_on) == game.confirms(child, is_on, second)
        }
      }
    }
  }
}

data Sighting { child: Size, mark: Mark }

fn sightings(children: [Size], mark: Mark) -> List<Sighting> {
  children.map(child => Sighting { child, mark })
}

type Builder {
  game: read Match,
  attendance: Attendance,
  places: Places,
  watch: Watch = Watch(),
  latest_sub: Map<Size, Size> = Map(),  // for each child, the last substitution that named them
  timeline: Timeline = Timeline {},
  now: Seconds = 0,
}
  claim @places.allowed == @game.allowed_size and identical(@attendance.game, @game)
  claim every span in @timeline.spans { is_legal(@game, span) and follows_attendance(@game, span) }
  claim every span in @timeline.spans { follows_confirmations(@game, span) }
  claim counts_play_once(@game, @timeline.spans, @now)
  claim every method { identical(@game, old @game) }

spec fn Builder.is_attendance_right_until(self, time: Int) -> Bool {
  every second: Seconds {
    every child in 0..@attendance.is_there.size {
      if @now <= second < time { @attendance.is_there[child] == @game.is_there(child, second) }
    }
  }
}

// Children who leave with no play between them leave together, so one can't fill another's place.
fn Builder.team_size(self, step: Step) -> Size {
  is_leaving = @game.notes[step.note].event is :leaves(_)
  @places.team_size(if is_leaving { @attendance.staying(step) } else { @attendance.on_hand(step) })
}

fn Builder.leaves_place_empty(self, step: Step, child: Size) -> Bool {
  @attendance.is_on_hand(step, child)
    and @game.leaves_around(child, @now)
    and @places.team_size(@attendance.staying(step)) < @team_size(step)
}

// Whether a confirmation that covers the coming second already holds at a note. In each period it
// begins just after the other notes at its first time, and ends just before the whistle.
fn Builder.has_begun(self, confirmation: Confirmation, at: Size) -> Bool {
  note = @game.notes[at]
  (note.event is :confirmation(_, _, _) and confirmation.line.number <= note.line.number)
    or @game.periods.any(period => max(confirmation.from, period.start) < @now < period.end)
}

// The confirmed places in a span that begins now.
fn Builder.confirmed(self, note: Size, seconds: Seconds) -> List<Confirmed> {
  @game.confirmations
    .filter(given => given.covers(@now) and (seconds > 0 or @has_begun(given, note)))
    .map(given => Confirmed {
      line_number: given.line.number,
      child: given.child,
      is_on: given.is_on,
    })
}

// A span that begins now. `swaps` is how many children are noted as replacing others.
fn Builder.next_span(
  self,
  note: Size,
  seconds: Seconds,
  team_size: Size,
  swaps: Size,
  take marks: List<Mark>,
) -> Span {
  growth = max(team_size - (@timeline.spans.last()?.team_size else 0), 0)
  Span {
    note,
    start: @now,
    seconds,
    team_size,
    free_entries: if @watch.allows_any_change() { team_size } else { swaps + growth },
    marks,
    is_lineup_unknown: @watch.is_lineup_unknown(),
    spell: @watch.spell,
    confirmed: @confirmed(note, seconds),
  }
}

// Moves on to the time of the note at position `at`, through any play since the one before it.
fn Builder.advance_to(edit self, at: Size, time: Seconds) {
  proved require @now <= time
    and every note in @game.notes { note.time <= @now or time <= note.time }
  proved require @is_attendance_right_until(time)
  claim @now == time and @attendance.is_there == old @attendance.is_there

  if @now < time and @game.periods.any(period => period.start <= @now and time <= period.end) {
    marks = @attendance.is_there.map(is_there => if is_there { Mark.unseen } else { Mark.absent })
    @timeline.spans.push(
      @next_span(at - 1, time - @now, @places.team_size(@attendance.is_there), 0, marks)
    )
    @watch.pin_lineup()
  }

  @now = time
}

fn Builder.add_instant(edit self, step: Step, seen: [Sighting] = [], swaps: Size = 0) {
  marks = List.filled_by(@game.roster.size, child => {
    if not @attendance.is_on_hand(step, child) { return Mark.absent }
    seen.first_where(sighting => sighting.child == child)?.mark else Mark.unseen
  })

  @timeline.spans.push(@next_span(step.note, 0, @team_size(step), swaps, marks))
  if not seen.is_empty() { @watch.pin_lineup() }
}

fn Builder.flag(edit self, step: Step, take flaw: Flaw) {
  @timeline.flawed.push_unique(FlawedNote { note: step.note, flaw })
}

// Returns the children who wear these shirts, apart from the `ignored`. A number that can't be
// right is flagged, and from then on it could have been anyone's.
fn Builder.identify(edit self, step: Step, shirts: [Shirt], ignored: [Size] = []) -> List<Size> {
  var children = List<Size>()
  for shirt in shirts {
    :written(number) = shirt else continue
    match @game.wearer(number) {
      none => @flag(step, :not_on_roster(number))
      some(child) if not (@attendance.can_name(step, child) or ignored.has(child)) =>
        @flag(step, :not_there(child))
      some(child) if children.has(child) => @flag(step, :named_twice(child))
      some(child) => children.push(child)
    }
  }

  children.filter(child => not ignored.has(child))
}

// The children whom a break's sighting says nothing about. A later substitution has the last word
// on those it names. One who leaves a place empty is off the field by the kickoff, but is never on
// the bench.
fn Builder.passed_over(self, step: Step, shirts: [Shirt], mark: Mark) -> List<Size> {
  shirts
    .filter_map(shirt => if shirt is :written(number) { @game.wearer(number) } else { none })
    .filter(child => {
      (@latest_sub.get(child) is some(sub) and sub > step.note)
        or (mark == :on_bench and @leaves_place_empty(step, child))
    })
}

fn Builder.add_sighting(edit self, step: Step, shirts: [Shirt], mark: Mark) {
  team_size = @team_size(step)
  if mark == :on_field and shirts.size > team_size {
    @flag(step, :too_many(shirts.size, team_size))
  }

  // If they're all named, then too many on the bench are a clash.
  if mark == :on_bench and shirts.has(:unknown) {
    spare = @attendance.on_hand(step).count(is_here => is_here) - team_size
    if shirts.size > spare { @flag(step, :too_many_benched(shirts.size, spare)) }
  }

  ignored: List<Size> = if step.action == :read_for_kickoff {
    @passed_over(step, shirts, mark)
  } else {
    []
  }

  @add_instant(step, sightings(@identify(step, shirts, ignored), mark))
}

fn Builder.add_sub(edit self, step: Step, off_shirts: [Shirt], on_shirts: [Shirt]) {
  named_off = @identify(step, off_shirts)
  named_on = @identify(step, on_shirts)
  for child in named_off.filter(child => named_on.has(child)) { @flag(step, :named_twice(child)) }

  off = named_off.filter(child => not named_on.has(child))
  on = named_on.filter(child => not named_off.has(child))
  for child in off + on { @latest_sub[child] = step.note }

  // A child who arrives to fill an empty place, or leaves one empty, is never on the bench.
  team_size = @team_size(step)
  has_grown = team_size > (@timeline.spans.last_where(span => span.seconds > 0)?.team_size else 0)
  from_bench = on.filter(child => not (has_grown and @game.arrives_around(child, @now)))
  to_bench = off.filter(child => not @leaves_place_empty(step, child))

  entries = max(off_shirts.size, on_shirts.size)
  @add_instant(step, sightings(off, :on_field) + sightings(from_bench, :on_bench))
  if entries > max(off.size, on.size) {
    span = @timeline.spans.size
    @timeline.unnamed_subs.push(UnnamedSub { note: step.note, span, count: entries })
  }

  // Children who fill new places replace nobody.
  fills_new_places = @places.fill(step.note)
  swaps = if fills_new_places { 0 } else { entries }
  @add_instant(step, sightings(on, :on_field) + sightings(to_bench, :on_bench), swaps)
}

fn Builder.read_note(edit self, step: Step) {
  note = @game.notes[step.note]
  match note.event {
    :start => @watch.kick_off()
    :same => if not @game.is_at_break(note.time) {
      fail note.line.invalid("'same' belongs in a break between periods")
    }
    :incident(_) if not step.is_in_play => @flag(step, :outside_play)
    // In a break these are about the lineup for the next kickoff, so there has to be one.
    :lineup(_) | :bench(_) | :sub(_, _) if step.note > @game.last_whistle() =>
      @flag(step, :outside_play)
    :lineup(shirts) | :incident(shirts) => @add_sighting(step, shirts, :on_field)
    :bench(shirts) => @add_sighting(step, shirts, :on_bench)
    :sub(off, on) => @add_sub(step, off, on)
    :gap => @watch.is_in_gap = true
    :resume => {
      if not @watch.is_in_gap { fail note.line.invalid("there's no 'gap' before this") }
      @add_instant(step)  // The lineup can change up to the last instant of the gap.
      @watch.is_in_gap = false
    }
    :players(count) => {
      @places.set(step.note, note.line, count)
      @add_instant(step)
    }
    :arrives(_) => @add_instant(step)
    :leaves(_) => {
      @attendance.let_go(step.note)
      @add_instant(step)
    }
    :confirmation(name, is_on, _) => if step.is_in_play {
      child = matches.child_named(@game.roster, name, note.line)
      @add_instant(step, sightings([child], if is_on { :on_field } else { :on_bench }))
    }
    :end | :confirmation_ends => {}  // The play is divided here, which is all that it takes.
  }
}

fn Builder.take_step(edit self, step: Step) {
  claim @now == old @now and @attendance.is_there == old @attendance.is_there

  match step.action {
    :read_note | :read_for_kickoff => @read_note(step)
    :keep_lineup => {
      @watch.keep_lineup()
      @add_instant(step)  // The children who arrive in the break can fill any empty places.
    }
    :lose_lineup => {
      @watch.lose_lineup()
      @add_instant(step)

      // A break's last substitution may be written after the `start`.
      if step.is_in_play { @watch.kick_off() }
    }
  }
}

pub fn build(game: Match) -> Timeline {
  claim if succeeds {
    every span in result.spans { is_legal(game, span) and follows_attendance(game, span) }
  }

  claim if succeeds {
    every span in result.spans { follows_confirmations(game, span) }
  }

  // Each second of play counts once, and nothing else counts.
  claim if succeeds {
    every second: Seconds {
      result.spans.count(span => span.covers(second)) == Int(game.is_play(second))
    }
  }

  // The time that's available to a child is the play that they're there for.
  claim if succeeds {
    every child in 0..game.roster.size {
      seconds_available(result.spans, child) == game.seconds_there(child, seconds_per_day)
    }
  }

  var builder = Builder { game, attendance: Attendance(game), places: Places(game) }
  order = breaks.reading_order(game)
  for at, note in game.notes {
    invariant builder.now == if at == 0 { 0 } else { game.notes[at - 1].time }
    invariant every child in 0..game.roster.size {
      builder.attendance.is_there[child] == game.is_there_after(child, at)
    }

    prove every second: Seconds {
      if builder.now <= second < note.time { game.notes.count(other => other.time <= second) == at }
    } by {
      if builder.now <= second < note.time { notes_by(game.notes, at, second) }
    }

    builder.advance_to(at, note.time)
    builder.attendance.follow(at)
    for step in order[at] { builder.take_step(step) }
  }

  confirmations.check(game.roster, builder.timeline.spans)
  spec spans = builder.timeline.spans
  prove counts_play_once(game, spans, seconds_per_day)
  prove every child in 0..game.roster.size {
    seconds_available(spans, child) == game.seconds_there(child, seconds_per_day)
  } by {
    seconds_add_up(game, spans, child, seconds_per_day)
    all_is_available_in_a_day(game, spans, child)
  }

  builder.timeline
}
