// A slow model of the rules in README.md and NOTES.md. It goes through a drawn match note by note,
// and keeps the best way to reach every lineup. It shares no code with the program.
import ./sheets { Entry, Happening, Sheet, everyone, names }

// The fewest mistakes that end in this lineup, and each child's least and greatest time with them.
pub data Way { on: List<Int>, mistakes: Int, least: List<Int>, greatest: List<Int> }

// Something that the substitution on one line has to do, whatever other mistakes that takes.
type Demand = brings_on(count: Int) | benches(child: Int) | fields(child: Int)

const ruled_out = 1000  // more mistakes than any drawn match needs

fn Demand.is_met(self, before: [Int], after: [Int]) -> Bool {
  match self {
    :brings_on(count) => after.count(child => not before.has(child)) >= count
    :benches(child) => not (before.has(child) and after.has(child))
    :fields(child) => before.has(child) or after.has(child)
  }
}

// A substitution that counts more children than either side names.
pub data UnnamedSub { entry: Entry, count: Int, spell: Int, team_size: Int, pool: List<Int> }

data Confirmed { child: Int, is_on: Bool, until: Int }

// The substitution on one line fills this many of the places that the `players` on another adds.
data Refill { sub_line: Int, players_line: Int, count: Int }

type Referee {
  sheet: read Sheet,
  refills: List<Refill>,
  there: List<Int>,  // a child is in it twice if their return is read before their leaving
  places: Int,
  ways: List<Way>,
  available: List<Int>,
  pool: List<Int> = [],  // the children that the team is picked from at this instant
  team_size: Int = 0,
  size_in_play: Int = 0,              // the team's size during the latest play
  team_sizes: List<(Int, Int)> = [],  // each time and size so far
  unnamed_subs: List<UnnamedSub> = [],
  demand: (Int, Demand)? = none,        // with the line that it's for
  spell: Int = 0,                       // how many times the lineup has been lost at a break
  spells_with_no_room: List<Int> = [],  // these are read as gaps
  confirmed: List<Confirmed> = [],      // those that have begun, and not ended
  now: Int = 0,
  only_second: Int? = none,  // if it's given, no other play is counted
  place_seconds: Int = 0,    // the time that the whole team has played between them
  heeded: List<Int> = [],    // the children whose numbers count in the current note
  is_in_play: Bool = false,
  is_in_gap: Bool = false,
  is_lineup_unknown: Bool = true,
  is_break_followed: Bool = false,
  is_just_lost: Bool = false,  // the lineup was followed as far as the latest entry
}

fn choices(children: [Int], count: Int) -> List<List<Int>> {
  if count == 0 { return [[]] }
  if children.is_empty() { return [] }
  choices(children[1..], count - 1).map(rest => [children[0]] + rest)
    + choices(children[1..], count)
}

fn best_of(ways: [Way]) -> Way {
  fewest = ways.map(way => way.mistakes).min()
  tied = ways.filter(way => way.mistakes == fewest)
  var best = copy tied[0]
  for way in tied {
    for child in 0..names.size {
      best.least[child] = min(best.least[child], way.least[child])
      best.greatest[child] = max(best.greatest[child], way.greatest[child])
    }
  }

  best
}

// Any lineup may come next, but each entry beyond those noted is a missed substitution.
fn Referee.change(edit self, noted: Int, demand: Demand? = none) {
  @team_sizes.push((@now, @team_size))
  @ways = choices(@pool, @team_size).map(on => {
    disobeys = @confirmed.any(place => {
      not @pool.has(place.child) or on.has(place.child) != place.is_on
    })

    best_of(@ways.map(way => {
      unexplained = on.count(child => not way.on.has(child)) - noted - max(on.size - way.on.size, 0)
      is_unwatched = @is_lineup_unknown or @is_in_gap or @spells_with_no_room.has(@spell)
      missed = if is_unwatched { 0 } else { max(unexplained, 0) }
      is_ruled_out = disobeys or (demand is some(demanded) and not demanded.is_met(way.on, on))
      Way { ..way, on, mistakes: way.mistakes + missed + ruled_out * Int(is_ruled_out) }
    }))
  })
}

// The entries that have no play between them and this one.
pub fn stoppage(sheet: Sheet, entry: Entry) -> List<Entry> {
  halves = sheet.halves()
  sheet.entries.filter(other => {
    (from, to) = (min(entry.time, other.time), max(entry.time, other.time))
    halves.all(half => min(to, half.end.time) <= max(from, half.start.time))
  })
}

// What a child does in a stoppage, in order.
fn moves(sheet: Sheet, entry: Entry, child: Int) -> List<Happening> {
  stoppage(sheet, entry)
    .map(other => other.happening)
    .filter(what => what == :arrives(child) or what == :leaves(child))
}

// The whistles on either side of halftime.
fn halftime(sheet: Sheet) -> (Entry, Entry) {
  [first, second] = sheet.halves()
  (first.end, second.start)
}

// The entries after the first of those whistles, until there's play again.
pub fn in_break(sheet: Sheet) -> List<Entry> {
  (end, kickoff) = halftime(sheet)
  sheet.entries.filter(entry => entry.line > end.line and entry.time <= kickoff.time)
}

// The entries in the order in which they're read. One that's put off takes the time at which it is.
pub fn as_read(sheet: Sheet) -> List<Entry> {
  (_, kickoff) = halftime(sheet)
  last = in_break(sheet).last_where(entry => {
    entry.happening is :sub(_, _) or (entry.happening is :players(_) and entry.line < kickoff.line)
  }) else return sheet.entries

  early = in_break(sheet).filter(entry => entry.line < min(kickoff.line, last.line))
  put_off = early.filter(entry => entry.happening is :lineup(_) | :bench(_))
    + early.filter(entry => entry.happening is :leaves(_))
  sheet.entries.filter(entry => entry.line <= last.line and not put_off.has(entry))
    + put_off.map(entry => Entry { ..entry, time: last.time })
    + sheet.entries.filter(entry => entry.line > last.line)
}

fn is_between_whistles(sheet: Sheet, entry: Entry) -> Bool {
  (end, kickoff) = halftime(sheet)
  end.line < entry.line < kickoff.line
}

// Whether a later substitution in the entry's break has the last word on a child.
fn is_overruled(sheet: Sheet, entry: Entry, child: Int) -> Bool {
  is_between_whistles(sheet, entry) and in_break(sheet).any(later => {
    later.line > entry.line and later.happening is :sub(off, on) and off.has(child) != on.has(child)
  })
}

// Where the entry on a line comes in that order.
pub fn turn_of(sheet: Sheet, line: Int) -> Size {
  as_read(sheet).find_where(entry => entry.line == line) else panic("every entry is read")
}

// Whether the child has left before this entry was written, and isn't back before there's play.
fn has_gone(sheet: Sheet, entry: Entry, child: Int) -> Bool {
  last = stoppage(sheet, entry).last_where(other => {
    other.happening == :arrives(child) or other.happening == :leaves(child)
  })

  last is some(move) and move.happening is :leaves(_) and move.line < entry.line
}

fn Referee.pool_at(self, entry: Entry) -> List<Int> {
  if @is_in_play and entry.happening is not :arrives(_) {
    return everyone.filter(child => @there.has(child))
  }

  later = stoppage(@sheet, entry).filter(other => other.line > entry.line)
  everyone.filter(
    child => @there.has(child) or later.any(other => other.happening == :arrives(child))
  )
}

fn Referee.muster(edit self, entry: Entry) {
  @pool = @pool_at(entry)
  going = if entry.happening is :leaves(_) { @going(entry).size } else { 0 }
  @team_size = min(@places, @pool.size - going)
  @change(0)
}

fn Referee.play(edit self, until: Int) {
  @pool = @there
  @team_size = min(@places, @there.size)
  @size_in_play = @team_size
  @change(0)
  @team_sizes.push((until, @team_size))
  @is_lineup_unknown = false
  seconds = if @only_second is some(second) { Int(@now <= second < until) } else { until - @now }
  @place_seconds += seconds * @team_size
  for child in @there { @available[child] += seconds }
  for edit way in @ways {
    for child in way.on {
      way.least[child] += seconds
      way.greatest[child] += seconds
    }
  }
}

fn Referee.see(edit self, on: [Int], benched: [Int]) {
  if on.size + benched.size > 0 { @is_lineup_unknown = false }
  for edit way in @ways {
    way.mistakes += @heeded.count(child => {
      if way.on.has(child) { benched.has(child) } else { on.has(child) }
    })
  }
}

// The children that these numbers in an entry can be taken to name.
fn Referee.named(self, entry: Entry, shirts: [Int]) -> List<Int> {
  @pool_at(entry).filter(child => {
    shirts.has(child)
      and (entry.happening is :sub(_, _) | :bench(_)
        or not has_gone(@sheet, entry, child)
        or is_overruled(@sheet, entry, child))
  })
}

// The children of this instant who'll be gone when play goes on.
fn Referee.going(self, entry: Entry) -> List<Int> {
  @pool.filter(child => moves(@sheet, entry, child).last() is some(:leaves(_)))
}

// Only a place that nobody is left to fill lets a child skip the bench on their way home.
fn Referee.skips_bench(self, entry: Entry, child: Int) -> Bool {
  @going(entry).has(child) and @pool.size - @going(entry).size < @team_size
}

// The children that a sighting says something about.
fn Referee.sighted(self, entry: Entry) -> List<Int> {
  is_for_kickoff = entry.happening is :bench(_) and is_between_whistles(@sheet, entry)
  @named(entry, entry.shirts()).filter(child => {
    not (is_overruled(@sheet, entry, child) or (is_for_kickoff and @skips_bench(entry, child)))
  })
}

// The places that the `players` notes give, once the entry on this line is written.
fn written_places(sheet: Sheet, line: Int) -> Int {
  var places = sheet.size
  for entry in sheet.entries {
    if entry.line <= line and entry.happening is :players(count) { places = count }
  }

  places
}

fn refills(sheet: Sheet) -> List<Refill> {
  (end, kickoff) = halftime(sheet)
  added = sheet.entries.map(
    entry => written_places(sheet, entry.line) - written_places(sheet, entry.line - 1)
  )
  var found = List<Refill>()
  for sub_at, sub in sheet.entries {
    :sub(off, on) = sub.happening else continue
    if not off.is_empty() or is_after_match(sheet, sub) { continue }
    for at, note in sheet.entries {
      is_together =
        note.time == sub.time or [note.time, sub.time].all(time => end.time <= time <= kickoff.time)
      is_cut_between = added[min(at, sub_at)..max(at, sub_at)].any(count => count < 0)
      taken = found.filter(refill => refill.players_line == note.line).sum(refill => refill.count)
      if is_together and not is_cut_between and added[at] - taken >= on.size {
        found.push(Refill { sub_line: sub.line, players_line: note.line, count: on.size })
        break
      }
    }
  }

  found
}

// A place that's filled by a substitution is there from that substitution on.
fn Referee.places_after(self, entry: Entry) -> Int {
  written_places(@sheet, entry.line) + @refills.sum(refill => {
    refill.count * (Int(refill.sub_line <= entry.line) - Int(refill.players_line <= entry.line))
  })
}

fn Referee.substitute(edit self, entry: Entry, off_shirts: [Int], on_shirts: [Int]) {
  off = @named(entry, off_shirts).filter(child => not on_shirts.has(child))
  on = @named(entry, on_shirts).filter(child => not off_shirts.has(child))
  coming = @pool.filter(child => moves(@sheet, entry, child).first() is some(:arrives(_)))

  // Only a new place lets a child skip the bench as they arrive.
  @see(off, on.filter(child => not (coming.has(child) and @team_size > @size_in_play)))
  count = max(off_shirts.size, on_shirts.size)
  if count > max(off.size, on.size) {
    @unnamed_subs.push(UnnamedSub {
      entry,
      count,
      spell: @spell,
      team_size: @team_size,
      pool: @pool,
    })
  }

  swapped = if @refills.any(refill => refill.sub_line == entry.line) { 0 } else { count }
  @places = @places_after(entry)
  @team_size = min(@places, @pool.size)
  @change(
    swapped,
    if @demand is some((line, demand)) and line == entry.line { demand } else { none },
  )
  @see(on, off.filter(child => not @skips_bench(entry, child)))
}

fn has_same(sheet: Sheet) -> Bool { sheet.entries.any(entry => entry.happening is :same) }

// The break's substitutions that none of its lineups come before.
fn subs_before_lineup(sheet: Sheet) -> List<Entry> {
  noted = in_break(sheet)
  count = noted.find_where(entry => entry.happening is :lineup(_)) else noted.size
  noted[..count].filter(entry => entry.happening is :sub(_, _))
}

fn is_break_watched(sheet: Sheet, end: Entry) -> Bool {
  if end != halftime(sheet).0 { return false }
  has_same(sheet) or not subs_before_lineup(sheet).is_empty()
}

// Whether the lineup is followed up to this entry, and no further.
fn is_last_followed(sheet: Sheet, entry: Entry) -> Bool {
  entry.happening is :sub(_, _)
    and subs_before_lineup(sheet).last() == entry
    and in_break(sheet).any(other => other.happening is :lineup(_))
    and not has_same(sheet)
}

fn is_after_match(sheet: Sheet, entry: Entry) -> Bool {
  not sheet.entries.any(later => later.line > entry.line and later.happening is :end)
}

fn Referee.is_left_out(self, entry: Entry) -> Bool {
  match entry.happening {
    :goal(_) => not @is_in_play
    :lineup(_) | :bench(_) | :sub(_, _) => is_after_match(@sheet, entry)
    else => false
  }
}

fn Referee.follow(edit self, entry: Entry, heeded: [Int]) {
  while @is_in_play and entry.time > @now {
    until = min(entry.time, @confirmed.map(place => place.until).min() else entry.time)
    @play(until)
    @now = until
    @confirmed.retain(place => place.until > until)
  }

  @now = entry.time
  @heeded = copy heeded
  @is_just_lost = is_last_followed(@sheet, entry)
  if @is_left_out(entry) { return }
  if entry.happening is :resume or not entry.shirts().is_empty() { @muster(entry) }
  match entry.happening {
    :start => @is_in_play = true
    :end => {
      @is_in_play = false
      @is_break_followed = is_break_watched(@sheet, entry)
      @is_lineup_unknown = not @is_break_followed
      @spell += Int(@is_lineup_unknown)
    }
    :same => {}
    :gap => @is_in_gap = true
    :resume => @is_in_gap = false
    :players(_) => @places = @places_after(entry)
    :arrives(child) => @there.push(child)
    :leaves(child) => _ = @there.remove(@there.find(child) else panic("they were there"))
    :lineup(_) | :goal(_) => @see(@sighted(entry), [])
    :bench(_) => @see([], @sighted(entry))
    :sub(off, on) => @substitute(entry, off, on)
    :confirmed(child, is_on, until) => if heeded.has(child) {
      @confirmed.push(Confirmed { child, is_on, until })
      @muster(entry)
    }
  }

  if entry.happening is :end | :players(_) | :arrives(_) | :leaves(_) { @muster(entry) }
  if @is_just_lost {
    @is_break_followed = false
    @is_lineup_unknown = true
    @spell += 1
    @muster(entry)
  }
}

fn Referee.new(sheet: Sheet) -> Referee {
  zeros = List.filled(names.size, 0)
  Referee {
    sheet,
    refills: refills(sheet),
    there: sheet.there_at_first,
    places: sheet.size,
    ways: [Way { on: [], mistakes: 0, least: zeros, greatest: zeros }],
    available: zeros,
  }
}

fn Referee.follow_all(edit self) {
  for entry in as_read(@sheet) { @follow(entry, everyone) }
}

// Leaves out those that may only say who filled a new place, or gave one up.
pub fn unnamed_subs(sheet: Sheet) -> List<UnnamedSub> {
  var referee = Referee(sheet)
  referee.follow_all()
  referee.unnamed_subs.filter(sub => {
    times = stoppage(sheet, sub.entry).map(entry => entry.time)
    sizes = referee.team_sizes.filter(((time, _)) => times.has(time)).map(((_, size)) => size)
    sizes.min() == sizes.max()
  })
}

fn best_way(sheet: Sheet, demand: (Int, Demand)? = none) -> Way {
  var referee = Referee { ..Referee(sheet), demand }
  referee.follow_all()
  best_of(referee.ways)
}

// The best way in which a substitution changed as many children as it says, if there's any.
pub fn best_way_with(sheet: Sheet, sub: UnnamedSub) -> Way? {
  best = best_way(sheet, (sub.entry.line, :brings_on(sub.count)))
  if best.mistakes < ruled_out { best } else { none }
}

pub fn fewest_mistakes(sheet: Sheet) -> Int { best_way(sheet).mistakes }

// Whether any way obeys the confirmations on these lines.
pub fn can_obey_lines(sheet: Sheet, lines: [Int]) -> Bool {
  var referee = Referee(sheet)
  for entry in as_read(sheet) {
    referee.follow(entry, everyone.filter(_ => lines.has(entry.line)))
  }

  best_of(referee.ways).mistakes < ruled_out
}

pub fn can_obey(sheet: Sheet) -> Bool { fewest_mistakes(sheet) < ruled_out }

// The substitutions across which too many children stay where they are in every best way.
fn without_room(sheet: Sheet) -> List<UnnamedSub> {
  unnamed_subs(sheet).filter(sub => {
    (line, fewest) = (sub.entry.line, fewest_mistakes(sheet))
    stay_on = sub.pool.count(child => best_way(sheet, (line, :benches(child))).mistakes > fewest)
    stay_off = sub.pool.count(child => best_way(sheet, (line, :fields(child))).mistakes > fewest)
    stay_on + sub.count > sub.team_size or stay_off + sub.count > sub.pool.size - sub.team_size
  })
}

fn Referee.for_first_reading(sheet: Sheet) -> Referee {
  Referee { ..Referee(sheet), spells_with_no_room: without_room(sheet).map(sub => sub.spell) }
}

// What the second reading goes by, for one entry.
data Landmark { is_unknown_before: Bool, is_full_lineup: Bool }

fn landmarks(sheet: Sheet) -> List<Landmark> {
  var referee = Referee.for_first_reading(sheet), found = List<Landmark>()
  for entry in as_read(sheet) {
    is_unknown_before = referee.is_in_gap
      or referee.is_just_lost
      or referee.spells_with_no_room.has(referee.spell)
      or not (referee.is_in_play or referee.is_break_followed)
    referee.follow(entry, everyone)
    is_full_lineup = entry.happening is :lineup(_) | :goal(_)
      and not referee.is_left_out(entry)
      and referee.sighted(entry).size >= referee.team_size
    found.push(Landmark { is_unknown_before, is_full_lineup })
  }

  found
}

fn is_in_doubt_for_all(marks: [Landmark], clash: Size) -> Bool {
  if marks[clash].is_full_lineup { return false }
  for later in marks[clash + 1..] {
    if later.is_unknown_before { return true }
    if later.is_full_lineup { return false }
  }

  true
}

// The positions of the entries that a child's second reading has a gap just before.
fn second_gaps(marks: [Landmark], objected: [Objection], child: Int) -> Set<Int> {
  var gaps = Set<Int>()
  for clash, objection in objected {
    if not objection.is_clash { continue }
    if not (is_in_doubt_for_all(marks, clash) or objection.needed_on.has(child)) { continue }
    for at in reverse 1..=clash {
      gaps.add(at)
      if marks[at].is_unknown_before or marks[at - 1].is_full_lineup { break }
    }
  }

  gaps
}

// The best way, if the volunteer had written a gap just before each of these entries.
fn best_way_with_gaps(fresh: Referee, gaps: Set<Int>) -> Way {
  var referee = copy fresh
  entries = as_read(fresh.sheet)
  for at, entry in entries {
    if gaps.has(at) and not referee.is_in_gap {
      previous = entries[at - 1]
      referee.follow(Entry { ..previous, happening: :gap }, everyone)
      referee.follow(Entry { ..previous, time: entry.time, happening: :resume }, everyone)
    }

    referee.follow(entry, everyone)
  }

  best_of(referee.ways)
}

// Each child's greatest time in their second reading.
fn second_greatest(sheet: Sheet) -> List<Int> {
  (marks, objected, fresh) =
    (landmarks(sheet), objections_as_read(sheet), Referee.for_first_reading(sheet))
  everyone.map(
    child => best_way_with_gaps(fresh, second_gaps(marks, objected, child)).greatest[child]
  )
}

// Whether all, some or none of the accounts that are considered for a child have them on the field.
pub type Presence = always | sometimes | not_at_all

// Returns one for the first second of each tick, up to the last entry.
pub fn presences(sheet: Sheet, child: Int, is_doubtful: Bool) -> List<Presence> {
  var readings: List<Set<Int>> = [Set<Int>()]
  if is_doubtful {
    readings.push(second_gaps(landmarks(sheet), objections_as_read(sheet), child))
  }

  fresh = Referee.for_first_reading(sheet)
  List.filled_by(sheet.entries[sheet.entries.size - 1].time / sheets.seconds_per_tick, tick => {
    watching = Referee { ..fresh, only_second: tick * sheets.seconds_per_tick }
    ways = readings.map(gaps => best_way_with_gaps(watching, gaps))
    if ways.all(way => way.least[child] == 1) { return Presence.always }
    if ways.any(way => way.greatest[child] == 1) { Presence.sometimes } else { Presence.not_at_all }
  })
}

// Each list has a time in seconds for each child.
pub data Ruling {
  mistakes: Int,
  least: List<Int>,
  greatest: List<Int>,
  second_greatest: List<Int>,
  available: List<Int>,
  promised: List<Int>,
  has_contradictions: Bool,
}

pub fn Ruling.is_short(self, child: Int) -> Bool {
  max(@greatest[child], @second_greatest[child]) < @promised[child]
}

pub fn Ruling.is_doubtful(self, child: Int) -> Bool {
  @greatest[child] < @promised[child] <= @second_greatest[child]
}

pub fn ruling(sheet: Sheet) -> Ruling {
  var referee = Referee.for_first_reading(sheet)
  var has_flaws = not referee.spells_with_no_room.is_empty()
  for entry in as_read(sheet) {
    if not referee.flaws(entry).is_empty() { has_flaws = true }
    referee.follow(entry, everyone)
  }

  best = best_of(referee.ways)
  Ruling {
    mistakes: best.mistakes,
    least: best.least,
    greatest: best.greatest,
    second_greatest: second_greatest(sheet),
    available: referee.available,
    promised: referee.available.map(seconds => (sheet.promise * seconds + 99) / 100),
    has_contradictions: has_flaws or best.mistakes > 0,
  }
}

pub data Sight { team_size: Int, certain: List<Int>, possible: List<Int> }

// Who's on the field during one second.
pub fn sight(sheet: Sheet, second: Int) -> Sight {
  var referee = Referee { ..Referee.for_first_reading(sheet), only_second: second }
  referee.follow_all()

  best = best_of(referee.ways)
  Sight {
    team_size: referee.place_seconds,
    certain: everyone.filter(child => best.least[child] == 1),
    possible: everyone.filter(child => best.least[child] < best.greatest[child]),
  }
}

// How many more mistakes it takes to explain a note too, as far as it's about `children`.
fn Referee.added_mistakes(self, entry: Entry, children: [Int]) -> Int {
  var after = copy self
  after.follow(entry, children)
  best_of(after.ways).mistakes - best_of(@ways).mistakes
}

// The same, if the numbers in the earlier notes count only on the `believed` lines.
pub fn mistakes_added_to(sheet: Sheet, believed: [Int], entry: Entry, children: [Int]) -> Int {
  var referee = Referee(sheet)
  (entries, turn) = (as_read(sheet), turn_of(sheet, entry.line))
  for earlier in entries[..turn] {
    referee.follow(earlier, everyone.filter(_ => believed.has(earlier.line)))
  }

  referee.added_mistakes(entries[turn], children)
}

// What's wrong with a note by itself, each in words that its reason has to include.
fn Referee.flaws(self, entry: Entry) -> List<Text> {
  if @is_left_out(entry) { return ["isn't during play"] }
  shirts = entry.shirts()
  pool = @pool_at(entry)
  var flaws = List<Text>()
  if shirts.has(sheets.unworn) { flaws.push("Nobody wears #{sheets.unworn}") }
  for child in everyone.filter(child => shirts.has(child)) {
    if not @named(entry, shirts).has(child) {
      flaws.push("{names[child]} wasn't there")
    } else if shirts.count(shirt => shirt == child) > 1 {
      flaws.push("{names[child]} is named twice")
    }
  }

  team_size = min(@places, pool.size)
  if entry.happening is :lineup(_) | :goal(_) and shirts.size > team_size {
    flaws.push("puts {shirts.size} on the field, in a team of {team_size}")
  }

  spare = pool.size - team_size
  if entry.happening is :bench(_) and shirts.has(sheets.unknown) and shirts.size > spare {
    flaws.push("puts {shirts.size} on the bench, with {spare} to spare")
  }

  flaws
}

// `misplaced` is the children whose place in the note is enough to make it clash, and `needed_on`
// is those of them whom the earlier notes have on the bench.
pub data Objection { flaws: List<Text>, is_clash: Bool, misplaced: List<Int>, needed_on: List<Int> }

// Returns one for each of the sheet's entries.
pub fn objections(sheet: Sheet) -> List<Objection> {
  found = objections_as_read(sheet)
  sheet.entries.map(entry => found[turn_of(sheet, entry.line)])
}

fn objections_as_read(sheet: Sheet) -> List<Objection> {
  var referee = Referee(sheet), found = List<Objection>()
  no_room = without_room(sheet)
  for entry in as_read(sheet) {
    misplaced = everyone.filter(child => {
      entry.shirts().has(child) and referee.added_mistakes(entry, [child]) > 0
    })

    found.push(Objection {
      flaws: referee.flaws(entry)
        + no_room.filter(sub => sub.entry == entry).map(sub => "no room to change {sub.count} "),
      is_clash: referee.added_mistakes(entry, everyone) > 0,
      misplaced,
      needed_on: misplaced.filter(child => {
        referee.added_mistakes(Entry { ..entry, happening: :lineup([child]) }, [child]) > 0
      }),
    })

    referee.follow(entry, everyone)
  }

  found
}
