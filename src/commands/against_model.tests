// Compares what each command prints for drawn matches with what the plain model expects.
import server/scenarios { CommandResult, run_command, write_file }
import ../drawn
import ../main { contradictory_lines, section, with_tool }
import ../referee { Ruling }
import ../sheets { clock }

// The two ways to ask for a report, and what follows a time in one of its sentences.
table Style | option: Str        | suffix: Str {
  exact     | ""                 | ""
  rounded   | " --whole-minutes" | " min"
}

// The most that can be printed without going over.
fn Style.below(self, seconds: Int) -> Text {
  if self == :exact { return clock(seconds) }
  var minutes = 0
  while 60 * (minutes + 1) <= seconds { minutes += 1 }
  "{minutes}"
}

// The least that can be printed without going under.
fn Style.above(self, seconds: Int) -> Text {
  if self == :exact { return clock(seconds) }
  var minutes = 0
  while 60 * minutes < seconds { minutes += 1 }
  "{minutes}"
}

// The row that a child should have in the table of minutes.
fn expected_row(ruling: Ruling, child: Int, style: Style) -> Text {
  (least, greatest) = (ruling.least[child], ruling.greatest[child])
  if ruling.available[child] == 0 { return "{child} {sheets.names[child]} - - - absent" }
  promised = ruling.promised[child]
  verdict = if ruling.is_short(child) and promised - greatest < 60 {
    "SHORT by at least {clock(promised - greatest)}"
  } else if ruling.is_short(child) {
    "SHORT by at least {style.below(promised - greatest)}{style.suffix}"
  } else if ruling.is_doubtful(child) {
    "doubtful: up to {style.above(ruling.second_greatest[child])}{style.suffix} if more was missed"
  } else if least < promised {
    "unclear"
  } else {
    "met"
  }

  times = "{style.below(least)} {style.above(greatest)} {style.above(promised)}"
  "{child} {sheets.names[child]} {times} {verdict}"
}

test "the printed minutes and verdicts are those of a plain model" (seed: u64) with scenarios {
  set_time_limit(120s)
  sheet = drawn.sheet(seed, each(drawn.Kind.all))
  ruling = referee.ruling(sheet)
  with_tool(() => {
    write_file("a.txt", sheet.text())
    for style in Style.all {
      report = run_command("matches a.txt{style.option}").stdout
      expect section(report, "Minutes")[1..]
        == List.filled_by(sheets.names.size, child => expected_row(ruling, child, style))
      expect report.contains(
        if ruling.mistakes == 0 { "no substitution was missed" } else { "takes {ruling.mistakes} " }
      )
    }
  })
}

fn expected_lineup(sight: referee.Sight) -> Text {
  if sight.team_size == 0 { return "nobody" }
  var parts = List<Text>()
  if not sight.certain.is_empty() { parts.push(sight.certain.map(child => "{child}").join(" ")) }
  if not sight.possible.is_empty() {
    shirts = sight.possible.map(child => "{child}").join(" ")
    parts.push("{sight.team_size - sight.certain.size} of ({shirts})")
  }

  parts.join(" and ")
}

// The rows that a period should have in the table of lineups.
fn expected_lineups(sheet: sheets.Sheet, period: Int, half: sheets.Half) -> List<Text> {
  (start, end, tick) = (half.start.time, half.end.time, sheets.seconds_per_tick)
  var rows = List<Text>(), from = start, label = "Period {period} "
  for at in start / tick..end / tick {
    (sight, to) = (referee.sight(sheet, at * tick), (at + 1) * tick)
    if to < end and referee.sight(sheet, to) == sight { continue }
    rows.push("{label}{clock(from)} to {clock(to)} {expected_lineup(sight)}")
    from = to
    label = ""
  }

  rows
}

test "the printed lineups are those of a plain model" (seed: u64) with scenarios {
  set_time_limit(120s)
  sheet = drawn.sheet(seed, each(drawn.Kind.all))
  halves = sheet.halves()
  play = halves.sum(half => half.end.time - half.start.time)
  with_tool(() => {
    write_file("a.txt", sheet.text())
    report = run_command("matches a.txt").stdout
    expect report.contains("\n{clock(play)} of play, {sheet.size} a")
    expect section(report, "Lineups")
      == expected_lineups(sheet, 1, halves[0]) + expected_lineups(sheet, 2, halves[1])
  })
}

test "both reports quote every line that a plain model objects to" (seed: u64) with scenarios {
  sheet = drawn.sheet(seed, each(drawn.Kind.all))
  var expected = List<Int>()
  for at, objection in referee.objections(sheet) {
    if objection.is_clash or not objection.flaws.is_empty() {
      expected.push(sheet.entries[at].line)
    }
  }

  with_tool(() => {
    write_file("a.txt", sheet.text())
    expect contradictory_lines(run_command("matches a.txt").stdout) == expected
    expect contradictory_lines(run_command("season a.txt").stdout) == expected
  })
}

fn expected_question(sheet: sheets.Sheet, ruling: Ruling, child: Int) -> Text {
  tick = sheets.seconds_per_tick
  presences = referee.presences(sheet, child, ruling.is_doubtful(child))
  verdict = if ruling.is_doubtful(child) { "doubtful" } else { "unclear" }
  needed = ruling.promised[child] - tick * presences.count(presence => presence == :always)
  var text =
    "  #{child} {sheets.names[child]} is {verdict}, and needs {clock(needed)} of this play:\n"
  var from = 0
  for at, presence in presences {
    to = (at + 1) * tick
    is_whistle = sheet.entries.any(entry => entry.time == to and entry.happening is :end)
    if presence == :sometimes {
      if presences.get(at + 1) == presence and not is_whistle { continue }
      text += "    {clock(from)} to {clock(to)}\n"
    }

    from = to
  }

  text
}

test "the printed questions are those of a plain model" (seed: u64) with scenarios {
  set_time_limit(120s)
  sheet = drawn.sheet(seed, each(drawn.Kind.all))
  ruling = referee.ruling(sheet)
  doubtful = sheets.everyone.filter(child => ruling.is_doubtful(child))
  unclear = sheets.everyone.filter(
    child => ruling.least[child] < ruling.promised[child] <= ruling.greatest[child]
  )
  questions = (doubtful + unclear).map(child => expected_question(sheet, ruling, child)).join("")
  with_tool(() => {
    write_file("a.txt", sheet.text())
    expect run_command("ask a.txt") == CommandResult {
      stdout: if questions.is_empty() {
        "Nothing to ask.\n"
      } else {
        "Otters, 2026-09-12\n{questions}"
      },
    }
  })
}

// Match `at` of a drawn season. The labels are in order of date.
fn label_of(at: Int) -> Text { "2026-10-{10 + at}" }

fn shortfall_lines(rulings: [Ruling], child: Int, style: Style) -> List<Text> {
  var lines = List<Text>()
  for at, ruling in rulings {
    (greatest, promised) = (ruling.greatest[child], ruling.promised[child])
    if ruling.is_short(child) {
      times = "at most {style.above(greatest)}{style.suffix} "
        + "of the {style.above(promised)}{style.suffix} promised"
      caution = if ruling.has_contradictions { " (has contradictions)" } else { "" }
      lines.push("{label_of(at)}: {times}{caution}")
    }
  }

  lines
}

fn expected_list(rulings: [Ruling], times: Int, style: Style) -> List<Text> {
  var lines = List<Text>()
  for count in reverse times..=rulings.size {
    for child in sheets.everyone.filter(
      child => shortfall_lines(rulings, child, style).size == count
    ) {
      played = rulings.count(ruling => ruling.available[child] > 0).with_noun("match", "matches")
      lines.push("{sheets.names[child]} (Otters): short in {count} of {played}")
      lines.append(shortfall_lines(rulings, child, style))
    }
  }

  if lines.is_empty() { ["Nobody"] } else { lines }
}

fn expected_totals(rulings: [Ruling], child: Int, style: Style) -> Text {
  there = rulings.filter(ruling => ruling.available[child] > 0)
  met = there.count(ruling => ruling.least[child] >= ruling.promised[child])
  doubtful = there.count(ruling => ruling.is_doubtful(child))
  short = there.count(ruling => ruling.is_short(child))
  unclear = there.size - met - doubtful - short
  times = [
    style.below(there.sum(ruling => ruling.least[child])),
    style.above(there.sum(ruling => ruling.greatest[child])),
    style.above(there.sum(ruling => ruling.promised[child])),
  ]
  "Otters {sheets.names[child]} {met} {unclear} {doubtful} {short} {times.join(" ")}"
}

type Few = Int where 1 <= it <= 3

test "the printed season is that of a plain model" (seeds: [u64; 4], times: Few) with scenarios {
  // A season only adds up its matches' verdicts, which are compared above for every kind.
  season = seeds.map(seed => drawn.sheet(seed, :plain))
  rulings = season.map(referee.ruling)
  with_tool(() => {
    for at, sheet in season {
      write_file("{at}.txt", sheet.text().replace("2026-09-12", label_of(at)))
    }

    heading = "Short in at least {times.with_noun("match", "matches")}"
    for style in Style.all {
      report = run_command("season 2.txt 0.txt 3.txt 1.txt --times {times}{style.option}").stdout
      expect section(report, heading) == expected_list(rulings, times, style)
      expect section(report, "Season totals")[1..]
        == sheets.everyone.map(child => expected_totals(rulings, child, style))
    }
  })
}
