// Runs the real main on a simulated machine, to test what all the commands have in common. The
// tests of each report are in commands/, and share these helpers.
import server/scenarios { CommandResult, run_command, write_file }
import ./sketch { small_file }

pub fn with_tool(scene: fn()) { scenarios.run(main, autostart: false, scene) }

pub fn refused(message: Str) -> CommandResult {
  CommandResult { exit_code: 2, stderr: "playtime: {message}\n" }
}

// The lines below a heading of a report, with single spaces between their words.
pub fn section(report: Str, heading: Str) -> List<Text> {
  below = report.cut_text("{heading}\n").1 else ""
  below.cut_text("\n\n").0.lines().map(line => line.words().list().join(" "))
}

// The numbers of the lines of a.txt that a report quotes as contradictions.
pub fn contradictory_lines(report: Str) -> List<Int> {
  section(report, "Contradictions")
    .filter_map(line => line.strip_prefix("a.txt:")?.cut(':').0.to_int())
}

// The lineups, the children's minutes and the contradictions in the report on a small match.
pub fn findings(body: Str) -> List<Text> {
  write_file("a.txt", small_file(body))
  report = run_command("matches a.txt").stdout
  section(report, "Lineups") + section(report, "Minutes")[1..] + section(report, "Contradictions")
}

test "matches come in order of date, and --date picks a day" with scenarios {
  with_tool(() => {
    write_file("a.txt", small_file("0 start; 9 end; match 2026-09-05 v Voles; 0 start; 9 end"))
    headings = run_command("matches a.txt").stdout
      .lines()
      .filter(line => line.starts_with("Otters"))
      .join("; ")
    expect headings == "Otters, 2026-09-05 v Voles; Otters, 2026-09-12"
    expect not run_command("matches a.txt --date 2026-09-12").stdout.contains("Voles")
    expect run_command("matches a.txt --date 2026-09-13")
      == refused("there's no match on 2026-09-13")
  })
}

test "input that can't be used is refused, with no report" with scenarios {
  with_tool(() => {
    write_file("typo.txt", small_file("0 start; 5 gaol 1; 9 end"))
    write_file("same.txt", small_file("0 start; 5 same; 9 end"))
    write_file("empty.txt", "")
    expect run_command("matches typo.txt") == refused("typo.txt:10: 'gaol' isn't a kind of note")
    expect run_command("matches same.txt")
      == refused("same.txt:10: 'same' belongs in a break between periods")
    expect run_command("matches empty.txt") == refused("empty.txt: there's no match in this file")
    expect run_command("matches lost.txt") == refused("lost.txt: no such file or folder")
    expect run_command("matches").exit_code == 2
  })
}

test "an absence between two matches is refused, and not given to the first" with scenarios {
  with_tool(() => {
    played = "0 start; 0 lineup 1 2; 20 end"
    write_file("a.txt", small_file("{played}; ; absent Cy; match 2026-09-19; {played}"))
    expect run_command(each("season a.txt", "matches a.txt --date 2026-09-19")) == refused(
      "a.txt:13: put this just below the 'match' line of the match that the child missed"
    )
  })
}

test "a name can't send control characters to the terminal" with scenarios {
  with_tool(() => {
    write_file(
      "a.txt",
      small_file("0 start; 9 end").replace("Ava", "A\u{1b}[2J").replace("Otters", "O\u{1b}[2J"),
    )
    result = run_command(each("matches a.txt", "ask a.txt"))
    expect result.exit_code == 0 and not result.stdout.contains("\u{1b}")
  })
}

test "a name can have several words, in the notes and in the reports" with scenarios {
  with_tool(() => {
    body = "absent Di; 0 start; 0 lineup 1 2; 4 arrives Cy; 20 end; 0 to 20 played Ava"
    var text = small_file(body)
    for name in ["Ava Chen", "Bo Okafor", "Cy Cruz", "Di Rao"] {
      text = text.replace(name.cut(' ').0, name)
    }

    write_file("a.txt", text)
    report = run_command("matches a.txt").stdout
    expect report.contains("\n  3  Cy Cruz     0:00      0:00      8:00  SHORT by at least 8:00\n")
    expect report.contains("\n  4  Di Rao         -         -         -  absent\n")
    expect section(report, "Confirmed") == ["a.txt:14: 0 to 20 played Ava Chen"]
    season = run_command("season a.txt --times 1").stdout
    expect season.contains("\n  Cy Cruz (Otters): short in 1 of 1 match\n")
    expect season.contains("\n  Otters  Cy Cruz      0        0         0      1   0:00  ")
  })
}
