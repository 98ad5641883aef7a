// Runs the real main on a simulated machine. The tests in commands/ share these helpers.
import server/scenarios { CommandResult, run_command, write_file }
import ./coach
import ./sketch { small_file }

pub fn with_tool(scene: fn()) { scenarios.run(main, autostart: false, scene) }

pub fn refused(message: Str) -> CommandResult {
  CommandResult { exit_code: 2, stderr: "playtime: {message}\n" }
}

// The lines below a heading of a report, with single spaces between their words.
pub fn section(report: Str, heading: Str) -> List<Text> {
  below = report.cut_text("{heading}\n").1 else ""
  below.cut_text("\n\n").0.lines().map(line => line.words().list().join(" "))
}

// The numbers of the lines of a.txt that a report quotes as contradictions.
pub fn contradictory_lines(report: Str) -> List<Int> {
  section(report, "Contradictions")
    .filter_map(line => line.strip_prefix("a.txt:")?.cut(':').0.to_int())
}

// The lineups, the children's minutes and the contradictions in the report on a small match.
pub fn findings(body: Str) -> List<Text> {
  write_file("a.txt", small_file(body))
  report = run_command("matches a.txt").stdout
  section(report, "Lineups") + section(report, "Minutes")[1..] + section(report, "Contradictions")
}

test "matches come in order of date, and --date picks a day" with scenarios {
  with_tool(() => {
    write_file("a.txt", small_file("0 start; 9 end; match 2026-09-05 v Voles; 0 start; 9 end"))
    headings = run_command("matches a.txt").stdout
      .lines()
      .filter(line => line.starts_with("Otters"))
      .join("; ")
    expect headings == "Otters, 2026-09-05 v Voles; Otters, 2026-09-12"
    expect not run_command("matches a.txt --date 2026-09-12").stdout.contains("Voles")
    expect run_command("matches a.txt --date 2026-09-13")
      == refused("there's no match on 2026-09-13")
  })
}

test "input that can't be used is refused, with no report" with scenarios {
  with_tool(() => {
    write_file("typo.txt", small_file("0 start; 5 gaol 1; 9 end"))
    write_file("same.txt", small_file("0 start; 5 same; 9 end"))
    write_file("empty.txt", "")
    expect run_command("matches typo.txt") == refused("typo.txt:10: 'gaol' isn't a kind of note")
    expect run_command("matches same.txt")
      == refused("same.txt:10: 'same' belongs in a break between periods")
    expect run_command("matches empty.txt") == refused("empty.txt: there's no match in this file")
    expect run_command("matches lost.txt") == refused("lost.txt: no such file or folder")
    expect run_command("matches").exit_code == 2
  })
}

test "an absence between two matches is refused, and not given to the first" with scenarios {
  with_tool(() => {
    played = "0 start; 0 lineup 1 2; 20 end"
    write_file("a.txt", small_file("{played}; ; absent Cy; match 2026-09-19; {played}"))
    expect run_command(each("season a.txt", "matches a.txt --date 2026-09-19")) == refused(
      "a.txt:13: put this just below the 'match' line of the match that the child missed"
    )
  })
}

test "a name can't send control characters to the terminal" with scenarios {
  with_tool(() => {
    write_file(
      "a.txt",
      small_file("0 start; 9 end").replace("Ava", "A\u{1b}[2J").replace("Otters", "O\u{1b}[2J"),
    )
    result = run_command(each("matches a.txt", "ask a.txt"))
    expect result.exit_code == 0 and not result.stdout.contains("\u{1b}")
  })
}

test "a name can have several words, in the notes and in the reports" with scenarios {
  with_tool(() => {
    body = "absent Di; 0 start; 0 lineup 1 2; 4 arrives Cy; 20 end; 0 to 20 played Ava"
    var text = small_file(body)
    for name in ["Ava Chen", "Bo Okafor", "Cy Cruz", "Di Rao"] {
      text = text.replace(name.cut(' ').0, name)
    }

    write_file("a.txt", text)
    report = run_command("matches a.txt").stdout
    expect report.contains("\n  3  Cy Cruz     0:00      0:00      8:00  SHORT by at least 8:00\n")
    expect report.contains("\n  4  Di Rao         -         -         -  absent\n")
    expect section(report, "Confirmed") == ["a.txt:14: 0 to 20 played Ava Chen"]
    season = run_command("season a.txt --times 1").stdout
    expect season.contains("\n  Cy Cruz (Otters): short in 1 of 1 match\n")
    expect season.contains("\n  Otters  Cy Cruz      0        0         0      1   0:00  ")
  })
}

test "whole minutes are bare numbers, and an absent child keeps their dashes" with scenarios {
  with_tool(() => {
    body = "absent Di; 0 start; 0 lineup 1 2; "
      + "20 end; 25 start; 25 lineup 1 2; 29 sub off 2 on 3; 45 end"
    write_file("a.txt", small_file(body, heading: "2026-09-12 v Herons"))
    expect run_command("matches a.txt --whole-minutes") == CommandResult {
      stdout: """
        Otters, 2026-09-12 v Herons
        40:00 of play, 2 a side. Each child is promised 50% of the play they were there for.

        Lineups
          Period 1   0:00  to  20:00  1 2
          Period 2  25:00  to  29:00  1 2
                    29:00  to  45:00  1 3

        Minutes
          #  Child  Least  Greatest  Promised  Verdict
          1  Ava       40        40        20  met
          2  Bo        24        24        20  met
          3  Cy        16        16        20  SHORT by at least 4 min
          4  Di         -         -         -  absent

        These minutes assume that no substitution was missed without a trace.

        """,
    }
  })
}

test "times are rounded only with --whole-minutes, which ask refuses" with scenarios {
  with_tool(() => {
    body = "0 start; 0 lineup 1 2; 10:10 gap; " + "12:50 resume; 12:50 lineup 1 3; 20 end"
    write_file("a.txt", small_file(body, heading: "2026-09-12 v Herons", promise: 60))
    expect run_command("matches a.txt --whole-minutes") == CommandResult {
      stdout: """
        Otters, 2026-09-12 v Herons
        20:00 of play, 2 a side. Each child is promised 60% of the play they were there for.

        Lineups
          Period 1   0:00  to  10:10  1 2
                    10:10  to  12:50  2 of (1 2 3 4)
                    12:50  to  20:00  1 3

        Minutes
          #  Child  Least  Greatest  Promised  Verdict
          1  Ava       17        20        12  met
          2  Bo        10        13        12  unclear
          3  Cy         7        10        12  SHORT by at least 2 min
          4  Di         0         3        12  SHORT by at least 9 min

        These minutes assume that no substitution was missed without a trace.

        """,
    }

    expect run_command("matches a.txt") == CommandResult {
      stdout: """
        Otters, 2026-09-12 v Herons
        20:00 of play, 2 a side. Each child is promised 60% of the play they were there for.

        Lineups
          Period 1   0:00  to  10:10  1 2
                    10:10  to  12:50  2 of (1 2 3 4)
                    12:50  to  20:00  1 3

        Minutes
          #  Child  Least  Greatest  Promised  Verdict
          1  Ava    17:20     20:00     12:00  met
          2  Bo     10:10     12:50     12:00  unclear
          3  Cy      7:10      9:50     12:00  SHORT by at least 2:10
          4  Di      0:00      2:40     12:00  SHORT by at least 9:20

        These minutes assume that no substitution was missed without a trace.

        """,
    }

    unknown = run_command("ask a.txt --unknown")
    expect run_command("ask a.txt --whole-minutes") == CommandResult {
      exit_code: 2,
      stderr: unknown.stderr.replace("--unknown", "--whole-minutes"),
    }
  })
}

test "with whole minutes, confirmations and contradictions keep their seconds" with scenarios {
  with_tool(() => {
    body = "absent Di; 0 start; 0 lineup 1 2; 5:15 goal 3; "
      + "19:10 to 19:40 played Ava; 19 lineup 1 2; 20 end; "
      + "match 2026-09-19 v Badgers; 0 start; 0 lineup 1 3; 20 end"
    write_file("a.txt", small_file(body, heading: "2026-09-12 v Herons"))
    expect run_command("matches --whole-minutes a.txt --date 2026-09-12") == CommandResult {
      stdout: """
        Otters, 2026-09-12 v Herons
        20:00 of play, 2 a side. Each child is promised 50% of the play they were there for.

        Lineups
          Period 1  0:00  to  20:00  1 2

        Minutes
          #  Child  Least  Greatest  Promised  Verdict
          1  Ava       20        20        10  met
          2  Bo        20        20        10  met
          3  Cy         0         0        10  doubtful: up to 20 min if more was missed
          4  Di         -         -         -  absent

        Confirmed
          a.txt:13: 19:10 to 19:40 played Ava

        Contradictions
          a.txt:12: 5:15 goal 3
            This needs #3 Cy on the field, but the earlier notes point to the bench.
              See line 11: 0 lineup 1 2

        It takes 1 missed substitution or wrong number to reconcile the notes.
        These minutes allow for every way of doing that, and assume that there were no more.

        """,
    }
  })
}

test "a late child's promise is given in whole minutes" with scenarios {
  with_tool(() => {
    body = "absent Di; 0 start; 0 lineup 1 2; 4:20 arrives Cy; " + "10 sub off 2 on 3; 20 end"
    write_file("a.txt", small_file(body, heading: "2026-09-12 v Herons"))
    expect run_command("matches a.txt --whole-minutes") == CommandResult {
      stdout: """
        Otters, 2026-09-12 v Herons
        20:00 of play, 2 a side. Each child is promised 50% of the play they were there for.

        Lineups
          Period 1   0:00  to  10:00  1 2
                    10:00  to  20:00  1 3

        Minutes
          #  Child  Least  Greatest  Promised  Verdict
          1  Ava       20        20        10  met
          2  Bo        10        10        10  met
          3  Cy        10        10         8  met
          4  Di         -         -         -  absent

        These minutes assume that no substitution was missed without a trace.

        """,
    }
  })
}

test "whole minutes say no more than is known, even where the nearest minute would" with scenarios {
  with_tool(() => {
    body = "0 start; 0 lineup 1 2; 5 goal 3; 10:50 sub off 2 on 4; 19 lineup 1 4; 20:10 end"
    write_file("a.txt", small_file(body))
    expect section(run_command("matches a.txt").stdout, "Minutes")[1..] == [
      "1 Ava 20:10 20:10 10:05 met",
      "2 Bo 10:50 10:50 10:05 met",
      "3 Cy 0:00 0:00 10:05 doubtful: up to 20:10 if more was missed",
      "4 Di 9:20 9:20 10:05 SHORT by at least 0:45",
    ]
    expect section(run_command("matches a.txt --whole-minutes").stdout, "Minutes")[1..] == [
      "1 Ava 20 21 11 met",
      "2 Bo 10 11 11 met",
      "3 Cy 0 0 11 doubtful: up to 21 min if more was missed",
      "4 Di 9 10 11 SHORT by at least 0:45",
    ]
  })
}

test "with whole minutes, a shortfall of under a minute keeps its seconds" with scenarios {
  with_tool(() => {
    (time, ava, cy) = each(
      ("7:40", "7 8 8 met", "7 8 8 SHORT by at least 0:10"),
      ("8:29", "8 9 8 met", "6 7 8 SHORT by at least 0:59"),
      ("8:30", "8 9 8 met", "6 7 8 SHORT by at least 1 min"),
    )
    write_file(
      "a.txt",
      small_file("absent Di; 0 start; 0 lineup 1 2; {time} sub off 1 on 3; 15 end"),
    )
    expect section(run_command("matches a.txt --whole-minutes").stdout, "Minutes")[1..]
      == ["1 Ava {ava}", "2 Bo 15 15 8 met", "3 Cy {cy}", "4 Di - - - absent"]
  })
}

test "a season total is rounded once, from the exact times" with scenarios {
  with_tool(() => {
    played = "absent Di; 0 start; 0 lineup 1 2; 10:20 gap; 12:40 resume; 12:40 lineup 1 3; 20 end"
    body = "{played}; match 2026-09-19 v Badgers; {played}; " + "match 2026-09-26 v Foxes; {played}"
    write_file("a.txt", small_file(body, heading: "2026-09-12 v Herons", promise: 60))
    expect run_command("season a.txt --times 3 --whole-minutes") == CommandResult {
      stdout: """
        Short in at least 3 matches
          Cy (Otters): short in 3 of 3 matches
            2026-09-12 v Herons: at most 10 min of the 12 min promised
            2026-09-19 v Badgers: at most 10 min of the 12 min promised
            2026-09-26 v Foxes: at most 10 min of the 12 min promised

        Season totals
          Team    Child  Met  Unclear  Doubtful  Short  Least  Greatest  Promised
          Otters  Ava      3        0         0      0     53        60        36
          Otters  Bo       0        3         0      0     31        38        36
          Otters  Cy       0        0         0      3     22        29        36
          Otters  Di       0        0         0      0      0         0         0

        These minutes assume the fewest mistakes that reconcile each match's notes.

        """,
    }
  })
}

test "a child who's short by seconds stays on the season list in whole minutes" with scenarios {
  with_tool(() => {
    played = "absent Di; 0 start; 0 lineup 1 2; 11:10 sub off 2 on 3; 20:20 end"
    close = "absent Di; 0 start; 0 lineup 1 2; 10:11 sub off 2 on 3; 20:20 end"
    write_file("a.txt", small_file("{played}; match 2026-09-19; {close}"))
    report = run_command("season a.txt --whole-minutes").stdout
    expect section(report, "Short in at least 2 matches") == [
      "Cy (Otters): short in 2 of 2 matches",
      "2026-09-12: at most 10 min of the 11 min promised",
      "2026-09-19: at most 11 min of the 11 min promised",
    ]
    expect section(report, "Season totals")[1..] == [
      "Otters Ava 2 0 0 0 40 41 21",
      "Otters Bo 2 0 0 0 21 22 21",
      "Otters Cy 0 0 0 2 19 20 21",
      "Otters Di 0 0 0 0 0 0 0",
    ]
  })
}

test "the help describes --whole-minutes, except for ask" with scenarios {
  with_tool(() => {
    help = run_command(each("--help", "matches --help", "season --help")).stdout
    expect help.contains("--whole-minutes")
    expect not run_command("ask --help").stdout.contains("--whole-minutes")
  })
}

const example: [u8] = embed "../examples/otters.txt"

test "the README's example" with scenarios {
  with_tool(() => {
    write_file("otters.txt", example)
    report = run_command("matches otters.txt --date 2026-09-12").stdout
    expect report.contains("31:00  to  33:20  1 3 4 and 2 of (5 6 7)\n")
    expect report.contains("5  Elena Ruiz  16:00     30:00     20:00  unclear\n")
    expect report.contains("7  Gus Novak   21:40     24:00     20:00  met\n")
    expect report.contains("bench.\n      See line 23: 25:00 lineup 1 3 4 5 6\n\n")
    rounded = run_command("matches otters.txt --date 2026-09-12 --whole-minutes").stdout
    expect rounded.contains("5  Elena Ruiz     16        30        20  unclear\n")
    expect rounded.contains("7  Gus Novak      21        24        20  met\n")
    expect rounded.contains("8  Hana Sato       5         6        20  SHORT by at least 14 min\n")
    expect run_command("season otters.txt").stdout
      .starts_with("Short in at least 2 matches\n  Hana Sato (Otters): short in 2 of 2 matches\n")
  })
}

test "the README's round of asking, confirming and reporting" with scenarios {
  with_tool(() => {
    write_file("otters.txt", example)
    expect run_command("ask otters.txt").stdout == """
      Otters, 2026-09-12 v Herons
        #5 Elena Ruiz is unclear, and needs 4:00 of this play:
          31:00 to 45:00
        #6 Finn Walsh is unclear, and needs 4:00 of this play:
          31:00 to 45:00

      """
    answer = "31:00 to 45:00 played Elena Ruiz\n"
    write_file("otters.txt", example.replace("\nmatch 2026-09-19", "{answer}\nmatch 2026-09-19"))
    report = run_command("matches otters.txt --date 2026-09-12").stdout
    expect report.contains("5  Elena Ruiz  30:00     30:00     20:00  met\n")
    expect report.contains("6  Finn Walsh  16:00     18:20     20:00  SHORT by at least 1:40\n")
    expect report.contains("\nConfirmed\n  otters.txt:30: {answer}\n")
    expect run_command("ask otters.txt").stdout == "Nothing to ask.\n"
  })
}

// The parts of a report that don't give playing time.
fn other_parts(report: Str) -> List<Text> {
  timed = ["Minutes\n", "Short in at least ", "Season totals\n"]
  report.split_text("\n\n")
    .filter(text => not timed.any(heading => text.starts_with(heading)))
    .map(text => "{text}")
}

test "whole minutes leave the rest of each report as it is" (seed: u64) with scenarios {
  sheet = coach.sheet(seed)
  with_tool(() => {
    write_file("a.txt", sheet.text())
    for command in ["matches a.txt", "season a.txt"] {
      exact = other_parts(run_command(command).stdout)
      expect not exact.is_empty()
      expect other_parts(run_command("{command} --whole-minutes").stdout) == exact
    }
  })
}
