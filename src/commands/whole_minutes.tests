// What `--whole-minutes` rounds, and what it leaves alone.
import server/scenarios { CommandResult, run_command, write_file }
import ../drawn
import ../main { section, with_tool }
import ../sketch { small_file }

test "whole minutes are bare numbers, and an absent child keeps their dashes" with scenarios {
  with_tool(() => {
    body = "absent Di; 0 start; 0 lineup 1 2; "
      + "20 end; 25 start; 25 lineup 1 2; 29 sub off 2 on 3; 45 end"
    write_file("a.txt", small_file(body, heading: "2026-09-12 v Herons"))
    expect run_command("matches a.txt --whole-minutes") == CommandResult {
      stdout: """
        Otters, 2026-09-12 v Herons
        40:00 of play, 2 a side. Each child is promised 50% of the play they were there for.

        Lineups
          Period 1   0:00  to  20:00  1 2
          Period 2  25:00  to  29:00  1 2
                    29:00  to  45:00  1 3

        Minutes
          #  Child  Least  Greatest  Promised  Verdict
          1  Ava       40        40        20  met
          2  Bo        24        24        20  met
          3  Cy        16        16        20  SHORT by at least 4 min
          4  Di         -         -         -  absent

        These minutes assume that no substitution was missed without a trace.

        """,
    }
  })
}

test "times are rounded only with --whole-minutes, which ask refuses" with scenarios {
  with_tool(() => {
    body = "0 start; 0 lineup 1 2; 10:10 gap; " + "12:50 resume; 12:50 lineup 1 3; 20 end"
    write_file("a.txt", small_file(body, heading: "2026-09-12 v Herons", promise: 60))
    expect run_command("matches a.txt --whole-minutes") == CommandResult {
      stdout: """
        Otters, 2026-09-12 v Herons
        20:00 of play, 2 a side. Each child is promised 60% of the play they were there for.

        Lineups
          Period 1   0:00  to  10:10  1 2
                    10:10  to  12:50  2 of (1 2 3 4)
                    12:50  to  20:00  1 3

        Minutes
          #  Child  Least  Greatest  Promised  Verdict
          1  Ava       17        20        12  met
          2  Bo        10        13        12  unclear
          3  Cy         7        10        12  SHORT by at least 2 min
          4  Di         0         3        12  SHORT by at least 9 min

        These minutes assume that no substitution was missed without a trace.

        """,
    }

    expect run_command("matches a.txt") == CommandResult {
      stdout: """
        Otters, 2026-09-12 v Herons
        20:00 of play, 2 a side. Each child is promised 60% of the play they were there for.

        Lineups
          Period 1   0:00  to  10:10  1 2
                    10:10  to  12:50  2 of (1 2 3 4)
                    12:50  to  20:00  1 3

        Minutes
          #  Child  Least  Greatest  Promised  Verdict
          1  Ava    17:20     20:00     12:00  met
          2  Bo     10:10     12:50     12:00  unclear
          3  Cy      7:10      9:50     12:00  SHORT by at least 2:10
          4  Di      0:00      2:40     12:00  SHORT by at least 9:20

        These minutes assume that no substitution was missed without a trace.

        """,
    }

    unknown = run_command("ask a.txt --unknown")
    expect run_command("ask a.txt --whole-minutes") == CommandResult {
      exit_code: 2,
      stderr: unknown.stderr.replace("--unknown", "--whole-minutes"),
    }
  })
}

test "with whole minutes, confirmations and contradictions keep their seconds" with scenarios {
  with_tool(() => {
    body = "absent Di; 0 start; 0 lineup 1 2; 5:15 goal 3; "
      + "19:10 to 19:40 played Ava; 19 lineup 1 2; 20 end; "
      + "match 2026-09-19 v Badgers; 0 start; 0 lineup 1 3; 20 end"
    write_file("a.txt", small_file(body, heading: "2026-09-12 v Herons"))
    expect run_command("matches --whole-minutes a.txt --date 2026-09-12") == CommandResult {
      stdout: """
        Otters, 2026-09-12 v Herons
        20:00 of play, 2 a side. Each child is promised 50% of the play they were there for.

        Lineups
          Period 1  0:00  to  20:00  1 2

        Minutes
          #  Child  Least  Greatest  Promised  Verdict
          1  Ava       20        20        10  met
          2  Bo        20        20        10  met
          3  Cy         0         0        10  doubtful: up to 20 min if more was missed
          4  Di         -         -         -  absent

        Confirmed
          a.txt:13: 19:10 to 19:40 played Ava

        Contradictions
          a.txt:12: 5:15 goal 3
            This needs #3 Cy on the field, but the earlier notes point to the bench.
              See line 11: 0 lineup 1 2

        It takes 1 missed substitution or wrong number to reconcile the notes.
        These minutes allow for every way of doing that, and assume that there were no more.

        """,
    }
  })
}

test "a late child's promise is given in whole minutes" with scenarios {
  with_tool(() => {
    body = "absent Di; 0 start; 0 lineup 1 2; 4:20 arrives Cy; " + "10 sub off 2 on 3; 20 end"
    write_file("a.txt", small_file(body, heading: "2026-09-12 v Herons"))
    expect run_command("matches a.txt --whole-minutes") == CommandResult {
      stdout: """
        Otters, 2026-09-12 v Herons
        20:00 of play, 2 a side. Each child is promised 50% of the play they were there for.

        Lineups
          Period 1   0:00  to  10:00  1 2
                    10:00  to  20:00  1 3

        Minutes
          #  Child  Least  Greatest  Promised  Verdict
          1  Ava       20        20        10  met
          2  Bo        10        10        10  met
          3  Cy        10        10         8  met
          4  Di         -         -         -  absent

        These minutes assume that no substitution was missed without a trace.

        """,
    }
  })
}

test "whole minutes say no more than is known, even where the nearest minute would" with scenarios {
  with_tool(() => {
    body = "0 start; 0 lineup 1 2; 5 goal 3; 10:50 sub off 2 on 4; 19 lineup 1 4; 20:10 end"
    write_file("a.txt", small_file(body))
    expect section(run_command("matches a.txt").stdout, "Minutes")[1..] == [
      "1 Ava 20:10 20:10 10:05 met",
      "2 Bo 10:50 10:50 10:05 met",
      "3 Cy 0:00 0:00 10:05 doubtful: up to 20:10 if more was missed",
      "4 Di 9:20 9:20 10:05 SHORT by at least 0:45",
    ]
    expect section(run_command("matches a.txt --whole-minutes").stdout, "Minutes")[1..] == [
      "1 Ava 20 21 11 met",
      "2 Bo 10 11 11 met",
      "3 Cy 0 0 11 doubtful: up to 21 min if more was missed",
      "4 Di 9 10 11 SHORT by at least 0:45",
    ]
  })
}

test "with whole minutes, a shortfall of under a minute keeps its seconds" with scenarios {
  with_tool(() => {
    (time, ava, cy) = each(
      ("7:40", "7 8 8 met", "7 8 8 SHORT by at least 0:10"),
      ("8:29", "8 9 8 met", "6 7 8 SHORT by at least 0:59"),
      ("8:30", "8 9 8 met", "6 7 8 SHORT by at least 1 min"),
    )
    write_file(
      "a.txt",
      small_file("absent Di; 0 start; 0 lineup 1 2; {time} sub off 1 on 3; 15 end"),
    )
    expect section(run_command("matches a.txt --whole-minutes").stdout, "Minutes")[1..]
      == ["1 Ava {ava}", "2 Bo 15 15 8 met", "3 Cy {cy}", "4 Di - - - absent"]
  })
}

test "a season total is rounded once, from the exact times" with scenarios {
  with_tool(() => {
    played = "absent Di; 0 start; 0 lineup 1 2; 10:20 gap; 12:40 resume; 12:40 lineup 1 3; 20 end"
    body = "{played}; match 2026-09-19 v Badgers; {played}; " + "match 2026-09-26 v Foxes; {played}"
    write_file("a.txt", small_file(body, heading: "2026-09-12 v Herons", promise: 60))
    expect run_command("season a.txt --times 3 --whole-minutes") == CommandResult {
      stdout: """
        Short in at least 3 matches
          Cy (Otters): short in 3 of 3 matches
            2026-09-12 v Herons: at most 10 min of the 12 min promised
            2026-09-19 v Badgers: at most 10 min of the 12 min promised
            2026-09-26 v Foxes: at most 10 min of the 12 min promised

        Season totals
          Team    Child  Met  Unclear  Doubtful  Short  Least  Greatest  Promised
          Otters  Ava      3        0         0      0     53        60        36
          Otters  Bo       0        3         0      0     31        38        36
          Otters  Cy       0        0         0      3     22        29        36
          Otters  Di       0        0         0      0      0         0         0

        These minutes assume the fewest mistakes that reconcile each match's notes.

        """,
    }
  })
}

test "a child who's short by seconds stays on the season list in whole minutes" with scenarios {
  with_tool(() => {
    played = "absent Di; 0 start; 0 lineup 1 2; 11:10 sub off 2 on 3; 20:20 end"
    close = "absent Di; 0 start; 0 lineup 1 2; 10:11 sub off 2 on 3; 20:20 end"
    write_file("a.txt", small_file("{played}; match 2026-09-19; {close}"))
    report = run_command("season a.txt --whole-minutes").stdout
    expect section(report, "Short in at least 2 matches") == [
      "Cy (Otters): short in 2 of 2 matches",
      "2026-09-12: at most 10 min of the 11 min promised",
      "2026-09-19: at most 11 min of the 11 min promised",
    ]
    expect section(report, "Season totals")[1..] == [
      "Otters Ava 2 0 0 0 40 41 21",
      "Otters Bo 2 0 0 0 21 22 21",
      "Otters Cy 0 0 0 2 19 20 21",
      "Otters Di 0 0 0 0 0 0 0",
    ]
  })
}

test "the help describes --whole-minutes, except for ask" with scenarios {
  with_tool(() => {
    help = run_command(each("--help", "matches --help", "season --help")).stdout
    expect help.contains("--whole-minutes")
    expect not run_command("ask --help").stdout.contains("--whole-minutes")
  })
}

// The parts of a report that don't give playing time.
fn other_parts(report: Str) -> List<Text> {
  timed = ["Minutes\n", "Short in at least ", "Season totals\n"]
  report.split_text("\n\n")
    .filter(text => not timed.any(heading => text.starts_with(heading)))
    .map(text => "{text}")
}

test "whole minutes leave the rest of each report as it is" (seed: u64) with scenarios {
  sheet = drawn.sheet(seed, each(drawn.Kind.all))
  with_tool(() => {
    write_file("a.txt", sheet.text())
    for command in ["matches a.txt", "season a.txt"] {
      exact = other_parts(run_command(command).stdout)
      expect not exact.is_empty()
      expect other_parts(run_command("{command} --whole-minutes").stdout) == exact
    }
  })
}
