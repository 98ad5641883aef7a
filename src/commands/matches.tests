// The report of `matches`: its lineups, minutes, verdicts and contradictions.
import server/scenarios { CommandResult, run_command, write_file }
import ../main { contradictory_lines, findings, section, with_tool }
import ../sketch { small_file }

test "a match's report" with scenarios {
  with_tool(() => {
    write_file("a.txt", small_file("absent Di; 0 start; 0 lineup 1 2; 15 sub on 3; 20 end"))
    expect run_command("matches a.txt") == CommandResult {
      stdout: """
        Otters, 2026-09-12
        20:00 of play, 2 a side. Each child is promised 50% of the play they were there for.

        Lineups
          Period 1   0:00  to  15:00  1 2
                    15:00  to  20:00  3 and 1 of (1 2)

        Minutes
          #  Child  Least  Greatest  Promised  Verdict
          1  Ava    15:00     20:00     10:00  met
          2  Bo     15:00     20:00     10:00  met
          3  Cy      5:00      5:00     10:00  SHORT by at least 5:00
          4  Di         -         -         -  absent

        These minutes assume that no substitution was missed without a trace.

        """,
    }
  })
}

test "a field with nobody on it is reported as that" with scenarios {
  with_tool(() => {
    write_file("a.txt", small_file("absent Bo; absent Cy; absent Di; 0 start; 5 leaves Ava; 9 end"))
    expect section(run_command("matches a.txt").stdout, "Lineups")
      == ["Period 1 0:00 to 5:00 1", "5:00 to 9:00 nobody"]
  })
}

test "the promise is the file's, or else the match's own" with scenarios {
  with_tool(() => {
    played = "0 start; 0 lineup 1 2; 15 sub off 1 on 3; 20 end"
    text = small_file("{played}; match 2026-09-19; promise 80%; {played}", promise: 25)
    write_file("a.txt", text)
    report = run_command("matches a.txt").stdout
    expect report.contains("Cy      5:00      5:00      5:00  met\n")
    expect report.contains("Ava    15:00     15:00     16:00  SHORT by at least 1:00\n")
  })
}

test "a child who fills the place that the team gets back replaces nobody" with scenarios {
  with_tool(() => {
    never_played = "0:00 0:00 10:00 SHORT by at least 10:00"
    (absent, cy, di) = each(
      ("absent Cy; absent Di; ", "- - - absent", "- - - absent"),
      ("absent Di; ", never_played, "- - - absent"),
      ("", never_played, never_played),
    )
    back = each("10 players 2; 10 sub on 2", "10 sub on 2; 10 players 2")
    expect findings("{absent}0 start; 0 lineup 1 2; 5 players 1; 5 bench 2; {back}; 20 end") == [
      "Period 1 0:00 to 5:00 1 2",
      "5:00 to 10:00 1",
      "10:00 to 20:00 1 2",
      "1 Ava 20:00 20:00 10:00 met",
      "2 Bo 15:00 15:00 10:00 met",
      "3 Cy {cy}",
      "4 Di {di}",
    ]
  })
}

test "a match's report quotes its contradictions" with scenarios {
  with_tool(() => {
    write_file("a.txt", small_file("0 start; 0 lineup 1 2; 5 seen 3 33 // blurry; 20 end"))
    expect run_command("matches a.txt").stdout.cut_text("Contradictions\n").1 == """
        a.txt:11: 5 seen 3 33
          Nobody wears #33, so this could have been anyone.
          This needs #3 Cy on the field, but the earlier notes point to the bench.
            See line 10: 0 lineup 1 2

      It takes 1 missed substitution or wrong number to reconcile the notes.
      These minutes allow for every way of doing that, and assume that there were no more.

      """
  })
}

test "a clash is printed with all the lines that it takes" with scenarios {
  with_tool(() => {
    write_file("a.txt", small_file("0 start; 0 lineup 1; 1 goal 2; 2 goal 3; 20 end"))
    expect section(run_command("matches a.txt").stdout, "Contradictions")[2..]
      == ["See line 10: 0 lineup 1", "See line 11: 1 goal 2"]
  })
}

test "a substitution with no numbers still changed somebody" with scenarios {
  with_tool(() => {
    body = "absent Di; 0 start; 0 lineup 1 2; 2 sub off ? on ?; 19 lineup 1 2; 20 end"
    write_file("a.txt", small_file(body))
    report = run_command("matches a.txt").stdout
    expect not report.contains("SHORT")
    expect contradictory_lines(report) == [12]
  })
}

test "a child on the bench whose number was missed is still a spare player" with scenarios {
  with_tool(() => {
    write_file("a.txt", small_file("absent Di; 0 start; 2 bench ?; 5 bench 3 ?; 20 end"))
    expect contradictory_lines(run_command("matches a.txt").stdout) == [12]
  })
}

test "a child who scores between two lineups that leave him out isn't short" with scenarios {
  with_tool(() => {
    write_file("a.txt", small_file("0 start; 0 lineup 1 2; 5 goal 3; 19 lineup 1 2; 20 end"))
    expect run_command("matches a.txt") == CommandResult {
      stdout: """
        Otters, 2026-09-12
        20:00 of play, 2 a side. Each child is promised 50% of the play they were there for.

        Lineups
          Period 1  0:00  to  20:00  1 2

        Minutes
          #  Child  Least  Greatest  Promised  Verdict
          1  Ava    20:00     20:00     10:00  met
          2  Bo     20:00     20:00     10:00  met
          3  Cy      0:00      0:00     10:00  doubtful: up to 20:00 if more was missed
          4  Di      0:00      0:00     10:00  SHORT by at least 10:00

        Contradictions
          a.txt:11: 5 goal 3
            This needs #3 Cy on the field, but the earlier notes point to the bench.
              See line 10: 0 lineup 1 2

        It takes 1 missed substitution or wrong number to reconcile the notes.
        These minutes allow for every way of doing that, and assume that there were no more.

        """,
    }
  })
}

test "a child who may have come on with another isn't short" with scenarios {
  with_tool(() => {
    write_file("a.txt", small_file("0 start; 0 lineup 1 2; 12 goal 3; 20 end"))
    expect section(run_command("matches a.txt").stdout, "Minutes")[1..] == [
      "1 Ava 0:00 20:00 10:00 unclear",
      "2 Bo 0:00 20:00 10:00 unclear",
      "3 Cy 0:00 20:00 10:00 unclear",
      "4 Di 0:00 0:00 10:00 doubtful: up to 20:00 if more was missed",
    ]
  })
}
