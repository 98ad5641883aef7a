// The report of `matches`: its lineups, minutes, verdicts and contradictions.
import server/scenarios { CommandResult, run_command, write_file }
import ../main { contradictory_lines, findings, section, with_tool }
import ../sketch { small_file }

test "a match's report" with scenarios {
  with_tool(() => {
    write_file("a.txt", small_file("absent Di; 0 start; 0 lineup 1 2; 15 sub on 3; 20 end"))
    expect run_command("matches a.txt") == CommandResult {
      stdout: """
        Otters, 2026-09-12
        20:00 of play, 2 a side. Each child is promised 50% of the play they were there for.

        Lineups
          Period 1   0:00  to  15:00  1 2
                    15:00  to  20:00  3 and 1 of (1 2)

        Minutes
          #  Child  Least  Greatest  Promised  Verdict
          1  Ava    15:00     20:00     10:00  met
          2  Bo     15:00     20:00     10:00  met
          3  Cy      5:00      5:00     10:00  SHORT by at least 5:00
          4  Di         -         -         -  absent

        These minutes assume that no substitution was missed without a trace.

        """,
    }
  })
}

test "a field with nobody on it is reported as that" with scenarios {
  with_tool(() => {
    write_file("a.txt", small_file("absent Bo; absent Cy; absent Di; 0 start; 5 leaves Ava; 9 end"))
    expect section(run_command("matches a.txt").stdout, "Lineups")
      == ["Period 1 0:00 to 5:00 1", "5:00 to 9:00 nobody"]
  })
}

test "the promise is the file's, or else the match's own" with scenarios {
  with_tool(() => {
    played = "0 start; 0 lineup 1 2; 15 sub off 1 on 3; 20 end"
    text = small_file("{played}; match 2026-09-19; promise 80%; {played}", promise: 25)
    write_file("a.txt", text)
    report = run_command("matches a.txt").stdout
    expect report.contains("Cy      5:00      5:00      5:00  met\n")
    expect report.contains("Ava    15:00     15:00     16:00  SHORT by at least 1:00\n")
  })
}

test "a child who fills the place that the team gets back replaces nobody" with scenarios {
  with_tool(() => {
    never_played = "0:00 0:00 10:00 SHORT by at least 10:00"
    (absent, cy, di) = each(
      ("absent Cy; absent Di; ", "- - - absent", "- - - absent"),
      ("absent Di; ", never_played, "- - - absent"),
      ("", never_played, never_played),
    )
    back = each("10 players 2; 10 sub on 2", "10 sub on 2; 10 players 2")
    expect findings("{absent}0 start; 0 lineup 1 2; 5 players 1; 5 bench 2; {back}; 20 end") == [
      "Period 1 0:00 to 5:00 1 2",
      "5:00 to 10:00 1",
      "10:00 to 20:00 1 2",
      "1 Ava 20:00 20:00 10:00 met",
      "2 Bo 15:00 15:00 10:00 met",
      "3 Cy {cy}",
      "4 Di {di}",
    ]
  })
}

test "a match's report quotes its contradictions" with scenarios {
  with_tool(() => {
    write_file("a.txt", small_file("0 start; 0 lineup 1 2; 5 seen 3 33 // blurry; 20 end"))
    expect run_command("matches a.txt").stdout.cut_text("Contradictions\n").1 == """
        a.txt:11: 5 seen 3 33
          Nobody wears #33, so this could have been anyone.
          This needs #3 Cy on the field, but the earlier notes point to the bench.
            See line 10: 0 lineup 1 2

      It takes 1 missed substitution or wrong number to reconcile the notes.
      These minutes allow for every way of doing that, and assume that there were no more.

      """
  })
}

test "a clash is printed with all the lines that it takes" with scenarios {
  with_tool(() => {
    write_file("a.txt", small_file("0 start; 0 lineup 1; 1 goal 2; 2 goal 3; 20 end"))
    expect section(run_command("matches a.txt").stdout, "Contradictions")[2..]
      == ["See line 10: 0 lineup 1", "See line 11: 1 goal 2"]
  })
}

test "a substitution with no numbers still changed somebody" with scenarios {
  with_tool(() => {
    body = "absent Di; 0 start; 0 lineup 1 2; 2 sub off ? on ?; 19 lineup 1 2; 20 end"
    write_file("a.txt", small_file(body))
    report = run_command("matches a.txt").stdout
    expect not report.contains("SHORT")
    expect contradictory_lines(report) == [12]
  })
}

test "a child on the bench whose number was missed is still a spare player" with scenarios {
  with_tool(() => {
    write_file("a.txt", small_file("absent Di; 0 start; 2 bench ?; 5 bench 3 ?; 20 end"))
    expect contradictory_lines(run_command("matches a.txt").stdout) == [12]
  })
}

test "a child who scores between two lineups that leave him out isn't short" with scenarios {
  with_tool(() => {
    write_file("a.txt", small_file("0 start; 0 lineup 1 2; 5 goal 3; 19 lineup 1 2; 20 end"))
    expect run_command("matches a.txt") == CommandResult {
      stdout: """
        Otters, 2026-09-12
        20:00 of play, 2 a side. Each child is promised 50% of the play they were there for.

        Lineups
          Period 1  0:00  to  20:00  1 2

        Minutes
          #  Child  Least  Greatest  Promised  Verdict
          1  Ava    20:00     20:00     10:00  met
          2  Bo     20:00     20:00     10:00  met
          3  Cy      0:00      0:00     10:00  doubtful: up to 20:00 if more was missed
          4  Di      0:00      0:00     10:00  SHORT by at least 10:00

        Contradictions
          a.txt:11: 5 goal 3
            This needs #3 Cy on the field, but the earlier notes point to the bench.
              See line 10: 0 lineup 1 2

        It takes 1 missed substitution or wrong number to reconcile the notes.
        These minutes allow for every way of doing that, and assume that there were no more.

        """,
    }
  })
}

test "a child who may have come on with another isn't short" with scenarios {
  with_tool(() => {
    write_file("a.txt", small_file("0 start; 0 lineup 1 2; 12 goal 3; 20 end"))
    expect section(run_command("matches a.txt").stdout, "Minutes")[1..] == [
      "1 Ava 0:00 20:00 10:00 unclear",
      "2 Bo 0:00 20:00 10:00 unclear",
      "3 Cy 0:00 20:00 10:00 unclear",
      "4 Di 0:00 0:00 10:00 doubtful: up to 20:00 if more was missed",
    ]
  })
}

test "a substitution with no room makes a gap of the periods that a `same` joins" with scenarios {
  with_tool(() => {
    body = "0 start; 0 lineup 1 2; 5 sub off ? on ?; 9 lineup 1 2; 10 end; 12 same; 15 start; "
      + "25 end; 30 start; 30 lineup 3 4; 40 end"
    write_file("a.txt", small_file(body))
    expect run_command("matches a.txt") == CommandResult {
      stdout: """
        Otters, 2026-09-12
        30:00 of play, 2 a side. Each child is promised 50% of the play they were there for.

        Lineups
          Period 1   0:00  to  10:00  2 of (1 2 3 4)
          Period 2  15:00  to  25:00  2 of (1 2 3 4)
          Period 3  30:00  to  40:00  3 4

        Minutes
          #  Child  Least  Greatest  Promised  Verdict
          1  Ava     0:00     20:00     15:00  unclear
          2  Bo      0:00     20:00     15:00  unclear
          3  Cy     10:00     30:00     15:00  unclear
          4  Di     10:00     30:00     15:00  unclear

        Contradictions
          a.txt:11: 5 sub off ? on ?
            The other notes leave no room to change 1 child here, so this part of the match is read as a gap.

        These minutes assume that no substitution was missed without a trace.

        """,
    }
  })
}

test "notes that are wrong by themselves are each given their reason" with scenarios {
  with_tool(() => {
    body = "absent Di; 0 start; 0 lineup 1 2; 2 goal 4; 3 seen 1 1; 4 lineup 1 2 ?; "
      + "5 bench 3 ?; 20 end; 21 goal 1"
    write_file("a.txt", small_file(body))
    expect run_command("matches a.txt") == CommandResult {
      stdout: """
        Otters, 2026-09-12
        20:00 of play, 2 a side. Each child is promised 50% of the play they were there for.

        Lineups
          Period 1  0:00  to  20:00  1 2

        Minutes
          #  Child  Least  Greatest  Promised  Verdict
          1  Ava    20:00     20:00     10:00  met
          2  Bo     20:00     20:00     10:00  met
          3  Cy      0:00      0:00     10:00  SHORT by at least 10:00
          4  Di         -         -         -  absent

        Contradictions
          a.txt:12: 2 goal 4
            #4 Di wasn't there, so this could have been anyone.
          a.txt:13: 3 seen 1 1
            #1 Ava is named twice.
          a.txt:14: 4 lineup 1 2 ?
            This puts 3 on the field, in a team of 2.
          a.txt:15: 5 bench 3 ?
            This puts 2 on the bench, with 1 to spare.
          a.txt:17: 21 goal 1
            This isn't during play, so it's left out.

        These minutes assume that no substitution was missed without a trace.

        """,
    }
  })
}

test "a clash quotes the sightings that fill the team, or that place a child who leaves"
    with scenarios {
  with_tool(() => {
    body = "absent Di; 0 start; 1 goal 1; 2 goal 2; 3 goal 3; 4 lineup 1 3; 20 end; "
      + "match 2026-09-19; absent Di; 0 start; 0 lineup 1 2; 4 seen 1 2; 5 leaves Ava; 20 end"
    write_file("a.txt", small_file(body))
    expect run_command("matches a.txt") == CommandResult {
      stdout: """
        Otters, 2026-09-12
        20:00 of play, 2 a side. Each child is promised 50% of the play they were there for.

        Lineups
          Period 1  0:00  to   3:00  1 and 1 of (2 3)
                    3:00  to  20:00  1 3

        Minutes
          #  Child  Least  Greatest  Promised  Verdict
          1  Ava    20:00     20:00     10:00  met
          2  Bo      0:00      3:00     10:00  SHORT by at least 7:00
          3  Cy     17:00     20:00     10:00  met
          4  Di         -         -         -  absent

        Contradictions
          a.txt:13: 3 goal 3
            This needs #3 Cy on the field, but the earlier notes point to the bench.
              See line 11: 1 goal 1
              See line 12: 2 goal 2

        It takes 1 missed substitution or wrong number to reconcile the notes.
        These minutes allow for every way of doing that, and assume that there were no more.


        Otters, 2026-09-19
        20:00 of play, 2 a side. Each child is promised 50% of the play they were there for.

        Lineups
          Period 1  0:00  to   4:00  1 2
                    4:00  to   5:00  2 and 1 of (1 3)
                    5:00  to  20:00  2 3

        Minutes
          #  Child  Least  Greatest  Promised  Verdict
          1  Ava     4:00      5:00      2:30  met
          2  Bo     20:00     20:00     10:00  met
          3  Cy     15:00     16:00     10:00  met
          4  Di         -         -         -  absent

        Contradictions
          a.txt:21: 5 leaves Ava
            #1 Ava leaves from the field, but no substitution is noted.
              See line 20: 4 seen 1 2

        It takes 1 missed substitution or wrong number to reconcile the notes.
        These minutes allow for every way of doing that, and assume that there were no more.

        """,
    }
  })
}
