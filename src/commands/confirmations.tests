// What the reports make of confirmations.
import server/scenarios { CommandResult, run_command, write_file }
import ../main { refused, with_tool }
import ../sketch { small_file }

test "a match's report lists its confirmations as they were written" with scenarios {
  with_tool(() => {
    body = "0 start; 0 lineup 1 2; 4 gap; 10 end; 15 start; 21 resume; "
      + "21 lineup 3 4; 25 end; 6:30 to 19 played cy  // the coach's sheet; 4 to 21 sat Di; "
      + "4 to 10 played Ava; 8 to 10 played Cy"
    write_file("a.txt", small_file(body, heading: "2026-09-12 v Herons"))
    expect run_command("matches a.txt") == CommandResult {
      stdout: """
        Otters, 2026-09-12 v Herons
        20:00 of play, 2 a side. Each child is promised 50% of the play they were there for.

        Lineups
          Period 1   0:00  to   4:00  1 2
                     4:00  to   6:30  1 and 1 of (2 3)
                     6:30  to  10:00  1 3
          Period 2  15:00  to  19:00  3 and 1 of (1 2)
                    19:00  to  21:00  2 of (1 2 3)
                    21:00  to  25:00  3 4

        Minutes
          #  Child  Least  Greatest  Promised  Verdict
          1  Ava    10:00     16:00     10:00  met
          2  Bo      4:00     12:30     10:00  unclear
          3  Cy     11:30     16:00     10:00  met
          4  Di      4:00      4:00     10:00  SHORT by at least 6:00

        Confirmed
          a.txt:17: 6:30 to 19 played cy
          a.txt:18: 4 to 21 sat Di
          a.txt:19: 4 to 10 played Ava
          a.txt:20: 8 to 10 played Cy

        These minutes assume that no substitution was missed without a trace.

        """,
    }
  })
}

test "a confirmation is printed as a clash" with scenarios {
  with_tool(() => {
    body = "0 start; 0 lineup 1 2; 20 end; 5 to 20 played Cy"
    write_file("a.txt", small_file(body, heading: "2026-09-12 v Herons"))
    expect run_command("matches a.txt") == CommandResult {
      stdout: """
        Otters, 2026-09-12 v Herons
        20:00 of play, 2 a side. Each child is promised 50% of the play they were there for.

        Lineups
          Period 1  0:00  to   5:00  2 of (1 2 3)
                    5:00  to  20:00  3 and 1 of (1 2)

        Minutes
          #  Child  Least  Greatest  Promised  Verdict
          1  Ava     0:00     20:00     10:00  unclear
          2  Bo      0:00     20:00     10:00  unclear
          3  Cy     15:00     20:00     10:00  met
          4  Di      0:00      0:00     10:00  doubtful: up to 20:00 if more was missed

        Confirmed
          a.txt:12: 5 to 20 played Cy

        Contradictions
          a.txt:12: 5 to 20 played Cy
            This needs #3 Cy on the field, but the earlier notes point to the bench.
              See line 10: 0 lineup 1 2

        It takes 1 missed substitution or wrong number to reconcile the notes.
        These minutes allow for every way of doing that, and assume that there were no more.

        """,
    }
  })
}

test "a confirmation is printed as the cause of a clash" with scenarios {
  with_tool(() => {
    body = "0 to 20 played Ava; 10 to 12 played Cy; 0 start; "
      + "0 lineup 1 2; 10 sub off 2 on 3; 12 gap; 14 bench 1; 20 end"
    write_file("a.txt", small_file(body, heading: "2026-09-12 v Herons"))
    expect run_command("matches a.txt") == CommandResult {
      stdout: """
        Otters, 2026-09-12 v Herons
        20:00 of play, 2 a side. Each child is promised 50% of the play they were there for.

        Lineups
          Period 1   0:00  to  10:00  1 2
                    10:00  to  12:00  1 3
                    12:00  to  20:00  1 and 1 of (2 3 4)

        Minutes
          #  Child  Least  Greatest  Promised  Verdict
          1  Ava    20:00     20:00     10:00  met
          2  Bo     10:00     18:00     10:00  met
          3  Cy      2:00     10:00     10:00  unclear
          4  Di      0:00      8:00     10:00  SHORT by at least 2:00

        Confirmed
          a.txt:9: 0 to 20 played Ava
          a.txt:10: 10 to 12 played Cy

        Contradictions
          a.txt:15: 14 bench 1
            This needs #1 Ava on the bench, but the earlier notes point to the field.
              See line 9: 0 to 20 played Ava

        It takes 1 missed substitution or wrong number to reconcile the notes.
        These minutes allow for every way of doing that, and assume that there were no more.

        """,
    }
  })
}

test "a season's report has the verdicts that confirmations give" with scenarios {
  with_tool(() => {
    body = "0 start; 0 lineup 1 2; 12 goal 3; 20 end; 0 to 11 sat Di; "
      + "; "
      + "match 2026-09-19 v Badgers; 0 start; 0 lineup 1 2; 5 gap; 20 end; 5 to 20 played Ava; "
      + "5 to 20 played Cy"
    write_file("a.txt", small_file(body, heading: "2026-09-12 v Herons"))
    expect run_command("season a.txt") == CommandResult {
      stdout: """
        Short in at least 2 matches
          Di (Otters): short in 2 of 2 matches
            2026-09-12 v Herons: at most 0:00 of the 10:00 promised (has contradictions)
            2026-09-19 v Badgers: at most 0:00 of the 10:00 promised

        Season totals
          Team    Child  Met  Unclear  Doubtful  Short  Least  Greatest  Promised
          Otters  Ava      1        1         0      0  20:00     40:00     20:00
          Otters  Bo       0        1         0      1   5:00     25:00     20:00
          Otters  Cy       1        1         0      0  15:00     35:00     20:00
          Otters  Di       0        0         0      2   0:00      0:00     20:00

        Contradictions
          a.txt:11: 12 goal 3
            This needs #3 Cy on the field, but the earlier notes point to the bench.
              See line 10: 0 lineup 1 2

        These minutes assume the fewest mistakes that reconcile each match's notes.

        """,
    }
  })
}

test "a confirmation of a child who isn't there yet is refused" with scenarios {
  with_tool(() => {
    body = "0 start; 0 lineup 1 2; 8 arrives Cy; 20 end; " + "8 to 20 sat Di; 7 to 20 played Cy"
    write_file("a.txt", small_file(body, heading: "2026-09-12 v Herons"))
    expect run_command("{each("matches", "season", "ask")} a.txt")
      == refused("a.txt:14: at 7:00, Cy isn't there")
  })
}

test "confirmations that disagree are refused, with the lines of both" with scenarios {
  with_tool(() => {
    body = "0 start; 0 lineup 1 2; 20 end; 5 to 9 sat Ava; 0 to 6 played Ava"
    write_file("a.txt", small_file(body))
    expect run_command("ask a.txt")
      == refused("a.txt:13: at 5:00, Ava can't have both played and sat (see line 12)")
  })
}
