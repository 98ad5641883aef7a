// The questions of `ask`.
import server/scenarios { CommandResult, run_command, write_file }
import ../main { refused, with_tool }
import ../sketch { small_file }

test "the questions come by match, with the doubtful children first" with scenarios {
  with_tool(() => {
    body = "0 start; 0 lineup 1 2; 8 gap; 10 end; 10 start; "
      + "13 resume; 13 lineup 3 4; 20 end; ; "
      + "match 2026-09-12 v Herons; 0 start; 0 lineup 1 2; 12 goal 3; 20 end; ; "
      + "match 2026-09-05 v Foxes; 0 start; 0 lineup 1 2; 10 sub off 1 on 3; 20 end"
    write_file("a.txt", small_file(body, heading: "2026-09-19 v Badgers"))
    expect run_command("ask a.txt") == CommandResult {
      stdout: """
        Otters, 2026-09-12 v Herons
          #4 Di is doubtful, and needs 10:00 of this play:
            0:00 to 20:00
          #1 Ava is unclear, and needs 10:00 of this play:
            0:00 to 20:00
          #2 Bo is unclear, and needs 10:00 of this play:
            0:00 to 20:00
          #3 Cy is unclear, and needs 10:00 of this play:
            0:00 to 20:00

        Otters, 2026-09-19 v Badgers
          #1 Ava is unclear, and needs 2:00 of this play:
            8:00 to 10:00
            10:00 to 13:00
          #2 Bo is unclear, and needs 2:00 of this play:
            8:00 to 10:00
            10:00 to 13:00
          #3 Cy is unclear, and needs 3:00 of this play:
            8:00 to 10:00
            10:00 to 13:00
          #4 Di is unclear, and needs 3:00 of this play:
            8:00 to 10:00
            10:00 to 13:00

        """,
    }
  })
}

test "the questions leave out confirmed play, and other days" with scenarios {
  with_tool(() => {
    body = "0 start; 0 lineup 1 4; 3 sub off 4 on 2; 14 goal 3; "
      + "20 end; 5 to 7 sat Di; 14 to 15:30 played Bo; ; "
      + "match 2026-09-19 v Badgers; 0 start; 20 end"
    write_file("a.txt", small_file(body, heading: "2026-09-12 v Herons"))
    expect run_command("ask a.txt --date 2026-09-12") == CommandResult {
      stdout: """
        Otters, 2026-09-12 v Herons
          #4 Di is doubtful, and needs 10:00 of this play:
            0:00 to 5:00
            7:00 to 14:00
          #1 Ava is unclear, and needs 10:00 of this play:
            0:00 to 20:00
          #3 Cy is unclear, and needs 10:00 of this play:
            0:00 to 20:00

        """,
    }
  })
}

test "there's nothing to ask once the answers settle every verdict" with scenarios {
  with_tool(() => {
    body = "0 start; 0 lineup 1 2; 8 gap; 13 resume; 13 lineup 3 4; "
      + "20 end; 8 to 11 played Ava; 8 to 13 played Bo; 11 to 13 played Cy"
    write_file("a.txt", small_file(body, heading: "2026-09-12 v Herons"))
    expect run_command("ask a.txt") == CommandResult { stdout: "Nothing to ask.\n" }
    expect run_command("ask a.txt --date 2026-09-13") == refused("there's no match on 2026-09-13")
    expect run_command("ask a.txt a.txt") == refused("a.txt:8: this match is already at a.txt:8")
  })
}
