// The report of `season`, and what makes two matches the same.
import server/scenarios { CommandResult, run_command, write_file }
import ../main { refused, with_tool }
import ../sketch { small_file }

test "a season's report" with scenarios {
  with_tool(() => {
    write_file("a.txt", small_file("0 start; 0 lineup 1 2; 15 sub off 1 on 3; 20 end"))
    write_file(
      "b.txt",
      small_file("0 start; 0 lineup 1 3; 9 goal 7; 20 end", heading: "2026-09-19"),
    )
    expect run_command("season b.txt a.txt") == CommandResult {
      stdout: """
        Short in at least 2 matches
          Di (Otters): short in 2 of 2 matches
            2026-09-12: at most 0:00 of the 10:00 promised
            2026-09-19: at most 0:00 of the 10:00 promised (has contradictions)

        Season totals
          Team    Child  Met  Unclear  Doubtful  Short  Least  Greatest  Promised
          Otters  Ava      2        0         0      0  35:00     35:00     20:00
          Otters  Bo       1        0         0      1  20:00     20:00     20:00
          Otters  Cy       1        0         0      1  25:00     25:00     20:00
          Otters  Di       0        0         0      2   0:00      0:00     20:00

        Contradictions
          b.txt:11: 9 goal 7
            Nobody wears #7, so this could have been anyone.

        These minutes assume the fewest mistakes that reconcile each match's notes.

        """,
    }

    expect run_command("season a.txt b.txt --times 3").stdout
      .starts_with("Short in at least 3 matches\n  Nobody\n")
    expect run_command("season a.txt --times 0").exit_code == 2
  })
}

test "a doubtful match is attended, but is no shortfall" with scenarios {
  with_tool(() => {
    kickoff = "0 start; 0 lineup 1 2"
    body = "{kickoff}; 5 goal 3; 19 lineup 1 2; 20 end; "
      + "match 2026-09-19; {kickoff}; 12 goal 3; 20 end; "
      + "match 2026-09-26; {kickoff}; 12 goal 77; 20 end"
    write_file("a.txt", small_file(body))
    expect run_command("season a.txt").stdout.cut_text("\nContradictions").0 == """
      Short in at least 2 matches
        Di (Otters): short in 2 of 3 matches
          2026-09-12: at most 0:00 of the 10:00 promised (has contradictions)
          2026-09-26: at most 0:00 of the 10:00 promised (has contradictions)

      Season totals
        Team    Child  Met  Unclear  Doubtful  Short  Least  Greatest  Promised
        Otters  Ava      2        1         0      0  40:00     60:00     30:00
        Otters  Bo       2        1         0      0  40:00     60:00     30:00
        Otters  Cy       0        1         1      1   0:00     20:00     30:00
        Otters  Di       0        0         1      2   0:00      0:00     30:00

      """
  })
}

test "a match can't count twice" with scenarios {
  with_tool(() => {
    write_file("a.txt", small_file("0 start; 9 end; match 2026-09-12 v Voles; 0 start; 9 end"))
    write_file("b.txt", small_file("0 start; 9 end").replace("Otters", "OTTERS"))
    expect run_command("season a.txt").exit_code == 0
    expect run_command("season a.txt b.txt") == refused("b.txt:8: this match is already at a.txt:8")
    expect run_command("season b.txt b.txt") == refused("b.txt:8: this match is already at b.txt:8")
  })
}

test "a match is known by its team, its date and its title in any case" with scenarios {
  with_tool(() => {
    text = small_file("0 start; 9 end", heading: "2026-09-12 v Voles")
    write_file("a.txt", text)
    write_file("loud.txt", text.replace("v Voles", "V  VOLES"))
    write_file("herons.txt", text.replace("Otters", "Herons"))
    write_file("later.txt", text.replace("-12", "-19"))
    expect run_command("season a.txt herons.txt later.txt").exit_code == 0
    expect run_command("season a.txt {each("herons.txt loud.txt", "loud.txt")}")
      == refused("loud.txt:8: this match is already at a.txt:8")
  })
}

test "a season tells children apart by team, whatever their shirt or their promise" with scenarios {
  with_tool(() => {
    body = "absent Di; 0 start; 0 lineup 1 2; 10:10 sub off 2 on 3; 20 end; "
      + "match 2026-09-19 v Herons; promise 25%; absent Ava; player 1 DI; 0 start; "
      + "0 lineup 1 2; 15:30 sub off 2 on 3; 20 end"
    write_file("a.txt", small_file(body, heading: "2026-09-12 v Voles"))
    voles = "team Voles; size 1; promise 50%; player 7 Ava; player 8 Cy; "
      + "match 2026-09-12 v Otters; 0 start; 0 lineup 7; 12:30 sub off 7 on 8; 20 end"
    write_file("b.txt", voles.replace("; ", "\n"))
    expect run_command("season b.txt a.txt --times 1 --whole-minutes") == CommandResult {
      stdout: """
        Short in at least 1 match
          Cy (Otters): short in 2 of 2 matches
            2026-09-12 v Voles: at most 10 min of the 10 min promised
            2026-09-19 v Herons: at most 5 min of the 5 min promised
          Cy (Voles): short in 1 of 1 match
            2026-09-12 v Otters: at most 8 min of the 10 min promised

        Season totals
          Team    Child  Met  Unclear  Doubtful  Short  Least  Greatest  Promised
          Otters  Ava      1        0         0      0     20        20        10
          Otters  Bo       2        0         0      0     25        26        15
          Otters  Cy       0        0         0      2     14        15        15
          Otters  Di       1        0         0      0     20        20         5
          Voles   Ava      1        0         0      0     12        13        10
          Voles   Cy       0        0         0      1      7         8        10

        These minutes assume the fewest mistakes that reconcile each match's notes.

        """,
    }
  })
}
