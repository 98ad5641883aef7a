// These tests run the real main on a simulated machine.
import server/scenarios { CommandResult, run_command, write_file }
import ./sketch { small_file }

fn with_tool(scene: fn()) { scenarios.run(main, autostart: false, scene) }

fn refused(message: Str) -> CommandResult {
  CommandResult { exit_code: 2, stderr: "playtime: {message}\n" }
}

test "a match's report" with scenarios {
  with_tool(() => {
    write_file("a.txt", small_file("absent Di; 0 start; 0 lineup 1 2; 15 sub on 3; 20 end"))
    expect run_command("matches a.txt") == CommandResult {
      stdout: """
        Otters, 2026-09-12
        20:00 of play, 2 a side. Each child is promised 50% of the play they were there for.

        Lineups
          Period 1   0:00  to  15:00  1 2
                    15:00  to  20:00  3 and 1 of (1 2)

        Minutes
          #  Child  Least  Greatest  Promised  Verdict
          1  Ava    15:00     20:00     10:00  met
          2  Bo     15:00     20:00     10:00  met
          3  Cy      5:00      5:00     10:00  SHORT by at least 5:00
          4  Di         -         -         -  absent

        These minutes assume that no substitution was missed without a trace.

        """,
    }
  })
}

test "a match's report quotes its contradictions" with scenarios {
  with_tool(() => {
    write_file("a.txt", small_file("0 start; 0 lineup 1 2; 5 seen 3 33 // blurry; 20 end"))
    expect run_command("matches a.txt").stdout.cut_text("Contradictions\n").1 == """
        a.txt:11: 5 seen 3 33
          Nobody wears #33, so this could have been anyone.
          This needs #3 Cy on the field, but the earlier notes point to the bench.
            See line 10: 0 lineup 1 2

      It takes 1 missed substitution or wrong number to reconcile the notes.
      These minutes allow for every way of doing that, and assume that there were no more.

      """
  })
}

test "matches come in order of date, and --date picks a day" with scenarios {
  with_tool(() => {
    write_file("a.txt", small_file("0 start; 9 end; match 2026-09-05 v Voles; 0 start; 9 end"))
    headings = run_command("matches a.txt").stdout
      .lines()
      .filter(line => line.starts_with("Otters"))
      .join("; ")
    expect headings == "Otters, 2026-09-05 v Voles; Otters, 2026-09-12"
    expect not run_command("matches a.txt --date 2026-09-12").stdout.contains("Voles")
    expect run_command("matches a.txt --date 2026-09-13")
      == refused("there's no match on 2026-09-13")
  })
}

test "input that can't be used is refused, with no report" with scenarios {
  with_tool(() => {
    write_file("typo.txt", small_file("0 start; 5 gaol 1; 9 end"))
    write_file("same.txt", small_file("0 start; 5 same; 9 end"))
    write_file("empty.txt", "")
    expect run_command("matches typo.txt") == refused("typo.txt:10: 'gaol' isn't a kind of note")
    expect run_command("matches same.txt")
      == refused("same.txt:10: 'same' belongs in a break between periods")
    expect run_command("matches empty.txt") == refused("empty.txt: there's no match in this file")
    expect run_command("matches lost.txt") == refused("lost.txt: no such file or folder")
    expect run_command("matches").exit_code == 2
  })
}

test "a name can't send control characters to the terminal" with scenarios {
  with_tool(() => {
    write_file(
      "a.txt",
      small_file("0 start; 9 end").replace("Ava", "A\u{1b}[2J").replace("Otters", "O\u{1b}[2J"),
    )
    result = run_command("matches a.txt")
    expect result.exit_code == 0 and not result.stdout.contains("\u{1b}")
  })
}
