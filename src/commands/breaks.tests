// What the reports make of a break's notes.
import server/scenarios { CommandResult, run_command, write_file }
import ../main { findings, section, with_tool }
import ../sketch { small_file }

// Halves from 0 to 20 and from 25 to 45.
fn halves(starters: Str, in_break: Str) -> Text {
  "0 start; 0 lineup {starters}; 20 end; {in_break}; 25 start; 45 end"
}

test "a child who leaves in a break may be the one who's replaced later in it" with scenarios {
  with_tool(() => {
    expect findings(halves("1 ?", "21 leaves Bo; {each(21, 24)} sub on 3")) == [
      "Period 1 0:00 to 20:00 1 and 1 of (2 4)",
      "Period 2 25:00 to 45:00 3 and 1 of (1 4)",
      "1 Ava 20:00 40:00 20:00 met",
      "2 Bo 0:00 20:00 10:00 unclear",
      "3 Cy 20:00 20:00 20:00 met",
      "4 Di 0:00 40:00 20:00 unclear",
    ]
  })
}

test "a child who leaves in a break keeps the half that the notes give them" with scenarios {
  with_tool(() => {
    (starters, sub) = each(("1 ?", "off 2 on 3"), ("1 2", "on 3"))
    expect findings(halves(starters, "21 leaves Bo; 24 sub {sub}")) == [
      "Period 1 0:00 to 20:00 1 2",
      "Period 2 25:00 to 45:00 1 3",
      "1 Ava 40:00 40:00 20:00 met",
      "2 Bo 20:00 20:00 10:00 met",
      "3 Cy 20:00 20:00 20:00 met",
      "4 Di 0:00 0:00 20:00 SHORT by at least 20:00",
    ]
  })
}

test "a bench note in a break says nothing about the half before it" with scenarios {
  with_tool(() => {
    expect findings(halves("1 ?", "21 bench 2; 24 sub on 3")) == [
      "Period 1 0:00 to 20:00 1 and 1 of (2 4)",
      "Period 2 25:00 to 45:00 3 and 1 of (1 4)",
      "1 Ava 20:00 40:00 20:00 met",
      "2 Bo 0:00 20:00 20:00 unclear",
      "3 Cy 20:00 20:00 20:00 met",
      "4 Di 0:00 40:00 20:00 unclear",
    ]
  })
}

test "a break's later substitution has the last word on the children it names" with scenarios {
  with_tool(() => {
    note = each("bench 2", "bench 3", "lineup 1 3", "lineup 1 2")
    expect findings(halves("1 2", "21 {note}; 24 sub off 2 on 3")) == [
      "Period 1 0:00 to 20:00 1 2",
      "Period 2 25:00 to 45:00 1 3",
      "1 Ava 40:00 40:00 20:00 met",
      "2 Bo 20:00 20:00 20:00 met",
      "3 Cy 20:00 20:00 20:00 met",
      "4 Di 0:00 0:00 20:00 SHORT by at least 20:00",
    ]
  })
}

test "true halftime notes put nobody on the season list" with scenarios {
  with_tool(() => {
    (first, second) = ("21 leaves Bo; 24 sub on 3", "21 bench 2; 24 sub on 3")
    write_file(
      "a.txt",
      small_file("{halves("1 ?", first)}; match 2026-09-19; {halves("1 ?", second)}"),
    )
    report = run_command("season a.txt").stdout
    expect section(report, "Short in at least 2 matches") == ["Nobody"]
    expect section(report, "Season totals")[1..] == [
      "Otters Ava 2 0 0 0 40:00 80:00 40:00",
      "Otters Bo 0 2 0 0 0:00 40:00 30:00",
      "Otters Cy 2 0 0 0 40:00 40:00 40:00",
      "Otters Di 0 2 0 0 0:00 80:00 40:00",
    ]
  })
}

test "a break's substitution clashes with the half before, lineup or no lineup" with scenarios {
  with_tool(() => {
    lineup = each("", "; 25 lineup 1 2")
    expect findings("absent Di; {halves("1 2", "22 sub off 3 on 2{lineup}")}") == [
      "Period 1 0:00 to 20:00 1 and 1 of (2 3)",
      "Period 2 25:00 to 45:00 1 2",
      "1 Ava 40:00 40:00 20:00 met",
      "2 Bo 20:00 40:00 20:00 met",
      "3 Cy 0:00 20:00 20:00 unclear",
      "4 Di - - - absent",
      "a.txt:13: 22 sub off 3 on 2",
      "This needs #2 Bo on the bench, but the earlier notes point to the field.",
      "See line 11: 0 lineup 1 2",
      "This needs #3 Cy on the field, but the earlier notes point to the bench.",
      "See line 11: 0 lineup 1 2",
    ]
  })
}

test "a break's substitution shows who finished the half, and a lineup may add more"
    with scenarios {
  with_tool(() => {
    expect findings(halves("1 ?", "22 sub off 2 on 3; 25 lineup 3 4")) == [
      "Period 1 0:00 to 20:00 1 2",
      "Period 2 25:00 to 45:00 3 4",
      "1 Ava 20:00 20:00 20:00 met",
      "2 Bo 20:00 20:00 20:00 met",
      "3 Cy 20:00 20:00 20:00 met",
      "4 Di 20:00 20:00 20:00 met",
    ]
  })
}

test "a break's lineup and bench notes describe the smaller team that kicks off" with scenarios {
  with_tool(() => {
    body = "0 start; 0 lineup 1 2; 20 end; 21 lineup 3; 22 players 1; 25 start; 45 end; "
      + "match 2026-09-19; absent Cy; absent Di; 0 start; 0 lineup 1 2; 20 end; 21 bench 2; "
      + "22 leaves Bo; 23 same; 25 start; 45 end"
    write_file("a.txt", small_file(body))
    expect run_command("matches a.txt") == CommandResult {
      stdout: """
        Otters, 2026-09-12
        40:00 of play, 2 a side. Each child is promised 50% of the play they were there for.

        Lineups
          Period 1   0:00  to  20:00  1 2
          Period 2  25:00  to  45:00  3

        Minutes
          #  Child  Least  Greatest  Promised  Verdict
          1  Ava    20:00     20:00     20:00  met
          2  Bo     20:00     20:00     20:00  met
          3  Cy     20:00     20:00     20:00  met
          4  Di      0:00      0:00     20:00  SHORT by at least 20:00

        These minutes assume that no substitution was missed without a trace.


        Otters, 2026-09-19
        40:00 of play, 2 a side. Each child is promised 50% of the play they were there for.

        Lineups
          Period 1   0:00  to  20:00  1 2
          Period 2  25:00  to  45:00  1

        Minutes
          #  Child  Least  Greatest  Promised  Verdict
          1  Ava    40:00     40:00     20:00  met
          2  Bo     20:00     20:00     10:00  met
          3  Cy         -         -         -  absent
          4  Di         -         -         -  absent

        These minutes assume that no substitution was missed without a trace.

        """,
    }
  })
}

test "a kickoff's substitution is the break's, and a child who comes back keeps their place"
    with scenarios {
  with_tool(() => {
    body = "0 start; 0 lineup 1 2; 20 end; 25 start; 25 sub off 3 on 2; 25 lineup 1 2; 45 end; "
      + "match 2026-09-19; 0 start; 0 lineup 1 2; 20 end; 21 leaves Ava; 22 arrives Ava; "
      + "24 sub off 2 on 3; 25 start; 45 end"
    write_file("a.txt", small_file(body))
    expect run_command("matches a.txt") == CommandResult {
      stdout: """
        Otters, 2026-09-12
        40:00 of play, 2 a side. Each child is promised 50% of the play they were there for.

        Lineups
          Period 1   0:00  to  20:00  1 and 1 of (2 3)
          Period 2  25:00  to  45:00  1 2

        Minutes
          #  Child  Least  Greatest  Promised  Verdict
          1  Ava    40:00     40:00     20:00  met
          2  Bo     20:00     40:00     20:00  met
          3  Cy      0:00     20:00     20:00  unclear
          4  Di      0:00      0:00     20:00  doubtful: up to 20:00 if more was missed

        Contradictions
          a.txt:13: 25 sub off 3 on 2
            This needs #2 Bo on the bench, but the earlier notes point to the field.
              See line 10: 0 lineup 1 2
            This needs #3 Cy on the field, but the earlier notes point to the bench.
              See line 10: 0 lineup 1 2

        It takes 1 missed substitution or wrong number to reconcile the notes.
        These minutes allow for every way of doing that, and assume that there were no more.


        Otters, 2026-09-19
        40:00 of play, 2 a side. Each child is promised 50% of the play they were there for.

        Lineups
          Period 1   0:00  to  20:00  1 2
          Period 2  25:00  to  45:00  1 3

        Minutes
          #  Child  Least  Greatest  Promised  Verdict
          1  Ava    40:00     40:00     20:00  met
          2  Bo     20:00     20:00     20:00  met
          3  Cy     20:00     20:00     20:00  met
          4  Di      0:00      0:00     20:00  SHORT by at least 20:00

        These minutes assume that no substitution was missed without a trace.

        """,
    }
  })
}
