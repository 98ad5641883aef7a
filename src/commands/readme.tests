// The examples in README.md.
import server/scenarios { run_command, write_file }
import ../main { with_tool }

const readme: [u8] = embed "../../README.md"
const small: [u8] = embed "../../examples/small.txt"
const example: [u8] = embed "../../examples/otters.txt"

// Whether README.md has this text, and no more, in a block below a line that ends with `above`.
fn is_shown(above: Str, text: Str) -> Bool {
  block = text.lines().map(line => if line.is_empty() { "\n" } else { "    {line}\n" }).join("")
  readme.cut_bytes("{above}\n\n{block}\n").1 is some(rest) and not rest.starts_with(" ")
}

test "the README's first file and its whole report are as shown" with scenarios {
  with_tool(() => {
    write_file("small.txt", small)
    expect is_shown("didn't catch.", small.utf8_lossy())
    expect is_shown("It prints this:", run_command("matches small.txt").stdout)
  })
}

test "the README's longer example" with scenarios {
  with_tool(() => {
    write_file("otters.txt", example)
    report = run_command("matches otters.txt --date 2026-09-12").stdout
    expect report.contains("31:00  to  33:20  1 3 4 and 2 of (5 6 7)\n")
    expect report.contains("5  Elena Ruiz  16:00     30:00     20:00  unclear\n")
    expect report.contains("7  Gus Novak   21:40     24:00     20:00  met\n")
    expect report.contains("bench.\n      See line 23: 25:00 lineup 1 3 4 5 6\n\n")
    rounded = run_command("matches otters.txt --date 2026-09-12 --whole-minutes").stdout
    expect rounded.contains("5  Elena Ruiz     16        30        20  unclear\n")
    expect rounded.contains("7  Gus Novak      21        24        20  met\n")
    expect rounded.contains("8  Hana Sato       5         6        20  SHORT by at least 14 min\n")
    expect run_command("season otters.txt").stdout
      .starts_with("Short in at least 2 matches\n  Hana Sato (Otters): short in 2 of 2 matches\n")
  })
}

test "the README's round of asking, confirming and reporting" with scenarios {
  with_tool(() => {
    write_file("otters.txt", example)
    expect run_command("ask otters.txt").stdout == """
      Otters, 2026-09-12 v Herons
        #5 Elena Ruiz is unclear, and needs 4:00 of this play:
          31:00 to 45:00
        #6 Finn Walsh is unclear, and needs 4:00 of this play:
          31:00 to 45:00

      """
    answer = "31:00 to 45:00 played Elena Ruiz\n"
    write_file("otters.txt", example.replace("\nmatch 2026-09-19", "{answer}\nmatch 2026-09-19"))
    report = run_command("matches otters.txt --date 2026-09-12").stdout
    expect report.contains("5  Elena Ruiz  30:00     30:00     20:00  met\n")
    expect report.contains("6  Finn Walsh  16:00     18:20     20:00  SHORT by at least 1:40\n")
    expect report.contains("\nConfirmed\n  otters.txt:30: {answer}\n")
    expect run_command("ask otters.txt").stdout == "Nothing to ask.\n"
  })
}
