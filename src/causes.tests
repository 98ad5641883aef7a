import ./contradictions { found, misplaced_in }
import ./drawn
import ./referee
import ./sheets
import ./sketch { review_of }

test "a clash quotes all the lines that it takes, and no others" {
  needs_cy = "This needs #3 Cy on the field, but the earlier notes point to the bench."
  expect found("0 lineup 1; 1 goal 2; 2 goal 3") == ["12: {needs_cy} [10, 11]"]
  expect found("0 goal 1; 1 lineup 2; 2 goal 3") == ["12: {needs_cy} [10, 11]"]
  expect found("0 lineup 1 2; 2 sub off 1 on ?; 3 goal 4; 5 goal 3") == ["13: {needs_cy} [10, 12]"]
  expect found("1 goal 1; 2 bench 4; 3 goal 1; 4 goal 2; 5 goal 3") == ["14: {needs_cy} [12, 13]"]
  expect found("0 goal 1; 5 lineup 1 2 3") == [
    "11: This puts 3 on the field, in a team of 2. []",
    "11: These children can't all be where this note puts them. []",
  ]
}

test "a clash with the attendance alone quotes the late arrivals" {
  expect found("1 bench 1; 4 arrives Di; 5 arrives Cy; 6 goal 3").last()
    == "13: This needs #3 Cy on the field, but the earlier notes point to the bench. [12]"
  expect found("5 arrives Cy; 6 bench 1", absent: "Di")
    == ["12: This needs #1 Ava on the bench, but the earlier notes point to the field. [11]"]
}

test "a confirmation is quoted if a clash takes it, and not otherwise" {
  needs_cy = "This needs #3 Cy on the field, but the earlier notes point to the bench."
  expect found("0 to 20 sat Cy; 2 gap; 5 goal 3") == ["12: {needs_cy} [10]"]
  expect found("0 to 5 sat Cy; 2 gap; 5 goal 3").is_empty()
  expect found("0 to 9 played Ava; 1 to 9 played Bo; 2 gap; 5 goal 3")
    == ["13: {needs_cy} [10, 11]"]
  expect found("0 to 9 sat Di; 1 lineup 1 2; 5 goal 3") == ["12: {needs_cy} [11]"]
  expect found("0 to 5 played Ava; 5 leaves Ava")
    == ["11: #1 Ava leaves from the field, but no substitution is noted. [10]"]
}

test "the quoted lines are enough to cause a clash, and each is needed for it" (seed: u64) {
  set_time_limit(120s)
  sheet = drawn.sheet(seed, each(drawn.Kind.all))
  objections = referee.objections(sheet)
  for shown in review_of(sheet.text()).contradictions {
    at = shown.line.number - sheet.entries[0].line
    entry = sheet.entries[at]

    // An arrival later in the same break counts from the break's beginning.
    arrivals = referee.stoppage(sheet, entry).filter(other => other.happening is :arrives(_))
    quoted = sheet.entries.filter(earlier => {
      shown.earlier.has(Line { number: earlier.line, text: earlier.text() })
        and (arrivals.has(earlier)
          or referee.turn_of(sheet, earlier.line) < referee.turn_of(sheet, entry.line))
    })

    expect shown.line.text == entry.text() and quoted.size == shown.earlier.size
    if objections[at].flaws.any(flaw => shown.reason.contains(flaw)) {
      expect quoted.is_empty()
      continue
    }

    children = sheets.everyone.filter(child => (misplaced_in(shown) else child) == child)
    lines = quoted.map(earlier => earlier.line)
    added = referee.mistakes_added_to(sheet, lines, entry, children)
    expect added > 0
    if quoted.any(earlier => earlier.happening is :arrives(_)) {
      expect quoted.all(earlier => earlier.happening is :arrives(_))
    } else {
      for line in lines {
        others = lines.filter(other => other != line)
        expect referee.mistakes_added_to(sheet, others, entry, children) < added
      }
    }

    // A reason that speaks of the earlier notes has to quote some.
    expect not (quoted.is_empty() and shown.reason.contains("the earlier notes"))
    if shown.reason.contains("on the field, but") {
      expect quoted.all(
        earlier => earlier.happening is not :arrives(_)
          or earlier.happening == :arrives(children[0])
      )
    }
  }
}
