import ./sketch { small_file }
import ./team_file

fn listed(files: [Text], times: Int) -> List<Text> {
  reviews = files.flat_map(text => team_file.parse(text)).map(game => review.of("file", game))
  falling_short(records(reviews), times).map(record => {
    "{record.team} {record.name} {record.count(:short)}/{record.appearances.size}"
  })
}

fn played_by(lineup: Str, changes: Str = "") -> Text {
  small_file("{changes}; 0 start; 0 lineup {lineup}; 20 end")
}

test "the list has those with enough shortfalls, with the most first" {
  files = [played_by("1 2"), played_by("1 3"), played_by("1 2")]
  expect listed(files, 2) == ["Otters Di 3/3", "Otters Cy 2/3"]
  expect listed(files, 3) == ["Otters Di 3/3"]
  expect listed(files, 4).is_empty()
}

test "an absence or an unclear match isn't a shortfall" {
  files = [played_by("1 2"), played_by("1 2", "absent Di"), played_by("1 ?")]
  expect listed(files, 1) == ["Otters Cy 2/3", "Otters Di 1/2"]
}

test "a child is the same in another shirt, but not on another team" {
  files = [
    played_by("1 2", "absent Cy"),
    played_by("1 2", "absent Cy; player 9 DI"),
    played_by("1 2", "absent Cy").replace("Otters", "Voles"),
  ]
  expect listed(files, 1) == ["Otters Di 2/2", "Voles Di 1/1"]
}
