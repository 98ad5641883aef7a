fn event_of(text: Str) -> Event { parse(Line { number: 1, text }).event }

fn shirts(text: Str) -> List<Shirt> {
  text.words().map(word => if word == "?" { Shirt.unknown } else { Shirt.written(word) })
}

fn refusal(text: Str) -> Text {
  _ = event_of(text) catch e { return e.message }
  "accepted"
}

test event_of {
  "0 start"                   => :start
  "25:00  END"                => :end
  "3 players 6"               => :players(6)
  "3 arrives Ava   Chen"      => :arrives("Ava Chen")
  "0 lineup 1, #2,03 ?"       => :lineup(shirts("1 2 3 ?"))
  "3 goal 1O"                 => :incident(shirts("1O"))
  "3 bench 4"                 => :bench(shirts("4"))
  "3 sub off 7 8 on 9 ?"      => :sub(shirts("7 8"), shirts("9 ?"))
  "3 sub on 9 off 7"          => :sub(shirts("7"), shirts("9"))
  "3 sub On 9"                => :sub([], shirts("9"))
  "3 sub off 1 on 2 off 3"    => :sub(shirts("1 3"), shirts("2"))
  "3 to 4:30 played Ava Chen" => :confirmation("Ava Chen", true, 270)
  "3 TO 4 Sat Bo"             => :confirmation("Bo", false, 240)
}

test refusal {
  "12:30"            => "a note looks like '12:30 goal 7'"
  "12.30 goal 7"     => "'12.30' isn't a time from 0:00 to 1440:00"
  "3 gaol 7"         => "'gaol' isn't a kind of note"
  "3 goal"           => "expected a shirt number or ?"
  "3 sub 7 9"        => "a substitution looks like 'sub off 7 on 9'"
  "3 sub"            => "a substitution looks like 'sub off 7 on 9'"
  "3 sub off on 9"   => "expected a shirt number or ?"
  "3 sub off 7 no 9" => "expected a shirt number or ?, but found 'no'"
  "3 players 0"      => "expected a number of players, such as 7"
  "3 leaves"         => "expected a name"
  "3 gap 10"         => "expected nothing after 'gap'"
  "3 to 4 played"    => "expected a name"
  "3 to end sat Bo"  => "'end' isn't a time from 0:00 to 1440:00"
}

test "a confirmation has two times and a place" {
  expect refusal(each("3 to", "3 to 4", "3 to 4 goal 7", "3 to played Bo", "3 sat Bo"))
    == "a confirmation looks like '12 to 20 played Ava Chen', or has 'sat'"
}
