// A match of two halves as plain values, which the plain model reads, and as text for the program.

pub const names: List<Text> = ["Ava", "Bo", "Cy", "Di", "Eve"]
pub const everyone: List<Int> = [0, 1, 2, 3, 4]

// Child n wears #n. These two stand for a number that nobody wears, and for a ?.
pub const unworn = 9
pub const unknown = -1

// Notes are taken at whole ticks, so that many tie. A tick isn't a round number of seconds.
pub const seconds_per_tick = 97

pub type Happening =
  | start
  | end
  | same
  | gap
  | resume
  | players(Int)
  | arrives(child: Int)
  | leaves(child: Int)
  | lineup(List<Int>)
  | goal(List<Int>)
  | bench(List<Int>)
  | sub(off: List<Int>, on: List<Int>)
  | confirmed(child: Int, is_on: Bool, until: Int)  // within one period

pub data Entry { line: Int, time: Int, happening: Happening }

pub fn Entry.shirts(self) -> List<Int> {
  match @happening {
    :lineup(shirts) | :goal(shirts) | :bench(shirts) => shirts
    :sub(off, on) => off + on
    :confirmed(child, _, _) => [child]
    else => []
  }
}

pub data Sheet {
  size: Int,
  promise: Int,
  absent: List<Int>,
  there_at_first: List<Int>,
  entries: List<Entry> = [],  // in order of time
}

// The `start` and the `end` of one half.
pub data Half { start: Entry, end: Entry }

pub fn Sheet.halves(self) -> [Half; 2] {
  [kickoff, halftime, restart, end] =
    @entries.filter(entry => entry.happening is :start | :end) else panic("it has two halves")
  [Half { start: kickoff, end: halftime }, Half { start: restart, end }]
}

// Adds an entry after all the others at its time.
pub fn Sheet.with_last_at(self, time: Int, take happening: Happening) -> Sheet {
  var entries = copy @entries
  entries.insert(entries.count(entry => entry.time <= time), Entry { line: 0, time, happening })
  for at in 0..entries.size { entries[at].line = @entries[0].line + at }
  Sheet { ..self, entries }
}

pub fn clock(seconds: Int) -> Text { "{seconds / 60}:{seconds % 60 / 10}{seconds % 10}" }

fn listed(word: Str, shirts: [Int]) -> Text {
  numbers = shirts.map(shirt => if shirt == unknown { " ?" } else { " {shirt}" }).join("")
  if shirts.is_empty() { "" } else { " {word}{numbers}" }
}

pub fn Entry.text(self) -> Text {
  clock(@time) + match @happening {
    :start => " start"
    :end => " end"
    :same => " same"
    :gap => " gap"
    :resume => " resume"
    :players(count) => " players {count}"
    :arrives(child) => " arrives {names[child]}"
    :leaves(child) => " leaves {names[child]}"
    :lineup(shirts) => listed("lineup", shirts)
    :goal(shirts) => listed("goal", shirts)
    :bench(shirts) => listed("bench", shirts)
    :sub(off, on) => " sub{listed("off", off)}{listed("on", on)}"
    :confirmed(child, is_on, until) =>
      " to {clock(until)} {if is_on { "played" } else { "sat" }} {names[child]}"
  }
}

pub fn Sheet.text(self) -> Text {
  var text = "team Otters\nsize {@size}\npromise {@promise}%\n"
  for child, name in names { text += "player {child} {name}\n" }
  text += "match 2026-09-12\n"
  for child in @absent { text += "absent {names[child]}\n" }
  text + @entries.map(entry => "{entry.text()}\n").join("")
}
