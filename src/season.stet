// Gathers each child's matches, and finds the children who keep falling short.
import unicode
import ./promise { Standing, Verdict }
import ./review { Review }

pub data Appearance { match_label: Text, standing: Standing, has_contradictions: Bool }

// The matches that one child was there for.
pub data Record { team: Text, name: Text, appearances: List<Appearance> = [] }

pub fn Record.count(self, verdict: Verdict) -> Int {
  @appearances.count(appearance => appearance.standing.verdict == verdict)
}

// A child is known by their team and name, since shirts change hands. The records are in that
// order.
pub fn records(reviews: [Review]) -> List<Record> {
  var by_child = Map<(Text, Text), Record>()
  for reviewed in reviews {
    game = reviewed.game
    for at, child in game.roster {
      key = (unicode.name_key(game.team), unicode.name_key(child.name))
      edit record = by_child.get_or_insert(key, Record { team: game.team, name: child.name })
      standing = reviewed.standings[at]
      if standing.verdict == :absent { continue }
      has_contradictions = not reviewed.contradictions.is_empty()
      record.appearances.push(Appearance {
        match_label: game.label(),
        standing,
        has_contradictions,
      })
    }
  }

  by_child.entry_list().sorted_by(entry => entry.key).map(entry => entry.value)
}

spec fn shortfalls_in(record: Record) -> Int {
  record.appearances.count(appearance => appearance.standing.verdict == :short)
}

// The children with at least `times` shortfalls, with the most first.
pub fn falling_short(all: [Record], times: Int) -> List<Record> {
  claim every record in result { all.has(record) and shortfalls_in(record) >= times }
  claim every record in all {
    if shortfalls_in(record) >= times { result.has(record) }
  }

  all.filter(record => record.count(:short) >= times).sorted_by(record => -record.count(:short))
}
