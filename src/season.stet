// Gathers each child's matches, and finds the children who keep falling short.
import unicode
import ./promise { Standing, VerdictKind }
import ./review { Review }

pub data Appearance { match_label: Text, standing: Standing, has_contradictions: Bool }

// The matches that one child was there for.
pub data Record { team: Text, name: Text, appearances: List<Appearance> = [] }

pub fn Record.count(self, kind: VerdictKind) -> Int {
  @appearances.count(appearance => promise.kind_of(appearance.standing.verdict) == kind)
}

// A child is known by their team and name, since shirts change hands.
type Identity = (Text, Text)

spec fn identity(team: Str, name: Str) -> Identity {
  (unicode.name_key(team), unicode.name_key(name))
}

spec fn shortfalls_in(record: Record) -> Int {
  record.appearances.count(appearance => appearance.standing.verdict == :short)
}

// Whether this child is among the first `children` on the roster, and was declared short.
spec fn is_short_among(reviewed: Review, who: Identity, children: Int) -> Bool {
  any at, child in reviewed.game.roster {
    at < children
      and identity(reviewed.game.team, child.name) == who
      and reviewed.standings[at].verdict == :short
  }
}

spec fn is_short_in(reviewed: Review, who: Identity) -> Bool {
  is_short_among(reviewed, who, reviewed.game.roster.size)
}

// The reviews in which a child was declared short.
spec fn short_matches(reviews: [Review], who: Identity) -> [Review] {
  reviews.filter(reviewed => is_short_in(reviewed, who))
}

spec fn shortfalls_of(by_child: Map<Identity, Record>, who: Identity) -> Int {
  if by_child.get(who) is some(record) { shortfalls_in(record) } else { 0 }
}

spec fn are_filed_by_identity(by_child: Map<Identity, Record>) -> Bool {
  every who, record in by_child { identity(record.team, record.name) == who }
}

fn add_match(edit by_child: Map<Identity, Record>, reviewed: Review) {
  proved require are_filed_by_identity(by_child)
  claim are_filed_by_identity(by_child)
  claim every who: Identity {
    shortfalls_of(by_child, who)
      == shortfalls_of(old by_child, who) + Int(is_short_in(reviewed, who))
  }

  game = reviewed.game
  for at, child in game.roster {
    invariant are_filed_by_identity(by_child)
    invariant every who: Identity {
      shortfalls_of(by_child, who)
        == shortfalls_of(old by_child, who) + Int(is_short_among(reviewed, who, at))
    }

    key = (unicode.name_key(game.team), unicode.name_key(child.name))

    // A roster has each name once, so this match can't count for a child a second time.
    prove not is_short_among(reviewed, key, at)
    edit record = by_child.get_or_insert(key, Record { team: game.team, name: child.name })
    standing = reviewed.standings[at]
    if standing.verdict == :absent { continue }
    has_contradictions = not reviewed.contradictions.is_empty()
    record.appearances.push(Appearance { match_label: game.label(), standing, has_contradictions })
  }
}

// The records are in order of team and name.
fn records(reviews: [Review]) -> List<Record> {
  claim every record in result {
    shortfalls_in(record) == short_matches(reviews, identity(record.team, record.name)).size
  }

  claim every who: Identity {
    short_matches(reviews, who).is_empty()
      or any record in result { identity(record.team, record.name) == who }
  }

  var by_child = Map<Identity, Record>()
  for at, reviewed in reviews {
    invariant are_filed_by_identity(by_child)
    invariant every who: Identity {
      shortfalls_of(by_child, who) == short_matches(reviews[..at], who).size
    }

    add_match(edit by_child, reviewed)
  }

  by_child.entry_list().sorted_by(entry => entry.key).map(entry => entry.value)
}

// The children with at least `times` shortfalls, with the most first.
fn falling_short(all: [Record], times: Int) -> List<Record> {
  claim every record in result { all.has(record) and shortfalls_in(record) >= times }
  claim every record in all {
    if shortfalls_in(record) >= times { result.has(record) }
  }

  all.filter(record => record.count(:short) >= times).sorted_by(record => -record.count(:short))
}

pub spec fn are_different(reviews: [Review]) -> Bool {
  every one, reviewed in reviews {
    every other, rival in reviews { one == other or reviewed.game.key() != rival.game.key() }
  }
}

pub data Season { records: List<Record>, falling_short: List<Record> }

pub fn of(reviews: [Review], times: Int) -> Season {
  proved require times >= 1 and are_different(reviews)

  // A listed child was declared short in as many different matches as their record says.
  claim every record in result.falling_short {
    matches = short_matches(reviews, identity(record.team, record.name))
    record.count(:short) == matches.size and matches.size >= times and are_different(matches)
  }

  // Nobody who was short that often is left off.
  claim every who: Identity {
    if short_matches(reviews, who).size >= times {
      any record in result.falling_short { identity(record.team, record.name) == who }
    }
  }

  all = records(reviews)
  Season { falling_short: falling_short(all, times), records: all }
}
