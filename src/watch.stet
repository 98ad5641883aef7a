// Keeps track of how well the volunteer's notes follow the lineup.

// How the lineup of the moment is tied to the one before it, leaving gaps aside.
// - `is_unknown` is what a second reading goes by. A lost lineup is unknown until the kickoff.
// - `is_free` means that it can change without a missed substitution. A lost lineup is free until a
//   note places a child, or play goes on.
table Trail        | is_unknown: Bool | is_free: Bool {
  followed         | false            | false
  lost             | true             | true
  lost_but_sighted | true             | false
  lost_at_kickoff  | false            | true
}

pub type Watch {
  trail: Trail = :lost,
  pub is_in_gap: Bool = false,
  pub readonly spell: Int = 0,  // how many times the lineup has been lost at a break
}

pub fn Watch.new() -> Watch { Watch {} }

pub fn Watch.is_lineup_unknown(self) -> Bool { @is_in_gap or @trail.is_unknown }

pub fn Watch.allows_any_change(self) -> Bool { @is_in_gap or @trail.is_free }

// The volunteer follows the lineup into a break.
pub fn Watch.keep_lineup(edit self) { @trail = :followed }

pub fn Watch.lose_lineup(edit self) {
  @trail = :lost
  @spell += 1
}

pub fn Watch.kick_off(edit self) {
  @trail = match @trail {
    :lost | :lost_at_kickoff => :lost_at_kickoff
    :followed | :lost_but_sighted => :followed
  }
}

// A note has placed a child, or there's been some play, so a change now takes a substitution.
pub fn Watch.pin_lineup(edit self) {
  @trail = match @trail {
    :lost | :lost_but_sighted => :lost_but_sighted
    :followed | :lost_at_kickoff => :followed
  }
}
