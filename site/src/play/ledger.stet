// Every case that's been won. The archive forgets all but the latest closed cases, so it can't say.
import json { Json }
import ./tally { Wins }

// `on_file` is the archive's wins as they were last seen. One of those may yet lose its star, to a
// hint that another tab had failed to save. A win that leaves the archive is `forgotten`, and then
// stands for good, even if its case is won again.
pub data Ledger { on_file: Wins = Map(), forgotten: Wins = Map() }
Ledger is Json

// Brings the ledger up to date with the wins that the archive now has.
pub fn Ledger.follow(edit self, on_file: Wins) {
  for id, has_star in @on_file {
    if not on_file.has(id) and not @forgotten.has(id) { @forgotten[id] = has_star }
  }

  @on_file = on_file
}

// The first win of each case, when the archive has `on_file`.
pub fn Ledger.first_wins(self, on_file: Wins) -> Wins {
  var wins = copy @on_file
  for id, has_star in on_file { wins[id] = has_star }
  for id, has_star in @forgotten { wins[id] = has_star }
  wins
}
