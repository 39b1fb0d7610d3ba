// Every case that's been won. The archive forgets all but the latest closed cases, so it can't say.
import json { Json }
import ./tally { Wins }

// `on_file` is the archive's wins as they were last seen. One of those may yet lose its star, to a
// hint that another tab had failed to save. A win that leaves the archive is `forgotten`, and then
// stands for good, even if its case is won again.
pub data Ledger { on_file: Wins = Map(), forgotten: Wins = Map() }
Ledger is Json

data UnreadWins is Json {
  on_file: Map<Text, json.RawJson> = Map(),
  forgotten: Map<Text, json.RawJson> = Map(),
}

// A damaged win is left out, so that it costs no other.
pub fn read_ledger(text: Str) -> Ledger? {
  if json.try_decode<Ledger>(text) is some(ledger) { return ledger }
  unread = try json.try_decode<UnreadWins>(text)
  Ledger { on_file: sound_wins(unread.on_file), forgotten: sound_wins(unread.forgotten) }
}

fn sound_wins(unread: Map<Text, json.RawJson>) -> Wins {
  var wins = Map<Text, Bool>()
  for id, raw in unread {
    if json.try_decode<Bool>(raw.text()) is some(has_star) { wins[id] = has_star }
  }

  wins
}

// Brings the ledger up to date with the wins that the archive now has.
pub fn Ledger.follow(edit self, on_file: Wins) {
  for id, has_star in @on_file {
    if not on_file.has(id) and not @forgotten.has(id) { @forgotten[id] = has_star }
  }

  @on_file = on_file
}

// Puts back the wins that this tab has failed to save, beside those that other tabs have saved.
pub fn Ledger.restore(edit self, ours: Ledger) {
  for id, has_star in ours.on_file {
    if not @on_file.has(id) { @on_file[id] = has_star }
  }

  for id, has_star in ours.forgotten {
    if not @forgotten.has(id) { @forgotten[id] = has_star }
  }
}

// The first win of each case, when the archive has `on_file`.
pub fn Ledger.first_wins(self, on_file: Wins) -> Wins {
  var wins = copy @on_file
  for id, has_star in on_file { wins[id] = has_star }
  for id, has_star in @forgotten { wins[id] = has_star }
  wins
}
