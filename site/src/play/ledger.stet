// Every case that's been won. The archive forgets all but the latest closed cases, so it can't say.
import json { Json }
import ../cases/docket { Docket }
import ./archive { Archive, Progress }
import ./tally { HasStar, Wins }

// `on_file` is the archive's wins as they were last seen. One of those may yet lose its star, to a
// hint that another tab had failed to save. A win that leaves the archive is `forgotten`, and then
// stands for good, even if its case is won again.
pub data Ledger { on_file: Wins = Map(), forgotten: Wins = Map() }
Ledger is Json

data UnreadWins is Json {
  on_file: Map<Text, json.RawJson> = Map(),
  forgotten: Map<Text, json.RawJson> = Map(),
}

// A damaged win is left out, so that it costs no other.
pub fn read_ledger(text: Str) -> Ledger? {
  if json.try_decode<Ledger>(text) is some(ledger) { return ledger }
  unread = try json.try_decode<UnreadWins>(text)
  Ledger { on_file: sound_wins(unread.on_file), forgotten: sound_wins(unread.forgotten) }
}

fn sound_wins(unread: Map<Text, json.RawJson>) -> Wins {
  var wins = Wins()
  for id, raw in unread {
    if json.try_decode<HasStar>(raw.text()) is some(has_star) { wins[id] = has_star }
  }

  wins
}

// Whether a case's first win has a star, or none if the ledger has no win for it.
spec fn Ledger.star(self, id: Text) -> HasStar? {
  if @forgotten.has(id) { @forgotten.get(id) } else { @on_file.get(id) }
}

// Brings the ledger up to date with the wins that the archive now has.
pub fn Ledger.follow(edit self, on_file: Wins) {
  claim @on_file == on_file

  // No win is lost or made up, and one that's left the archive keeps its star or its lack of one.
  claim every id: Text {
    @star(id)
      == if on_file.has(id) and not (old @forgotten).has(id) {
        on_file.get(id)
      } else {
        (old self).star(id)
      }
  }

  claim every id: Text {
    @forgotten.has(id)
      == ((old @forgotten).has(id) or ((old @on_file).has(id) and not on_file.has(id)))
  }

  for id, has_star in @on_file {
    if not on_file.has(id) and not @forgotten.has(id) { @forgotten[id] = has_star }
  }

  @on_file = on_file
}

// Puts back the wins that this tab has failed to save, beside those that other tabs have saved.
pub fn Ledger.restore(edit self, ours: Ledger) {
  claim every id: Text {
    (@star(id) is none) == ((old self).star(id) is none and ours.star(id) is none)
  }

  claim every id: Text {
    @star(id) == (old self).star(id) or @star(id) == ours.star(id)
  }

  claim every id, has_star in old @forgotten { @forgotten.get(id) == has_star }

  for id, has_star in ours.on_file {
    if not @on_file.has(id) { @on_file[id] = has_star }
  }

  for id, has_star in ours.forgotten {
    if not @forgotten.has(id) { @forgotten[id] = has_star }
  }
}

// The first win of each case, when the archive has `on_file`.
pub fn Ledger.first_wins(self, on_file: Wins) -> Wins {
  claim every id: Text {
    result.get(id)
      == if on_file.has(id) and not @forgotten.has(id) { on_file.get(id) } else { @star(id) }
  }

  var wins = copy @on_file
  for id, has_star in on_file { wins[id] = has_star }
  for id, has_star in @forgotten { wins[id] = has_star }
  wins
}

// These are the steps of a save. Whatever the archive forgets, a verdict adds its own case to the
// wins, and nothing else adds or removes one, or changes the star of one that was there.
pub proof fn saving_counts_just_its_own_win(
  ledger: Ledger,
  archive: Archive,
  docket: Docket,
  progress: Progress,
  id: Text,
) {
  require every a, one in archive.files {
    every b, other in archive.files { a == b or one.id != other.id }
  }

  spec before = ledger.first_wins(archive.wins())
  spec after = wins_after_saving(ledger, archive, docket, progress)
  claim after.has(id) == (before.has(id) or (id == docket.id() and progress.verdict is not none))
  claim if before.has(id) { after.get(id) == before.get(id) }

  // A first win has a star just when its case has had no hint.
  spec had_hint = archive.progress_on(docket) is some(was) and was.has_had_hint
  claim if after.has(id) and not before.has(id) {
    after.get(id) == not (progress.has_had_hint or had_hint)
  }
}

fn wins_after_saving(
  take ledger: Ledger,
  take archive: Archive,
  docket: Docket,
  progress: Progress,
) -> Wins {
  ledger.follow(archive.wins())
  archive.record(docket, progress)
  ledger.follow(archive.wins())
  ledger.first_wins(archive.wins())
}
