// Keeps the archive and the ledger in the browser's storage.
import storage
import ../cases/docket { Docket }
import ./archive { Archive, Progress, read_archive }
import ./ledger { Ledger, read_ledger }
import ./tally { Wins }

const key = "pigs-day-in-court"

// The ledger is kept apart, since an older page would drop it from the archive, and so that a move
// doesn't have to save every win again.
const ledger_key = "pigs-day-in-court-wins"

// This goes up whenever another tab saves.
pub var outside_changes = 0

// What storage held when a save last failed. The archive is that, with the unsaved changes.
var text_at_failure: Text? = none

live slot = storage.slot(key, Archive {}, from_text: read_archive, on.outside_change: {
  @outside_changes += 1
})

live other_tabs = storage.watch(key, on.outside_change: catch_up_if_clashing())

live ledger = storage.slot(ledger_key, Ledger {}, from_text: read_ledger)
live other_ledgers = storage.watch(ledger_key, on.outside_change: restore_ledger())

pub live archive = @slot.value

pub fn wins() -> Wins { @ledger.value.first_wins(@archive.wins()) }

pub fn progress_on(docket: Docket) -> Progress? { @archive.progress_on(docket) }

// `seen` is the progress that the change was made on. If another tab has moved on from that, its
// work stays, and arrives here as an outside change.
pub fn save(docket: Docket, seen: Progress, progress: Progress) {
  catch_up()
  earlier_wins = @slot.change(it => {
    before = it.wins()
    if (it.progress_on(docket) else seen) == seen { it.record(docket, progress) }
    before
  })

  if @slot.has_failed { @text_at_failure = Storage.get(:local, key) }

  // The archive may just have forgotten a win that an older page saved, and the ledger never saw.
  note_wins(earlier_wins)
  note_wins(@archive.wins())
}

fn note_wins(on_file: Wins) {
  restore_ledger()
  if @ledger.value.on_file != on_file { @ledger.change(it => it.follow(on_file)) }
}

// After a failed save, this takes in other tabs' wins, and tries again.
fn restore_ledger() {
  if not @ledger.has_failed { return }
  var merged = read_ledger(Storage.get(:local, ledger_key) else "") else Ledger {}
  merged.restore(@ledger.value)
  @ledger.set(merged)
}

// After a failed save, the slot won't take another tab's archive or save over it. So the two are
// put together here.
fn catch_up() {
  if not @slot.has_failed { return }
  text = Storage.get(:local, key)
  if text == @text_at_failure { return }

  var merged = archive_in(text)
  merged.restore(@archive, archive_in(@text_at_failure))
  @slot.set(merged)
  note_wins(@archive.wins())
  @text_at_failure = text
  @outside_changes += 1
}

// A tab that's working on the same case has to learn of an unsaved hint at once. Other changes wait
// for the next move, since storage has no lock, and several tabs might answer at the same moment.
fn catch_up_if_clashing() {
  if not @slot.has_failed { return }
  theirs = archive_in(Storage.get(:local, key))
  if theirs.clashes_with(@archive, archive_in(@text_at_failure)) { catch_up() }
}

fn archive_in(text: Text?) -> Archive { read_archive(text else "") else Archive {} }
