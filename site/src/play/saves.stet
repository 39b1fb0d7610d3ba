// Keeps the archive and the ledger in the browser's storage. After their state, this file has a
// save, from the move to storage, and then the recovery from one that failed.
import storage
import ../cases/docket { Brief, Docket }
import ./archive { Archive, Progress, read_archive }
import ./ledger { Ledger, read_ledger }
import ./tally { Wins }
import ./trial { Trial }

const archive_key = "pigs-day-in-court"

// The ledger is kept apart, since an older page would drop it from the archive, and so that a move
// doesn't have to save every win again.
const ledger_key = "pigs-day-in-court-wins"

// This goes up whenever the archive takes in another tab's work.
var outside_changes = 0

// After a failed save, the archive is this text, which storage held, with the unsaved changes.
var text_at_failure: Text? = none

// A slot follows other tabs until one of its saves fails, and from then on its watch does.
live archive_slot = storage.slot(
  archive_key,
  Archive {},
  from_text: read_archive,
  on.outside_change: { @outside_changes += 1 },
)

live archive_watch = storage.watch(archive_key, on.outside_change: recover_archive_if_clashing())
live ledger_slot = storage.slot(ledger_key, Ledger {}, from_text: read_ledger)
live ledger_watch = storage.watch(ledger_key, on.outside_change: recover_ledger())

pub live archive = @archive_slot.value

pub fn wins() -> Wins { @ledger_slot.value.first_wins(@archive.wins()) }

pub fn saved_trial(docket: Docket, brief: Brief) -> Trial {
  Trial.resume(brief.case, @archive.progress_on(docket))
}

// Saving

// Saves each move in an open case, and tells its owner when another tab has moved on in that case.
pub helper autosave(docket: Docket, brief: Brief, progress: Progress, on.outside_work: Progress) {
  fn is_as_saved() -> Bool { saved_trial(docket, brief).progress() == progress }

  task save_each_move {
    restart on progress

    if is_as_saved() { return }
    seen = @archive.progress_on(docket) else Trial(brief.case).progress()
    save(docket, seen, progress)
  }

  task follow_other_tabs {
    restart on @outside_changes

    // If the file has gone, this tab has the only copy of the work.
    saved = @archive.progress_on(docket) else return
    if not is_as_saved() { on.outside_work(saved) }
  }
}

// The ledger is told of the archive's wins before the move, as well as after it. The move may make
// the archive forget a win that an older page saved, and that the ledger has never seen.
fn save(docket: Docket, seen: Progress, progress: Progress) {
  for on_file in save_to_archive(docket, seen, progress) { save_to_ledger(on_file) }
}

// `seen` is the progress that the move was made on. If another tab has moved on from that, its work
// stays, and arrives here as an outside change. This gives the wins on file before and after.
fn save_to_archive(docket: Docket, seen: Progress, progress: Progress) -> [Wins; 2] {
  recover_archive()
  before = write_archive(() => @archive_slot.change(it => {
    on_file = it.wins()
    if (it.progress_on(docket) else seen) == seen { it.record(docket, progress) }
    on_file
  }))

  [before, @archive.wins()]
}

fn save_to_ledger(on_file: Wins) {
  recover_ledger()
  if @ledger_slot.value.on_file != on_file { @ledger_slot.change(it => it.follow(on_file)) }
}

// Recovering
//
// After a failed save, a slot keeps its unsaved value, and will neither take another tab's nor save
// over it. So each of these reads what's stored, restores this tab's work to it, and saves that.

fn recover_archive() {
  if not @archive_slot.has_failed { return }
  text = Storage.get(:local, archive_key)
  if text == @text_at_failure { return }

  var merged = archive_in(text)
  merged.restore(@archive, archive_in(@text_at_failure))
  write_archive(() => @archive_slot.set(merged))
  save_to_ledger(@archive.wins())
  @outside_changes += 1
}

fn recover_ledger() {
  if not @ledger_slot.has_failed { return }

  var merged = ledger_in(Storage.get(:local, ledger_key))
  merged.restore(@ledger_slot.value)
  @ledger_slot.set(merged)
}

// A tab that's working on the same case has to learn of an unsaved hint at once. Other changes wait
// for the next move, since storage has no lock, and several tabs might answer at the same moment.
fn recover_archive_if_clashing() {
  if not @archive_slot.has_failed { return }
  theirs = archive_in(Storage.get(:local, archive_key))
  if theirs.clashes_with(@archive, archive_in(@text_at_failure)) { recover_archive() }
}

// Every write to the archive goes through here, since restoring it means telling this tab's changes
// from another's. The ledger needs no such note, as it keeps the wins of both.
fn write_archive<R: Owned>(write: fn() -> R) -> R {
  written = write()
  if @archive_slot.has_failed { @text_at_failure = Storage.get(:local, archive_key) }
  written
}

fn archive_in(text: Text?) -> Archive { read_archive(text else "") else Archive {} }
fn ledger_in(text: Text?) -> Ledger { read_ledger(text else "") else Ledger {} }
