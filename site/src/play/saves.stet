// Keeps the archive in the browser's storage.
import storage
import ../cases/docket { Docket }
import ./archive { Archive, Progress, read_archive }

// This goes up whenever another tab saves.
pub var outside_changes = 0

live slot =
  storage.slot("pigs-day-in-court", Archive {}, from_text: read_archive, on.outside_change: { @outside_changes += 1 })

pub live archive = @slot.value

pub fn progress_on(docket: Docket) -> Progress? { @archive.progress_on(docket) }

// `seen` is the progress that the change was made on. If another tab has moved on from that, its
// work stays, and arrives here as an outside change.
pub fn save(docket: Docket, seen: Progress, progress: Progress) {
  @slot.change(it => if (it.progress_on(docket) else seen) == seen { it.record(docket, progress) })
}
