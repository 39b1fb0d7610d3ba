// Keeps the archive in the browser's storage.
import storage
import ../cases/docket { Docket }
import ./archive { Archive, Progress }

// This goes up whenever another tab saves.
pub var outside_changes = 0

live slot =
  storage.slot("pigs-day-in-court", Archive {}, on.outside_change: { @outside_changes += 1 })

pub live archive = @slot.value

pub fn progress_on(docket: Docket) -> Progress? { (try @archive.file(docket)).progress }

pub fn save(docket: Docket, progress: Progress) { @slot.change(it => it.record(docket, progress)) }
