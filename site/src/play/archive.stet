// What's remembered of each case that the player has worked on.
import json { Json }
import ../cases/casebook { chapters }
import ../cases/docket { Docket }
import ../rules/evidence { Verdict }
import ../rules/notes { Notes }
import ./notebook { Notebook, Supposition }
import ./tally { HasStar, Wins }

// The casebook's files and unfinished ones are kept for good, along with this many of the latest
// others.
const max_other_files = 50

// `notes` is only the ink, so a page from before there was pencil can't take any for ink.
pub data Progress {
  notes: Notes,
  has_had_hint: Bool,
  verdict: Verdict?,
  supposition: Supposition? = none,
}

pub fn Progress.notebook(self) -> Notebook { Notebook { ink: @notes, supposition: @supposition } }

// The first time that a case was closed. Starting it over doesn't take that away.
pub data Win { verdict: Verdict, has_star: HasStar }
Win is Json { has_star as "was_unaided" }

pub data CaseFile { id: Text, progress: Progress, win: Win? }

// Whether anything is shaded or marked, in ink or pencil. Trees, and plots outside the fence, are
// saved as spared, so an untouched garden is known by its having as many undecided plots as beds.
pub fn CaseFile.is_begun(self) -> Bool {
  docket = Docket.from_id(@id) else return false
  if @progress.supposition is not none { return true }
  notes = @progress.notes
  notes.undecided_count() < docket.bed_count() or notes.marks.any(it => it != :unmarked)
}

// The file that was changed most recently is last.
pub data Archive { files: List<CaseFile> = [] }
Archive is Json
CaseFile is Json

data UnreadFiles is Json { files: List<json.RawJson> }

// A damaged file is left out, so that only its own case begins afresh.
pub fn read_archive(text: Str) -> Archive? {
  if json.try_decode<Archive>(text) is some(archive) { return archive }
  unread = try json.try_decode<UnreadFiles>(text)
  Archive { files: unread.files.filter_map(it => json.try_decode<CaseFile>(it.text())) }
}

pub fn Archive.file(self, docket: Docket) -> CaseFile? { @file_with(docket.id()) }

fn Archive.file_with(self, id: Str) -> CaseFile? { @files.first_where(it => it.id == id) }

pub fn Archive.progress_on(self, docket: Docket) -> Progress? { (try @file(docket)).progress }

pub fn Archive.win(self, docket: Docket) -> Win? { (try @file(docket)).win }

pub fn Archive.chapters_won(self) -> Int {
  @files.count(it => it.win is not none and not is_outside_casebook(it))
}

pub fn Archive.wins(self) -> Wins {
  claim every file in @files { file.win is none or result.has(file.id) }
  claim every id, has_star in result {
    any file in @files {
      file.id == id and file.win is some(win) and win.has_star == has_star
    }
  }

  var wins = Wins()
  for file in @files {
    if file.win is some(win) { wins[file.id] = win.has_star }
  }

  wins
}

pub fn Archive.record(edit self, docket: Docket, progress: Progress) {
  claim @files.last() is some(file)
    and file.id == docket.id()
    and file.progress.notebook() == progress.notebook()
    and file.progress.verdict == progress.verdict

  // Once a case's file has a hint in it, no progress that's recorded takes it out. The first win
  // stands, and has a star just when there's been no hint.
  spec earlier = (old self).file(docket)
  claim @files.last() is some(file)
    and file.progress.has_had_hint
      == (progress.has_had_hint or (earlier is some(was) and was.progress.has_had_hint))
    and if earlier is some(was) and was.win is not none {
      file.win == was.win
    } else if progress.verdict is some(verdict) {
      file.win == Win { verdict, has_star: not file.progress.has_had_hint }
    } else {
      file.win is none
    }

  // Saving one case never costs the player unfinished work on another, or any of the casebook.
  claim every file in old @files {
    if file.progress.verdict is none or Docket.from_id(file.id) is some(:chapter(_)) {
      file.id == docket.id() or @files.has(file)
    }
  }

  id = docket.id()
  has_had_hint = progress.has_had_hint or (@progress_on(docket) is some(was) and was.has_had_hint)
  win = @win(docket)
    else progress.verdict.map(verdict => Win { verdict, has_star: not has_had_hint })
  @put(CaseFile { id, progress: Progress { ..progress, has_had_hint }, win })
}

// Puts back the files that this tab has changed and failed to save. `ours` was made from `base`,
// and other tabs have since made `base` into this archive.
pub fn Archive.restore(edit self, ours: Archive, base: Archive) {
  // A case that this tab has no unsaved change to is left as the other tabs have it.
  claim every file in old @files {
    if not can_be_forgotten(file) and ours.files.all(it => it.id != file.id or base.files.has(it)) {
      @files.has(file)
    }
  }

  for file in ours.changed_since(base) {
    theirs = @file_with(file.id)
    @put(
      if theirs is some(later) { reconciled(file, later, base.file_with(file.id)) } else { file }
    )
  }
}

// Whether this archive and `ours`, which were both made from `base`, have changed the same case.
pub fn Archive.clashes_with(self, ours: Archive, base: Archive) -> Bool {
  ours.changed_since(base).any(it => @file_with(it.id) != base.file_with(it.id))
}

fn Archive.changed_since(self, base: Archive) -> List<CaseFile> {
  @files.filter(it => not base.files.has(it))
}

// Both files were made from `base`. Each try at saving reads storage afresh, so all that happened
// to the `unsaved` one came first.
fn reconciled(unsaved: CaseFile, later: CaseFile, base: CaseFile?) -> CaseFile {
  claim result.id == unsaved.id

  // No tab saves over another's ink or pencil. If there are none to lose, the unsaved ones go
  // in.
  claim if base is some(was) and later.progress.notebook() != was.progress.notebook() {
    result.progress.notebook() == later.progress.notebook()
  }

  claim if base is none and later.is_begun() {
    result.progress.notebook() == later.progress.notebook()
  }

  claim if base == later { result.progress.notebook() == unsaved.progress.notebook() }

  // Neither tab's hint or win is lost, and a win that came after a hint has no star.
  claim if unsaved.progress.has_had_hint or later.progress.has_had_hint {
    result.progress.has_had_hint
  }

  claim if unsaved.win is not none { result.win == unsaved.win }
  claim if later.win is not none { result.win is not none }
  claim if unsaved.win is none and result.win is some(win) and win.has_star {
    later.win == win and not unsaved.progress.has_had_hint
  }

  has_moved_on = if base is some(was) {
    later.progress.notebook() != was.progress.notebook()
      or later.progress.verdict != was.progress.verdict
  } else {
    later.is_begun()
  }

  work = if has_moved_on { later.progress } else { unsaved.progress }
  had_hint_first = unsaved.progress.has_had_hint
  CaseFile {
    id: unsaved.id,
    progress: Progress { ..work, has_had_hint: had_hint_first or later.progress.has_had_hint },
    win: unsaved.win
      else later.win.map(it => Win { ..it, has_star: it.has_star and not had_hint_first }),
  }
}

fn Archive.put(edit self, file: CaseFile) {
  @files.retain(it => it.id != file.id)
  @files.push(file)

  if @files.count(can_be_forgotten) > max_other_files
      and @files.find_where(can_be_forgotten) is some(oldest) {
    _ = @files.remove(oldest)
  }
}

fn can_be_forgotten(file: CaseFile) -> Bool {
  file.progress.verdict is not none and is_outside_casebook(file)
}

fn is_outside_casebook(file: CaseFile) -> Bool { Docket.from_id(file.id) is not some(:chapter(_)) }

// The generated cases that have work on them and were never won, latest first.
pub fn Archive.adjourned(self) -> List<Docket> {
  unfinished = @files.filter(it => it.win is none and is_outside_casebook(it) and it.is_begun())
  unfinished.filter_map(it => Docket.from_id(it.id)).reversed()
}

// The case that the player was last working on, or else the first in the casebook that isn't won.
pub fn Archive.case_to_resume(self) -> Docket {
  last = @files.last() else return :chapter(1)
  docket = Docket.from_id(last.id) else return :chapter(1)
  if last.progress.verdict is none { return docket }
  for number in 1..=chapters.size {
    if @win(:chapter(number)) is none { return :chapter(number) }
  }

  docket.next()
}
