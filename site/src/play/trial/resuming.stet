// What a trial saves, and how it takes up saved work again.
part of trial

pub fn Trial.progress(self) -> Progress {
  claim result.has_had_hint == @has_had_hint
  claim result.notebook() == @notebook

  Progress {
    notes: @notebook.ink,
    has_had_hint: @has_had_hint,
    verdict: @verdict(),
    supposition: @notebook.supposition,
  }
}

// Saved progress may have been edited, so only its beds are read, and its verdict is heard again.
pub fn Trial.resume(take case: Case, progress: Progress?) -> Trial {
  proved require has_one_answer(case)
  claim result.case == case
  claim result.has_had_hint == (progress is some(saved) and saved.has_had_hint)
  claim if progress is some(saved) and not result.is_over() {
    result.notebook == saved.notebook().tidied(case.evidence)
  }

  var trial = Trial(case)
  saved = progress else return trial
  trial.set_notebook(saved.notebook())
  trial.has_had_hint = saved.has_had_hint
  if saved.verdict is not none { trial.rest() }
  trial
}

// Takes another tab's work in place of this one's. A hint that only this tab knows of still counts,
// so if it's showing, the clerk gives one for the new notes.
pub fn Trial.catch_up(edit self, saved: Progress) {
  claim @case == old @case
  claim @has_had_hint == (old @has_had_hint or saved.has_had_hint)
  claim @is_over() or @notebook == saved.notebook().tidied(@case.evidence)

  is_hint_owed = @hint is not none and not saved.has_had_hint
  self =
    Trial.resume(@case, Progress { ..saved, has_had_hint: @has_had_hint or saved.has_had_hint })
  if is_hint_owed { @ask_for_hint() }
}

// A reload, or another tab, gets the ink as ink and the pencil as pencil.
pub proof fn resumes_as_it_was(trial: Trial) {
  claim if not trial.is_over() {
    Trial.resume(trial.case, trial.progress()).notebook == trial.notebook
  }
}
