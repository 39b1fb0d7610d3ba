// Asking the clerk for a hint, and acting on it.
part of trial

// Asking withdraws any overruling, and leaves the ink and the pencil alone.
pub fn Trial.ask_for_hint(edit self) {
  claim @ruling is not some(:overruled(_))
  claim @notebook == old @notebook

  if @is_over() { return }
  @stroke = none
  @ruling = none
  @hint = hint_for(@case, @notebook.ink)
  @has_had_hint = true
}

pub fn Trial.can_follow_hint(self) -> Bool { @hint is some(hint) and hint.move() is not none }

// Hints are about the ink, so following one withdraws any supposition.
pub fn Trial.follow_hint(edit self) {
  claim if (old self).can_follow_hint() { @ruling is none }

  // Following adds the hint's move to the ink, and none of the pencil.
  claim if old @hint is some(hint) and hint.move() is some(move) {
    @notebook == Notebook { ink: (old @notebook.ink).after(move) }.tidied(@case.evidence)
  } else {
    @notebook == old @notebook
  }

  // Following a hint never leads into a slip.
  claim if not has_slip(old @notebook.ink, @case) { not has_slip(@notebook.ink, @case) }

  move = @hint?.move() else return
  @take_step(Notebook { ink: @notebook.ink.after(move) })
}

// "Show me" pencils in the whole argument of a hint that begins "Suppose", and leaves its words.
pub fn Trial.pencil_in_hint(edit self) {
  claim @notebook.ink == old @notebook.ink and @hint == old @hint

  hint = copy @hint
  :argument(:cross_examination(refutation)) = hint else return
  var shown = @notebook.supposing(refutation.witness, refutation.supposed)
  for step in refutation.chain { shown = shown.after(step.move) }
  @take_step(shown)
  @hint = hint
}
