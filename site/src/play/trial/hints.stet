// Asking the clerk for a hint, and acting on it.
part of trial

// Follows the hint that's showing, or else asks for one, which withdraws any overruling. Hints are
// about the ink, so following one withdraws any supposition.
pub fn Trial.use_hint(edit self) {
  claim @ruling is not some(:overruled(_))

  // Asking leaves the pencil alone, and following adds none of it to the ink.
  claim if old @hint is some(hint) and hint.move() is some(move) {
    @notebook == Notebook { ink: (old @notebook.ink).after(move) }.tidied(@case.evidence)
  } else {
    @notebook == old @notebook
  }

  // Following a hint never leads into a slip.
  claim if not has_slip(old @notebook.ink, @case) { not has_slip(@notebook.ink, @case) }

  if @hint is some(hint) and hint.move() is some(move) {
    return @revise(Notebook { ink: @notebook.ink.after(move) })
  }

  if @is_over() { return }
  @stroke = none
  @ruling = none
  @hint = hint_for(@case, @notebook.ink)
  @has_had_hint = true
}

pub fn Trial.can_follow_hint(self) -> Bool { @hint is some(hint) and hint.move() is not none }

// Pencils in the whole argument of a hint that begins "Suppose", and leaves its words showing.
pub fn Trial.show_hint(edit self) {
  claim @notebook.ink == old @notebook.ink and @hint == old @hint

  hint = copy @hint
  :argument(:cross_examination(refutation)) = hint else return
  var shown = @notebook.supposing(refutation.witness, refutation.supposed)
  for step in refutation.chain { shown = shown.after(step.move) }
  @revise(shown)
  @hint = hint
}
