// Shading plots and marking witnesses, in ink or in pencil.
part of trial

// If a supposition was open, it still is, with the same supposed mark and over the same ink.
spec fn keeps_supposing(before: Notebook, after: Notebook) -> Bool {
  was = before.supposition else return true
  after.ink == before.ink
    and after.supposition is some(now)
    and now.who == was.who
    and now.mark() == was.mark()
}

pub fn Trial.begin_stroke(edit self, plot: Plot, brush: Shade) {
  claim keeps_supposing(old @notebook, @notebook)

  @stroke = none
  if @is_over() or not @case.evidence.garden.is_bed(plot) { return }
  @stroke = Stroke(plot, brush, @notebook)
  @extend_stroke(spot_of(plot))
}

pub fn Trial.extend_stroke(edit self, spot: Spot) {
  claim keeps_supposing(old @notebook, @notebook)

  stroke = @stroke else return
  crossed = stroke.plots_up_to(spot, @case.evidence.garden, @notes().shading)
  shaded = @notebook.after(:shade(crossed, stroke.to))
  draws = shaded != @notebook
  if draws {
    if stroke.has_drawn { @set_notebook(shaded) } else { @take_step(shaded) }
  }

  @stroke = Stroke { ..stroke, last: spot, has_drawn: stroke.has_drawn or draws }
}

pub fn Trial.end_stroke(edit self) {
  claim keeps_supposing(old @notebook, @notebook)

  @stroke = none
}

pub fn Trial.mark(edit self, witness: Witness, mark: Mark) {
  claim keeps_supposing(old @notebook, @notebook)

  if not @is_over() { @take_step(@notebook.after(:mark([witness], mark))) }
}
