// A case that's being played. Every change that the player makes goes through here.
import extra/undo
import ../rules/case { Case }
import ../rules/evidence { Objection }
import ../rules/notes { Mark, Notes }
import ../rules/plots { Plot, Shade, Spot, spot_of }
import ../rules/witness { Witness }

// A drag of the brush. It only changes plots that are as its first plot was, so a sweep along a row
// leaves earlier work alone.
data Stroke { from: Shade, to: Shade, last: Plot }

pub type Trial {
  pub readonly case: Case,
  pub readonly notes: Notes,
  history: undo.History<Notes>,
  stroke: Stroke? = none,
}

pub fn Trial.new(take case: Case) -> Trial {
  notes = Notes.blank(case.evidence.garden)
  Trial { case, notes, history: undo.History<Notes>.new() }
}

pub fn Trial.can_undo(self) -> Bool { @history.can_undo() }
pub fn Trial.can_redo(self) -> Bool { @history.can_redo() }
pub fn Trial.is_blank(self) -> Bool { @notes == Notes.blank(@case.evidence.garden) }

// Marks are only the player's notes, so they never give rise to an objection.
pub fn Trial.objections(self) -> List<Objection> { @case.evidence.objections(@notes.shading) }

// Makes one change that can be undone.
fn Trial.revise(edit self, take notes: Notes) {
  if notes == @notes { return }
  @history.record(@notes)
  @show(notes)
}

fn Trial.show(edit self, take notes: Notes) {
  @notes = notes
  @stroke = none
}

// Beginning on a plot that already has the brush's shade rubs it out.
pub fn Trial.begin_stroke(edit self, plot: Plot, brush: Shade) {
  @stroke = none
  if not @case.evidence.garden.is_bed(plot) { return }
  from = @notes.shading[plot]
  to = if from == brush { Shade.undecided } else { brush }
  @revise(@notes.after(:shade([plot], to)))
  @stroke = Stroke { from, to, last: plot }
}

// A quick drag skips over plots, so this fills in the line from the last one.
pub fn Trial.extend_stroke(edit self, plot: Plot) {
  stroke = @stroke else return
  for crossed in @case.evidence.garden.beds() {
    if lies_on_line(spot_of(crossed), spot_of(stroke.last), spot_of(plot))
        and @notes.shading[crossed] == stroke.from {
      @notes.shading[crossed] = stroke.to
    }
  }

  @stroke = Stroke { ..stroke, last: plot }
}

// Only a row or a column is filled in, since it isn't plain which plots a slanting line crosses.
fn lies_on_line(spot: Spot, from: Spot, to: Spot) -> Bool {
  if from.row != to.row and from.column != to.column { return spot == to }
  min(from.row, to.row) <= spot.row <= max(from.row, to.row)
    and min(from.column, to.column) <= spot.column <= max(from.column, to.column)
}

pub fn Trial.end_stroke(edit self) { @stroke = none }

pub fn Trial.mark(edit self, witness: Witness, mark: Mark) {
  @revise(@notes.after(:mark([witness], mark)))
}

pub fn Trial.undo(edit self) {
  var notes = @notes
  if @history.undo(edit notes) { @show(notes) }
}

pub fn Trial.redo(edit self) {
  var notes = @notes
  if @history.redo(edit notes) { @show(notes) }
}

pub fn Trial.start_over(edit self) { @revise(Notes.blank(@case.evidence.garden)) }
