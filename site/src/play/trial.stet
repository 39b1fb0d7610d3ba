// A case that's being played. Every change that the player makes goes through here. This file has
// its state, what always holds of that, undo and resting. The rest is in its parts, by subject.
import extra/undo
import ../rules/broken_rule { broken_rule }
import ../rules/case { Case, has_one_answer }
import ../rules/evidence {
  Objection, Ruling, Verdict, is_solution, leaves_nothing_out, names_a_member,
}
import ../rules/notes { Mark, Notes, corrected, true_mark }
import ../rules/plots {
  Patch, Plot, Shade, Shading, Spot, can_become, patch_of, shading_of, spot_of,
}
import ../rules/solver { Absurdity }
import ../rules/truth { Truth, is_possible }
import ../rules/witness { Villager, Witness }
import ./archive { Progress }
import ./hint { Hint, has_slip, hint_for }
import ./notebook { Notebook }
import ./stroke { Stroke }

part trial/moves, trial/objections, trial/pencil, trial/hints, trial/resuming

pub type Trial {
  pub readonly case: Case,
  pub readonly notebook: Notebook,
  pub readonly ruling: Ruling? = none,
  pub readonly hint: Hint? = none,
  pub readonly has_had_hint: Bool = false,
  history: undo.History<Notebook>,
  stroke: Stroke? = none,
}
  claim has_one_answer(@case)
  // Trees, and plots outside the fence, are never shaded.
  claim every plot: Plot {
    @case.evidence.garden.is_bed(plot)
      or (@notebook.ink.shading[plot] == :spared and @notes().shading[plot] == :spared)
  }
  // The witness who is supposed has a mark in pencil, and no pencil lies over ink.
  claim if @notebook.supposition is some(it) { it.fits(@notebook.ink, @case.evidence) }
  // A verdict leaves no pencil.
  claim if @ruling is some(:verdict(_)) { @notebook.supposition is none }
  // A verdict is only ever given on what really happened.
  claim if @ruling is some(:verdict(_)) { patch_of(@notes().shading) == @case.damage }
  // For as long as there's a verdict, it follows from the patch that's shaded.
  claim if @ruling is some(:verdict(verdict)) {
    is_solution(@case.evidence, patch_of(@notes().shading))
      and (verdict == :guilty) == (@notes().shading[@case.evidence.garden.sty_gate()] == :trampled)
  }
  // An overruling stands only while it's true of the patch that's shaded.
  claim if @ruling is some(:overruled(objection)) {
    not is_solution(@case.evidence, patch_of(@notes().shading))
      and objection.is_true_of(@case.evidence, patch_of(@notes().shading))
  }
  // The court says one thing at a time, so a hint never hides a ruling that's still in force.
  claim @ruling is none or @hint is none
  // A hint shows only while it's true of the ink as it stands, and is always counted.
  claim if @hint is some(hint) { hint.is_true_of(@case, @notebook.ink) and @has_had_hint }
  // A drag can't carry on into a closed case. It may begin under an overruling, but withdraws that
  // as soon as it changes a plot.
  claim if @stroke is some(stroke) {
    @ruling is none or (not stroke.has_drawn and @ruling is some(:overruled(_)))
  }
  // Asking for a hint ends a drag, so one that's halfway done can't dismiss a hint unread.
  claim if @stroke is some(stroke) and stroke.has_drawn { @hint is none }
  // No move ever forgets a hint.
  claim every method { @has_had_hint or not old @has_had_hint }
  // Supposing never costs a star. Only a hint does, here or in another tab.
  claim every method except [ask_for_hint, catch_up] { @has_had_hint == old @has_had_hint }
  // Under a supposition, the ink stays as it is, short of a verdict or starting over. The first
  // three exceptions claim just what they add to it, and the others bring in a whole notebook.
  claim every pub method except [keep, conclude, follow_hint, undo, redo, catch_up] {
    if old @notebook.supposition is not none {
      @notebook.ink == old @notebook.ink or @is_over() or @is_blank()
    }
  }

pub fn Trial.new(take case: Case) -> Trial {
  proved require has_one_answer(case)
  claim result.case == case

  notebook = Notebook { ink: Notes.blank(case.evidence.garden) }
  Trial { case, notebook, history: undo.History<Notebook>.new() }
}

// The ink and the pencil together, which is what the court goes by.
pub fn Trial.notes(self) -> read Notes { @notebook.notes() }

pub fn Trial.verdict(self) -> Verdict? {
  // The pig is convicted only of its own damage, and cleared only of the goat's.
  claim if result == :guilty { @case.damage[@case.evidence.garden.sty_gate()] }
  claim if result == :not_guilty { @case.damage[@case.evidence.garden.shed_gate()] }

  if @ruling is some(:verdict(verdict)) { verdict } else { none }
}

pub fn Trial.is_over(self) -> Bool { @verdict() is not none }

pub fn Trial.is_ready(self) -> Bool { @notes().undecided_count() == 0 and @objections().is_empty() }

pub fn Trial.can_undo(self) -> Bool { @history.can_undo() }
pub fn Trial.can_redo(self) -> Bool { @history.can_redo() }
pub fn Trial.is_blank(self) -> Bool { @notes() == Notes.blank(@case.evidence.garden) }

// Sets the notebook as one step that can be undone. If that would change nothing, it's no move.
fn Trial.take_step(edit self, notebook: Notebook) {
  if notebook == @notebook { return }
  @history.record(@notebook)
  @set_notebook(notebook)
}

// Every change to the notebook ends here. It's tidied, wherever it came from, and the ruling, the
// hint and the stroke all go, since they were about the old one. This leaves the history alone.
fn Trial.set_notebook(edit self, notebook: Notebook) {
  @ruling = none
  @hint = none
  @notebook = notebook.tidied(@case.evidence)
  @stroke = none
}

pub fn Trial.undo(edit self) {
  var notebook = copy @notebook
  if @history.undo(edit notebook) { @set_notebook(notebook) }
}

pub fn Trial.redo(edit self) {
  var notebook = copy @notebook
  if @history.redo(edit notebook) { @set_notebook(notebook) }
}

pub fn Trial.start_over(edit self) {
  claim @notebook.supposition is none and @is_blank()

  @take_step(Notebook { ink: Notes.blank(@case.evidence.garden) })
}

// Puts the shaded patch to the court. A verdict fills in the remaining plots and every mark,
// all in ink.
pub fn Trial.rest(edit self) {
  claim @is_over() == is_solution(@case.evidence, patch_of(old @notes().shading))
  claim @is_over() == (patch_of(old @notes().shading) == @case.damage)
  claim @is_over() or @notebook == old @notebook
  claim if @is_over() {
    every witness in @case.evidence.witnesses() {
      @notes().mark_on(witness) == true_mark(witness, @case.damage)
    }
  }

  patch = patch_of(@notes().shading)
  ruling = @case.evidence.rule_on(patch)
  var notebook = @notebook
  if ruling is :verdict(_) {
    marks = corrected(@notes().marks, @case.evidence.witnesses(), patch)
    notebook = Notebook { ink: Notes { shading: shading_of(patch), marks } }
    @history.clear()
  }

  @set_notebook(notebook)
  @ruling = ruling
}
