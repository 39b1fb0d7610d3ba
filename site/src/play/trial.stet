// A case that's being played. Every change that the player makes goes through here.
import extra/undo
import ../rules/broken_rule { broken_rule }
import ../rules/case { Case, has_one_answer }
import ../rules/evidence {
  Objection, Ruling, Verdict, is_solution, leaves_nothing_out, names_a_member,
}
import ../rules/notes { Mark, Notes, corrected, true_mark }
import ../rules/plots {
  Patch, Plot, Shade, Shading, Spot, can_become, patch_of, shading_of, spot_of,
}
import ../rules/solver { Absurdity }
import ../rules/truth { Truth, is_possible }
import ../rules/witness { Villager, Witness }
import ./archive { Progress }
import ./hint { Hint, has_slip, hint_for }
import ./notebook { Notebook }

// A drag of the brush. It only changes plots that are as its first plot was, so a sweep along a row
// leaves earlier work alone. It becomes a step to undo when it first changes one.
data Stroke { from: Shade, to: Shade, last: Spot, has_drawn: Bool = false }

pub type Trial {
  pub readonly case: Case,
  pub readonly notebook: Notebook,
  pub readonly ruling: Ruling? = none,
  pub readonly hint: Hint? = none,
  pub readonly has_had_hint: Bool = false,
  history: undo.History<Notebook>,
  stroke: Stroke? = none,
}
  claim has_one_answer(@case)
  // Trees, and plots outside the fence, are never shaded.
  claim every plot: Plot {
    @case.evidence.garden.is_bed(plot)
      or (@notebook.ink.shading[plot] == :spared and @notes().shading[plot] == :spared)
  }
  // The witness who is supposed has a mark in pencil, and no pencil lies over ink.
  claim if @notebook.supposition is some(it) { it.fits(@notebook.ink, @case.evidence) }
  // A verdict leaves no pencil.
  claim if @ruling is some(:verdict(_)) { @notebook.supposition is none }
  // A verdict is only ever given on what really happened.
  claim if @ruling is some(:verdict(_)) { patch_of(@notes().shading) == @case.damage }
  // For as long as there's a verdict, it follows from the patch that's shaded.
  claim if @ruling is some(:verdict(verdict)) {
    is_solution(@case.evidence, patch_of(@notes().shading))
      and (verdict == :guilty) == (@notes().shading[@case.evidence.garden.sty_gate()] == :trampled)
  }
  // An overruling stands only while it's true of the patch that's shaded.
  claim if @ruling is some(:overruled(objection)) {
    not is_solution(@case.evidence, patch_of(@notes().shading))
      and objection.is_true_of(@case.evidence, patch_of(@notes().shading))
  }
  // The court says one thing at a time, so a hint never hides a ruling that's still in force.
  claim @ruling is none or @hint is none
  claim if @stroke is some(stroke) {
    @ruling is none or (not stroke.has_drawn and @ruling is some(:overruled(_)))
  }
  // A hint shows only while it's true of the ink as it stands, and is always counted.
  claim if @hint is some(hint) { hint.is_true_of(@case, @notebook.ink) and @has_had_hint }
  claim if @stroke is some(stroke) and stroke.has_drawn { @hint is none }
  // No move ever forgets a hint.
  claim every method { @has_had_hint or not old @has_had_hint }
  // Supposing never costs a star. Only a hint does, here or in another tab.
  claim every method except [use_hint, catch_up] { @has_had_hint == old @has_had_hint }
  // Under a supposition, the ink and the supposed mark stay as they are. The public methods that
  // are left out say what they leave, apart from undo and redo, which bring back a whole notebook.
  claim every method except [
    withdraw,
    keep,
    conclude,
    rest,
    use_hint,
    show_hint,
    start_over,
    catch_up,
    undo,
    redo,
    revise,
    show,
  ] {
    if old @notebook.supposition is some(was) {
      @notebook.ink == old @notebook.ink
        and @notebook.supposition is some(now)
        and now.who == was.who
        and now.mark() == was.mark()
    }
  }

pub fn Trial.new(take case: Case) -> Trial {
  proved require has_one_answer(case)
  claim result.case == case

  notebook = Notebook { ink: Notes.blank(case.evidence.garden) }
  Trial { case, notebook, history: undo.History<Notebook>.new() }
}

// Saved progress may have been edited, so only its beds are read, and its verdict is heard again.
pub fn Trial.resume(take case: Case, progress: Progress?) -> Trial {
  proved require has_one_answer(case)
  claim result.case == case
  claim result.has_had_hint == (progress is some(saved) and saved.has_had_hint)
  claim if progress is some(saved) and not result.is_over() {
    result.notebook == saved.notebook().tidied(case.evidence)
  }

  var trial = Trial(case)
  saved = progress else return trial
  trial.show(saved.notebook())
  trial.has_had_hint = saved.has_had_hint
  if saved.verdict is not none { trial.rest() }
  trial
}

// Takes another tab's work in place of this one's. A hint that only this tab knows of still counts,
// so if it's showing, the clerk gives one for the new notes.
pub fn Trial.catch_up(edit self, saved: Progress) {
  claim @case == old @case
  claim @has_had_hint == (old @has_had_hint or saved.has_had_hint)
  claim @is_over() or @notebook == saved.notebook().tidied(@case.evidence)

  is_hint_owed = @hint is not none and not saved.has_had_hint
  self =
    Trial.resume(@case, Progress { ..saved, has_had_hint: @has_had_hint or saved.has_had_hint })
  if is_hint_owed { @use_hint() }
}

pub fn Trial.progress(self) -> Progress {
  claim result.has_had_hint == @has_had_hint
  claim result.notebook() == @notebook

  Progress {
    notes: @notebook.ink,
    has_had_hint: @has_had_hint,
    verdict: @verdict(),
    supposition: @notebook.supposition,
  }
}

// A reload, or another tab, gets the ink as ink and the pencil as pencil.
pub proof fn resumes_as_it_was(trial: Trial) {
  claim if not trial.is_over() {
    Trial.resume(trial.case, trial.progress()).notebook == trial.notebook
  }
}

// The ink and the pencil together, which is what the court goes by.
pub fn Trial.notes(self) -> read Notes { @notebook.notes() }

pub fn Trial.verdict(self) -> Verdict? {
  // The pig is convicted only of its own damage, and cleared only of the goat's.
  claim if result == :guilty { @case.damage[@case.evidence.garden.sty_gate()] }
  claim if result == :not_guilty { @case.damage[@case.evidence.garden.shed_gate()] }

  if @ruling is some(:verdict(verdict)) { verdict } else { none }
}

pub fn Trial.is_over(self) -> Bool { @verdict() is not none }

pub fn Trial.is_ready(self) -> Bool { @notes().undecided_count() == 0 and @objections().is_empty() }

pub fn Trial.can_undo(self) -> Bool { @history.can_undo() }
pub fn Trial.can_redo(self) -> Bool { @history.can_redo() }
pub fn Trial.is_blank(self) -> Bool { @notes() == Notes.blank(@case.evidence.garden) }

// What the court is judging. While an overruling stands, that has the undecided plots as spared.
pub spec fn Trial.shading_in_court(self) -> Shading {
  if @ruling is some(:overruled(_)) {
    shading_of(patch_of(@notes().shading))
  } else {
    @notes().shading
  }
}

// Marks are only the player's notes, so they never give rise to an objection.
pub fn Trial.objections(self) -> List<Objection> {
  // Nobody objects to a shading that can still be finished into a solution.
  claim every patch: Patch {
    if can_become(@shading_in_court(), patch) and is_solution(@case.evidence, patch) {
      result.is_empty()
    }
  }

  // A player who has made no slip never sees an objection, except beside an overruling's words.
  claim if can_become(@notes().shading, @case.damage) and not result.is_empty() {
    @ruling is some(:overruled(_)) and @hint is none
  }

  claim every objection in result {
    every patch: Patch {
      if can_become(@shading_in_court(), patch) { objection.is_true_of(@case.evidence, patch) }
    }
  }

  // An overruling gives its one reason, and otherwise every objection is made.
  claim if @ruling is some(:overruled(objection)) {
    result == [objection]
  } else {
    leaves_nothing_out(result, @case.evidence, @notes().shading)
  }

  if @ruling is some(:overruled(objection)) { return [objection] }
  @case.evidence.objections(@notes().shading)
}

pub fn Trial.is_disputed(self, witness: Witness) -> Bool {
  // Whoever is marked as disputed is at fault, however the undecided plots turn out.
  claim every patch: Patch {
    if result and can_become(@shading_in_court(), patch) {
      any household in @case.evidence.households { household.is_let_down_by(witness, patch) }
    }
  }

  @objections().any(it => it.is_against(witness))
}

// A household that's objected to has someone who is marked as disputed.
pub proof fn someone_is_disputed(trial: Trial) {
  claim every objection in trial.objections() {
    if objection is :testimony(household, _) {
      any member in household.members { trial.is_disputed(member) }
    }
  }

  // Each objection is true of the patch that's drawn, and so names someone in its household.
  drawn = patch_of(trial.notes().shading)
  prove every objection in trial.objections() {
    if objection is :testimony(household, _) {
      any member in household.members { objection.is_against(member) }
    }
  } by {
    names_a_member(objection, trial.case.evidence, drawn)
  }
}

pub fn Trial.disputed_plots(self) -> List<Plot> {
  // The plots that are outlined are the two ends of a split, or else the gates.
  spec gates = [@case.evidence.garden.sty_gate(), @case.evidence.garden.shed_gate()]
  claim every plot: Plot {
    result.has(plot) == any objection in @objections() {
      (objection is :split(first, second) and (plot == first or plot == second))
        or (objection is :both_gates | :no_gate and gates.has(plot))
    }
  }

  @objections().flat_map(it => it.plots(@case.evidence.garden))
}

// Makes one change that can be undone.
fn Trial.revise(edit self, notebook: Notebook) {
  if notebook == @notebook { return }
  @history.record(@notebook)
  @show(notebook)
}

// The notebook is tidied, wherever it came from.
fn Trial.show(edit self, notebook: Notebook) {
  @ruling = none
  @hint = none
  @notebook = notebook.tidied(@case.evidence)
  @stroke = none
}

// Beginning on a plot that already has the brush's shade rubs it out. A stroke that begins on
// locked ink is for the undecided plots beyond it.
pub fn Trial.begin_stroke(edit self, plot: Plot, brush: Shade) {
  @stroke = none
  if @is_over() or not @case.evidence.garden.is_bed(plot) { return }
  from = if @notebook.is_plot_locked(plot) { Shade.undecided } else { @notes().shading[plot] }
  to = if from == brush { Shade.undecided } else { brush }
  @stroke = Stroke { from, to, last: spot_of(plot) }
  @extend_stroke(spot_of(plot))
}

// A quick drag skips over plots, so this fills in the line from where it last was. Either end may
// be outside the fence.
pub fn Trial.extend_stroke(edit self, spot: Spot) {
  stroke = @stroke else return
  crossed = @case.evidence.garden.beds().filter(
    it => lies_on_line(spot_of(it), stroke.last, spot) and @notes().shading[it] == stroke.from
  )

  shaded = @notebook.after(:shade(crossed, stroke.to))
  draws = shaded != @notebook
  if draws {
    if stroke.has_drawn { @show(shaded) } else { @revise(shaded) }
  }

  @stroke = Stroke { ..stroke, last: spot, has_drawn: stroke.has_drawn or draws }
}

// Only a row or a column is filled in, since it isn't plain which plots a slanting line crosses.
fn lies_on_line(spot: Spot, from: Spot, to: Spot) -> Bool {
  if from.row != to.row and from.column != to.column { return spot == to }
  min(from.row, to.row) <= spot.row <= max(from.row, to.row)
    and min(from.column, to.column) <= spot.column <= max(from.column, to.column)
}

pub fn Trial.end_stroke(edit self) { @stroke = none }

pub fn Trial.mark(edit self, witness: Witness, mark: Mark) {
  if not @is_over() { @revise(@notebook.after(:mark([witness], mark))) }
}

pub fn Trial.broken_rule(self) -> Absurdity? {
  // A player whose ink and pencil agree with what really happened is never told of a broken rule.
  claim if result is not none { has_slip(@notes(), @case) }

  // With no slip in the notes, what really happened is an answer that agrees with them.
  spec witnesses = @case.evidence.witnesses()
  spec truth = Truth {
    patch: @case.damage,
    marks: corrected(@notes().marks, witnesses, @case.damage),
  }

  prove every witness in witnesses { truth.marks[witness.who] == true_mark(witness, @case.damage) }
  prove has_slip(@notes(), @case) or is_possible(truth, @case.evidence, @notes())

  broken_rule(@case.evidence, @notes())
}

pub fn Trial.can_suppose(self, witness: Witness) -> Bool {
  not @is_over()
    and @notebook.supposition is none
    and @notes().mark_on(witness) == :unmarked
    and @broken_rule() is none
}

pub fn Trial.suppose(edit self, witness: Witness, mark: Mark) {
  require mark != :unmarked
  claim @notebook.ink == old @notebook.ink
  claim if not (old self).can_suppose(witness) {
    @notebook == old @notebook
  } else if @case.evidence.witnesses().has(witness) {
    @notebook.supposition is some(it) and it.who == witness.who and it.mark() == mark
  }

  if @can_suppose(witness) { @revise(@notebook.supposing(witness, mark)) }
}

pub fn Trial.supposed_witness(self) -> Witness? {
  supposition = try @notebook.supposition
  @case.evidence.witnesses().first_where(it => it.who == supposition.who)
}

pub fn Trial.withdraw(edit self) {
  claim @notebook.supposition is none and @notebook.ink == old @notebook.ink

  @revise(Notebook { ink: @notebook.ink })
}

pub fn Trial.keep(edit self) {
  claim @notebook.supposition is none and @notebook.ink == (old self).notes()

  @revise(Notebook { ink: @notes() })
}

// The opposite mark is the player's own note. Nobody checks that their steps were forced.
pub fn Trial.conclude(edit self) {
  spec ink = old @notebook.ink
  claim if old @notebook.supposition is some(was) and (old self).broken_rule() is not none {
    @notebook.supposition is none and @notebook.ink.shading == ink.shading and every who: Villager {
      mark = @notebook.ink.marks[who]
      if who == was.who { mark != :unmarked and mark != was.mark() } else { mark == ink.marks[who] }
    }
  } else {
    @notebook == old @notebook
  }

  witness = @supposed_witness() else return
  if @broken_rule() is none { return }
  opposite = if @notes().mark_on(witness) == :reliable { Mark.mistaken } else { Mark.reliable }
  @revise(Notebook { ink: @notebook.ink.after(:mark([witness], opposite)) })
}

pub fn Trial.undo(edit self) {
  var notebook = copy @notebook
  if @history.undo(edit notebook) { @show(notebook) }
}

pub fn Trial.redo(edit self) {
  var notebook = copy @notebook
  if @history.redo(edit notebook) { @show(notebook) }
}

pub fn Trial.start_over(edit self) {
  claim @notebook.supposition is none and @is_blank()

  @revise(Notebook { ink: Notes.blank(@case.evidence.garden) })
}

// Follows the hint that's showing, or else asks for one, which withdraws any overruling. Hints are
// about the ink, so following one withdraws any supposition.
pub fn Trial.use_hint(edit self) {
  claim @ruling is not some(:overruled(_))

  // Asking leaves the pencil alone, and following adds none of it to the ink.
  claim if old @hint is some(hint) and hint.move() is some(move) {
    @notebook == Notebook { ink: (old @notebook.ink).after(move) }.tidied(@case.evidence)
  } else {
    @notebook == old @notebook
  }

  // Following a hint never leads into a slip.
  claim if not has_slip(old @notebook.ink, @case) { not has_slip(@notebook.ink, @case) }

  if @hint is some(hint) and hint.move() is some(move) {
    return @revise(Notebook { ink: @notebook.ink.after(move) })
  }

  if @is_over() { return }
  @stroke = none
  @ruling = none
  @hint = hint_for(@case, @notebook.ink)
  @has_had_hint = true
}

pub fn Trial.can_follow_hint(self) -> Bool { @hint is some(hint) and hint.move() is not none }

// Pencils in the whole argument of a hint that begins "Suppose", and leaves its words showing.
pub fn Trial.show_hint(edit self) {
  claim @notebook.ink == old @notebook.ink and @hint == old @hint

  hint = copy @hint
  :argument(:cross_examination(refutation)) = hint else return
  var shown = @notebook.supposing(refutation.witness, refutation.supposed)
  for step in refutation.chain { shown = shown.after(step.move) }
  @revise(shown)
  @hint = hint
}

// Puts the shaded patch to the court. A verdict fills in the remaining plots and every mark,
// all in ink.
pub fn Trial.rest(edit self) {
  claim @is_over() == is_solution(@case.evidence, patch_of(old @notes().shading))
  claim @is_over() == (patch_of(old @notes().shading) == @case.damage)
  claim @is_over() or @notebook == old @notebook
  claim if @is_over() {
    every witness in @case.evidence.witnesses() {
      @notes().mark_on(witness) == true_mark(witness, @case.damage)
    }
  }

  patch = patch_of(@notes().shading)
  ruling = @case.evidence.rule_on(patch)
  var notebook = @notebook
  if ruling is :verdict(_) {
    marks = corrected(@notes().marks, @case.evidence.witnesses(), patch)
    notebook = Notebook { ink: Notes { shading: shading_of(patch), marks } }
    @history.clear()
  }

  @show(notebook)
  @ruling = ruling
}
