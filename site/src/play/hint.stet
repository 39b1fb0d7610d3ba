// The clerk's advice, which starts from wherever the player has got to.
import ../rules/case { Case }
import ../rules/notes { Move, Notes, corrected, true_mark }
import ../rules/plots { Plot, Shade, all_plots, can_become, shade_in, shading_of }
import ../rules/solver { Argument, next_argument }
import ../rules/truth { Truth, is_possible }
import ../rules/witness { Witness }

pub type Hint =
  | wrong_plot(Plot)
  | wrong_mark(Witness)
  | argument(Argument)
  | tip_off(Plot, Shade)
  | finished

pub spec fn has_slip(notes: Notes, case: Case) -> Bool {
  not can_become(notes.shading, case.damage) or any witness in case.evidence.witnesses() {
    notes.mark_on(witness) != :unmarked
      and notes.mark_on(witness) != true_mark(witness, case.damage)
  }
}

// The move writes down only what really happened.
spec fn is_right_move(move: Move, case: Case) -> Bool {
  match move {
    :shade(plots, shade) => every plot in plots { shade == shade_in(case.damage, plot) }
    :mark(marked, mark) => every witness in case.evidence.witnesses() {
      if marked.any(it => it.who == witness.who) { mark == true_mark(witness, case.damage) }
    }
  }
}

// The hint points out a slip just when there is one, and never misleads.
pub spec fn Hint.is_true_of(self, case: Case, notes: Notes) -> Bool {
  (self is :wrong_plot(_) | :wrong_mark(_)) == has_slip(notes, case) and match self {
    :wrong_plot(plot) => notes.shading[plot] == shade_in(case.damage, plot).opposite()
    :wrong_mark(witness) => notes.mark_on(witness) != :unmarked
      and notes.mark_on(witness) != true_mark(witness, case.damage)
    :argument(argument) => is_right_move(argument.move(), case)
    :tip_off(plot, shade) => shade == shade_in(case.damage, plot)
    :finished => notes.shading == shading_of(case.damage)
  }
}

// Slips are pointed out first, since anything at all can be argued from one.
pub fn hint_for(case: Case, notes: Notes) -> Hint {
  claim result.is_true_of(case, notes)

  for plot in all_plots {
    shade = notes.shading[plot]
    if shade != :undecided and shade != shade_in(case.damage, plot) { return :wrong_plot(plot) }
  }

  for witness in case.evidence.witnesses() {
    mark = notes.mark_on(witness)
    if mark != :unmarked and mark != true_mark(witness, case.damage) { return :wrong_mark(witness) }
  }

  open = notes.shading.find(:undecided) else return :finished

  // With no slip in the notes, the solver's arguments hold for what really happened.
  spec witnesses = case.evidence.witnesses()
  prove every a in witnesses {
    every b in witnesses { a.who != b.who or a == b }
  }

  spec truth = Truth { patch: case.damage, marks: corrected(notes.marks, witnesses, case.damage) }
  prove every witness in witnesses { truth.marks[witness.who] == true_mark(witness, case.damage) }
  prove is_possible(truth, case.evidence, notes)

  // A player who has gone their own way might reach a place from which no short argument leads on.
  :argument(
    next_argument(case.evidence, notes) else return :tip_off(open, shade_in(case.damage, open))
  )
}

pub fn Hint.move(self) -> Move? {
  match self {
    :wrong_plot(plot) => :shade([plot], :undecided)
    :wrong_mark(witness) => :mark([witness], :unmarked)
    :argument(argument) => argument.move()
    :tip_off(plot, shade) => :shade([plot], shade)
    :finished => none
  }
}

pub fn Hint.plots(self) -> List<Plot> {
  if @move() is some(:shade(plots, _)) { plots } else { [] }
}

pub fn Hint.concerns(self, witness: Witness) -> Bool {
  if self is :argument(:plain(step)) and step.reason is :count_is_forced(counter, _, _) {
    return counter == witness
  }

  @move() is some(:mark(witnesses, _)) and witnesses.has(witness)
}
