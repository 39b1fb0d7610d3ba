// The clerk's advice, which starts from wherever the player has got to.
import ../rules/case { Case }
import ../rules/notes { Move, Notes, true_mark }
import ../rules/plots { Plot, Shade, all_plots, shade_in }
import ../rules/solver { Argument, next_argument }
import ../rules/witness { Witness }

pub type Hint =
  | wrong_plot(Plot)
  | wrong_mark(Witness)
  | argument(Argument)
  | tip_off(Plot, Shade)
  | finished

// Slips are pointed out first, since anything at all can be argued from one.
pub fn hint_for(case: Case, notes: Notes) -> Hint {
  for plot in all_plots {
    shade = notes.shading[plot]
    if shade != :undecided and shade != shade_in(case.damage, plot) { return :wrong_plot(plot) }
  }

  for witness in case.evidence.witnesses() {
    mark = notes.mark_on(witness)
    if mark != :unmarked and mark != true_mark(witness, case.damage) { return :wrong_mark(witness) }
  }

  open = notes.shading.find(:undecided) else return :finished

  // A player who has gone their own way might reach a place from which no short argument leads on.
  :argument(
    next_argument(case.evidence, notes) else return :tip_off(open, shade_in(case.damage, open))
  )
}

pub fn Hint.move(self) -> Move? {
  match self {
    :wrong_plot(plot) => :shade([plot], :undecided)
    :wrong_mark(witness) => :mark([witness], :unmarked)
    :argument(argument) => argument.move()
    :tip_off(plot, shade) => :shade([plot], shade)
    :finished => none
  }
}

pub fn Hint.plots(self) -> List<Plot> {
  if @move() is some(:shade(plots, _)) { plots } else { [] }
}

pub fn Hint.concerns(self, witness: Witness) -> Bool {
  if self is :argument(:plain(step)) and step.reason is :count_is_forced(counter, _, _) {
    return counter == witness
  }

  @move() is some(:mark(witnesses, _)) and witnesses.has(witness)
}
