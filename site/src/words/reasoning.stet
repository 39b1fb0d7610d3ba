// Puts the solver's arguments into words.
import ../rules/deduction { Step }
import ../rules/notes { Mark, Move }
import ../rules/plots { plot_name }
import ../rules/solver { Absurdity }
import ../rules/witness { CountRange, Witness }
import ./rulings { explain_objection }
import ./village { first_name, full_name, kin_of }

pub fn explain_step(step: Step) -> Text {
  because: Text = match step.reason {
    :count_is_forced(witness, mark, range) => {
      explain_forced_count(witness, mark, range, is_full: step.move is :shade(_, :spared))
    }
    :cannot_be_right(witness, range) =>
      "{full_name(witness)} says {witness.count}, but {explain_mismatch(witness, range)}."
    :cannot_be_wrong(witness) =>
      "{full_name(witness)} says {witness.count}, which matches the whole view."
    :mistake_is_found(witness) =>
      "{first_name(witness)} has made the {kin_of(witness)}’ one mistake."
    :last_suspect(witness) =>
      "One of the {kin_of(witness)} miscounted, and only one suspect is left."
    :other_gate => "The patch reaches just one of the sty and the shed."
    :cut_off => "The patch is in one piece, and can’t get past trees or spared plots."
    :only_way => "The patch is in one piece, and every way to join it up crosses the same plot."
  }

  "{because} {explain_move(step.move)}"
}

// A view is full if it can't have any more trampled plots, and otherwise needs all that it can get.
fn explain_forced_count(witness: Witness, mark: Mark, range: CountRange, is_full: Bool) -> Text {
  (name, count) = (full_name(witness), witness.count)
  truth = if is_full { range.least } else { range.most }
  known = match mark {
    :reliable => "{name} is reliable, and says {count}."
    :mistaken => "{name}’s {count} is off by one, and only {truth} is possible."
    :unmarked =>
      "{name} says {count}, so the truth is at {if is_full { "most" } else { "least" }} {truth}."
  }

  if truth == 0 { return known }
  "{known} {if is_full { "That many are trampled already." } else { "That takes every plot left in view." }}"
}

fn explain_mismatch(witness: Witness, range: CountRange) -> Text {
  if witness.count > witness.sees.size { return "can see only {witness.sees.size} plots" }
  if witness.count > range.most { return "at most {range.most} in view can be trampled" }
  "the view already has {range.least} trampled"
}

pub fn explain_move(move: Move) -> Text {
  (subjects, state) = match move {
    :shade(plots, shade) => (plots.map(plot_name), shade.name)
    :mark(witnesses, mark) => (witnesses.map(first_name), mark.name)
  }

  last = subjects.size - 1
  if last == 0 { return "So {subjects[0]} is {state}." }
  "So {subjects[..last].join(", ")} and {subjects[last]} are {state}."
}

pub fn explain_absurdity(absurdity: Absurdity) -> Text {
  match absurdity {
    :belied_mark(witness, :reliable) =>
      "{full_name(witness)} is reliable, yet {witness.count} couldn’t be right."
    :belied_mark(witness, _) =>
      "{full_name(witness)} is mistaken, yet {witness.count} couldn’t be off by one."
    :objection(objection) => explain_objection(objection)
    :clashing_marks(household, clash) => explain_objection(:testimony(household, clash))
  }
}
