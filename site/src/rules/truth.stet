// The words in which the solver's claims are stated. None of this runs.
import ./evidence { Evidence, is_solution }
import ./household { Household }
import ./notes { Marks, Move, Notes, true_mark }
import ./plots { Patch, can_become, shade_in }
import ./witness { Villager, Witness }

// One way that things could have happened: what was trampled, and who miscounted.
pub data Truth { patch: Patch, marks: Marks }

pub spec fn explains_witness(truth: Truth, witness: Witness) -> Bool {
  truth.marks[witness.who] == true_mark(witness, truth.patch)
    and (witness.is_right(truth.patch) or witness.is_off_by_one(truth.patch))
}

pub spec fn explains_household(truth: Truth, household: Household) -> Bool {
  household.fits(truth.patch)
    and every member in household.members { explains_witness(truth, member) }
}

// Whatever the notes have decided is true.
pub spec fn agrees_with(notes: Notes, truth: Truth) -> Bool {
  can_become(notes.shading, truth.patch) and every who: Villager {
    notes.marks[who] is :unmarked or notes.marks[who] == truth.marks[who]
  }
}

// The truth keeps every rule, and the notes haven't ruled it out.
pub spec fn is_possible(truth: Truth, evidence: Evidence, notes: Notes) -> Bool {
  is_solution(evidence, truth.patch)
    and agrees_with(notes, truth)
    and every household in evidence.households { explains_household(truth, household) }
}

pub spec fn is_sound(move: Move, truth: Truth) -> Bool {
  match move {
    :shade(plots, shade) => every plot in plots { shade_in(truth.patch, plot) == shade }
    :mark(witnesses, mark) => every witness in witnesses { truth.marks[witness.who] == mark }
  }
}
