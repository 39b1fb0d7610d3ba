// What the court tells a player who is supposing something. It never looks at a case's answer.
import ./evidence { Evidence }
import ./household { Contradiction, Household }
import ./notes { Notes }
import ./solver { Absurdity, find_absurdity }
import ./truth { Truth, agrees_with, explains_household, is_possible }

spec fn has_belied_mark(evidence: Evidence, notes: Notes) -> Bool {
  any household in evidence.households { household.members.any(it => notes.belies_mark(it)) }
}

spec fn has_clashing_marks(household: Household, notes: Notes) -> Bool {
  household.members.count(it => notes.mark_on(it) == :mistaken) >= 2
    or every member in household.members { notes.mark_on(member) == :reliable }
}

// The solver's own marks never clash, so only a player's are checked for that.
pub fn broken_rule(evidence: Evidence, notes: Notes) -> Absurdity? {
  // No rule is broken while some answer agrees with the notes.
  claim every truth: Truth {
    if is_possible(truth, evidence, notes) { result is none }
  }

  // The first kind of reason that applies is the one that's given.
  claim if has_belied_mark(evidence, notes) {
    result is some(:belied_mark(witness, mark))
      and notes.belies_mark(witness)
      and mark == notes.mark_on(witness)
  } else if evidence.objections(notes.shading).first() is some(objection) {
    result == :objection(objection)
  } else if any household in evidence.households { has_clashing_marks(household, notes) } {
    result is some(:clashing_marks(named, _)) and has_clashing_marks(named, notes)
  } else {
    result is none
  }

  if find_absurdity(evidence, notes) is some(absurdity) { return absurdity }
  for household in evidence.households {
    if clash_in(household, notes) is some(clash) { return :clashing_marks(household, clash) }
  }

  none
}

fn clash_in(household: Household, notes: Notes) -> Contradiction? {
  claim (result is not none) == has_clashing_marks(household, notes)
  claim every truth: Truth {
    if explains_household(truth, household) and agrees_with(notes, truth) { result is none }
  }

  mistaken = household.members.filter(it => notes.mark_on(it) == :mistaken)
  if mistaken is [first, second, ..] { return :two_mistakes(first, second) }
  if household.members.all(it => notes.mark_on(it) == :reliable) { return :no_mistake }
  none
}
