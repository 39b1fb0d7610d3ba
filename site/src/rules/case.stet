import ./evidence { Evidence, is_solution }
import ./notes { Notes, true_marks }
import ./plots { Patch, can_become, shading_of }
import ./solver { solve }
import ./truth { Truth, is_possible }
import ./witness { villager_count }

// A puzzle, with what really happened. Other files can make one only by `Case.of`.
pub type Case { pub readonly evidence: Evidence, pub readonly damage: Patch }
  claim is_solution(@evidence, @damage)

pub fn Case.of(take evidence: Evidence, damage: Patch) -> Case? {
  claim (result is not none) == is_solution(evidence, damage)

  if evidence.rule_on(damage) is :overruled(_) { return none }
  Case { evidence, damage }
}

// No other patch of the garden's beds keeps the rules.
pub spec fn has_one_answer(case: Case) -> Bool {
  every patch: Patch {
    if can_become(case.evidence.garden.blank_shading(), patch)
        and is_solution(case.evidence, patch) {
      patch == case.damage
    }
  }
}

// Whether the solver can work out every plot.
pub fn Case.is_fair(self) -> Bool {
  claim if result { has_one_answer(self) }

  // Two witnesses with one number would share a mark.
  witnesses = @evidence.witnesses()
  if witnesses.any(a => witnesses.any(b => a.who == b.who and a != b)) { return false }

  notes = solve(@evidence, villager_count).notes
  prove every patch: Patch {
    if can_become(@evidence.garden.blank_shading(), patch) and is_solution(@evidence, patch) {
      is_possible(
        Truth { patch, marks: true_marks(witnesses, patch) },
        @evidence,
        Notes.blank(@evidence.garden),
      )
    }
  }

  notes.shading == shading_of(@damage)
}
