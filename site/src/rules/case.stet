import ./evidence { Evidence, is_solution }
import ./notes { Notes, corrected }
import ./plots { Patch, can_become, shading_of }
import ./solver { solve }
import ./staging {
  has_a_hat_per_household, has_gates_by_buildings, has_no_doubles, has_true_views, is_well_staged,
}
import ./truth { Truth, is_possible }
import ./witness { villager_count }

// A puzzle, with what really happened. Other files can make one only by `Case.of`.
pub type Case { pub readonly evidence: Evidence, pub readonly damage: Patch }
  claim is_solution(@evidence, @damage) and @evidence.garden.holds(@damage)
  // The court judges by just what the player is shown.
  claim has_gates_by_buildings(@evidence.garden) and has_true_views(@evidence)
  claim has_a_hat_per_household(@evidence) and has_no_doubles(@evidence)

pub fn Case.of(take evidence: Evidence, damage: Patch) -> Case? {
  claim (result is not none)
    == (is_solution(evidence, damage)
      and evidence.garden.holds(damage)
      and is_well_staged(evidence))
  claim if result is some(case) { case.evidence == evidence and case.damage == damage }

  if not is_well_staged(evidence) { return none }
  if not can_become(evidence.garden.blank_shading(), damage) { return none }
  if evidence.rule_on(damage) is :overruled(_) { return none }
  Case { evidence, damage }
}

// No other patch of the garden's beds keeps the rules.
pub spec fn has_one_answer(case: Case) -> Bool {
  every patch: Patch {
    if case.evidence.garden.holds(patch) and is_solution(case.evidence, patch) {
      patch == case.damage
    }
  }
}

// Whether the solver can work out every plot.
pub fn Case.is_fair(self) -> Bool {
  claim if result { has_one_answer(self) }

  witnesses = @evidence.witnesses()
  prove every a in witnesses {
    every b in witnesses { a.who != b.who or a == b }
  }

  notes = solve(@evidence, villager_count).notes
  prove every patch: Patch {
    if @evidence.garden.holds(patch) and is_solution(@evidence, patch) {
      is_possible(
        Truth { patch, marks: corrected(Notes.blank(@evidence.garden).marks, witnesses, patch) },
        @evidence,
        Notes.blank(@evidence.garden),
      )
    }
  }

  notes.shading == shading_of(@damage)
}
