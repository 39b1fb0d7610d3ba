// The game's central rule: in each household, exactly one witness is off, and by exactly one.
import ./plots { Patch, Shading, can_become, shade_in }
import ./witness { Witness }

pub data Household { members: List<Witness> }

pub type Contradiction = off_by_more(Witness) | two_mistakes(Witness, Witness) | no_mistake

pub fn Household.fits(self, patch: Patch) -> Bool {
  // Just one count is wrong, and nobody is out by more than one.
  claim result
    == (@members.count(it => it.true_count(patch) != it.count) == 1 and every member in @members {
      member.count - 1 <= member.true_count(patch) <= member.count + 1
    })

  @members.count(it => not it.is_right(patch)) == 1
    and @members.all(it => it.is_right(patch) or it.is_off_by_one(patch))
}

// A count that doesn't match the shading is no contradiction while it can still be the household's
// one mistake.
pub fn Household.contradiction(self, shading: Shading) -> Contradiction? {
  wrong = @members.filter(it => not it.can_be_right(shading))
  if wrong.first_where(it => not it.can_be_off_by_one(shading)) is some(witness) {
    return :off_by_more(witness)
  }

  if wrong is [first, second, ..] { return :two_mistakes(first, second) }
  if not @members.any(it => it.can_be_off_by_one(shading)) { return :no_mistake }
  none
}

// Whether a member whose count can't be right can still be the household's one mistake.
pub fn Household.can_excuse(self, member: Witness, shading: Shading) -> Bool {
  claim if @members.has(member) and not member.can_be_right(shading) {
    result == (@contradiction(shading) is none)
  }

  member.can_be_off_by_one(shading) and @members.count(it => not it.can_be_right(shading)) == 1
}

// There's never a contradiction while some way to finish the shading would suit the household.
pub proof fn no_false_alarm(household: Household, shading: Shading, patch: Patch) {
  require can_become(shading, patch) and household.fits(patch)
  claim household.contradiction(shading) is none

  // However the undecided plots turn out, each true count is within its tally.
  prove every member in household.members { member.tally(shading).allows(member.true_count(patch)) }
}

// Once all that a household sees is decided, a shading that doesn't suit it is a contradiction.
pub proof fn no_missed_alarm(household: Household, shading: Shading, patch: Patch) {
  require every member in household.members {
    every plot in member.sees { shading[plot] == shade_in(patch, plot) }
  }

  require not household.fits(patch)
  claim household.contradiction(shading) is not none
}
