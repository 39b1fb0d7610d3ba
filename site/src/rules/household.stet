// The game's central rule: in each household, exactly one witness is off, and by exactly one.
import ./plots { Patch, Shading, can_become, patch_of, room_in, shade_in }
import ./witness { Witness }

pub data Household { members: List<Witness> }

pub type Contradiction = off_by_more(Witness) | two_mistakes(Witness, Witness) | no_mistake

pub fn Household.fits(self, patch: Patch) -> Bool {
  // Just one count is wrong, and nobody is out by more than one.
  claim result
    == (@members.count(it => it.true_count(patch) != it.count) == 1 and every member in @members {
      member.count - 1 <= member.true_count(patch) <= member.count + 1
    })

  @members.count(it => not it.is_right(patch)) == 1
    and @members.all(it => it.is_right(patch) or it.is_off_by_one(patch))
}

// What a contradiction says of the household is so, if this patch is the damage.
pub spec fn Contradiction.is_true_of(self, household: Household, patch: Patch) -> Bool {
  members = household.members
  match self {
    :off_by_more(witness) =>
      members.has(witness) and (witness.true_count(patch) - witness.count).abs() > 1
    :two_mistakes(first, second) => members.has(first)
      and members.has(second)
      and (first != second or members.count(it => it == first) > 1)
      and first.true_count(patch) != first.count
      and second.true_count(patch) != second.count
    :no_mistake => every member in members { member.true_count(patch) == member.count }
  }
}

// A witness is at fault if they're out by more than one, or if their household has another who is
// wrong too, or nobody who is. One who has made its one mistake is not.
pub spec fn Household.is_let_down_by(self, witness: Witness, patch: Patch) -> Bool {
  error = (witness.true_count(patch) - witness.count).abs()
  mistakes = @members.count(it => it.true_count(patch) != it.count)
  @members.has(witness) and (error > 1 or (error == 1 and mistakes > 1) or mistakes == 0)
}

// The count lies between what's seen with every undecided plot spared, and with every one trampled.
spec fn is_in_range(count: Int, witness: Witness, shading: Shading) -> Bool {
  witness.true_count(patch_of(shading)) <= count <= witness.true_count(room_in(shading))
}

// Taking each view by itself, some member could be off by one while all the others are right.
pub spec fn Household.can_still_fit(self, shading: Shading) -> Bool {
  any mistaken, suspect in @members {
    (is_in_range(suspect.count - 1, suspect, shading)
        or is_in_range(suspect.count + 1, suspect, shading))
      and every at, member in @members {
        at == mistaken or is_in_range(member.count, member, shading)
      }
  }
}

// A count that doesn't match the shading is no contradiction while it can still be the household's
// one mistake.
pub fn Household.contradiction(self, shading: Shading) -> Contradiction? {
  claim (result is none) == @can_still_fit(shading)

  // Those who are named are at fault, however the undecided plots turn out.
  claim every patch: Patch {
    if can_become(shading, patch) and result is some(it) { it.is_true_of(self, patch) }
  }

  wrong = @members.filter(it => not it.can_be_right(shading))

  // A range runs from the least damage that the shading allows to the most.
  prove every member in @members {
    member.count_range(shading).least == member.true_count(patch_of(shading))
      and member.count_range(shading).most == member.true_count(room_in(shading))
  }

  prove every patch: Patch {
    every member in @members {
      if can_become(shading, patch) { member.count_range(shading).allows(member.true_count(patch)) }
    }
  }

  if wrong.first_where(it => not it.can_be_off_by_one(shading)) is some(witness) {
    return :off_by_more(witness)
  }

  if wrong is [first, second, ..] {
    prove first != second or wrong.count(it => it == first) > 1
    return :two_mistakes(first, second)
  }

  if not @members.any(it => it.can_be_off_by_one(shading)) { return :no_mistake }
  none
}

// Whether a member whose count can't be right can still be the household's one mistake.
pub fn Household.can_excuse(self, member: Witness, shading: Shading) -> Bool {
  claim if @members.has(member) and not member.can_be_right(shading) {
    result == (@contradiction(shading) is none)
  }

  member.can_be_off_by_one(shading) and @members.count(it => not it.can_be_right(shading)) == 1
}

// There's never a contradiction while some way to finish the shading would suit the household.
pub proof fn no_false_alarm(household: Household, shading: Shading, patch: Patch) {
  require can_become(shading, patch) and household.fits(patch)
  claim household.contradiction(shading) is none

  // However the undecided plots turn out, each true count is within its range.
  prove every member in household.members {
    member.count_range(shading).allows(member.true_count(patch))
  }
}

// Once all that a household sees is decided, a shading that doesn't suit it is a contradiction.
pub proof fn no_missed_alarm(household: Household, shading: Shading, patch: Patch) {
  require every member in household.members {
    every plot in member.sees { shading[plot] == shade_in(patch, plot) }
  }

  require not household.fits(patch)
  claim household.contradiction(shading) is not none
}
