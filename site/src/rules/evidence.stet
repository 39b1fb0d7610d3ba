// All that's put before the court, and how the court judges an account of the damage by it.
import ./garden { Garden }
import ./household { Contradiction, Household, no_false_alarm, no_missed_alarm }
import ./plots { Patch, Plot, Shading, can_become, patch_of, room_in, shading_of }
import ./trail { find_split, has_split, is_connected, is_cut_off }
import ./witness { Witness }

pub data Evidence { garden: Garden, households: List<Household> }

pub type Objection = testimony(Household, Contradiction) | split(Plot, Plot) | both_gates | no_gate
pub type Verdict = guilty | not_guilty
pub type Ruling = verdict(Verdict) | overruled(Objection)

pub fn Evidence.witnesses(self) -> List<Witness> { @households.flat_map(it => it.members) }

pub fn Objection.is_against(self, witness: Witness) -> Bool {
  claim every patch: Patch {
    if result {
      self is :testimony(household, it)
        and (not it.is_true_of(household, patch) or household.is_let_down_by(witness, patch))
    }
  }

  match self {
    :testimony(_, :off_by_more(other)) => witness == other
    :testimony(_, :two_mistakes(first, second)) => witness == first or witness == second
    :testimony(household, :no_mistake) => household.members.has(witness)
    else => false
  }
}

pub fn Objection.plots(self, garden: Garden) -> List<Plot> {
  match self {
    :testimony(_, _) => []
    :split(first, second) => [first, second]
    :both_gates | :no_gate => [garden.sty_gate(), garden.shed_gate()]
  }
}

// The rules of the game.
pub spec fn is_solution(evidence: Evidence, patch: Patch) -> Bool {
  (every household in evidence.households { household.fits(patch) })
    and is_connected(patch)
    and patch[evidence.garden.sty_gate()] != patch[evidence.garden.shed_gate()]
}

// What an objection says is so, if this patch is the damage.
pub spec fn Objection.is_true_of(self, evidence: Evidence, patch: Patch) -> Bool {
  (sty, shed) = (evidence.garden.sty_gate(), evidence.garden.shed_gate())
  match self {
    :testimony(household, it) =>
      evidence.households.has(household) and it.is_true_of(household, patch)
    :split(first, second) => patch[first] and patch[second] and is_cut_off(first, second, patch)
    :both_gates => patch[sty] and patch[shed]
    :no_gate => not patch[sty] and not patch[shed]
  }
}

pub proof fn names_a_member(objection: Objection, evidence: Evidence, patch: Patch) {
  require objection.is_true_of(evidence, patch)
  require every household in evidence.households { not household.members.is_empty() }
  claim if objection is :testimony(household, _) {
    any member in household.members { objection.is_against(member) }
  }
}

// Each contradicted household has its objection, and so has a patch that can't take the right
// shape.
pub spec fn leaves_nothing_out(
  objections: [Objection],
  evidence: Evidence,
  shading: Shading,
) -> Bool {
  (every household in evidence.households {
    household.can_still_fit(shading)
      or any objection in objections { objection is :testimony(named, _) and named == household }
  })
    and match (shading[evidence.garden.sty_gate()], shading[evidence.garden.shed_gate()]) {
      (:trampled, :trampled) => objections.has(:both_gates)
      (:spared, :spared) => objections.has(:no_gate)
      else => not has_split(patch_of(shading), room_in(shading))
        or objections.any(it => it is :split(_, _))
    }
}

// The rules that the shading has already broken.
pub fn Evidence.objections(self, shading: Shading) -> List<Objection> {
  // Nobody objects to a shading that can still be finished into a solution.
  claim every patch: Patch {
    if can_become(shading, patch) and is_solution(self, patch) { result.is_empty() }
  }

  // Each objection is true, however the undecided plots turn out.
  claim every objection in result {
    every patch: Patch {
      if can_become(shading, patch) { objection.is_true_of(self, patch) }
    }
  }

  claim leaves_nothing_out(result, self, shading)

  var found = List<Objection>()
  for household in @households {
    prove every patch: Patch {
      if can_become(shading, patch) and household.fits(patch) {
        household.contradiction(shading) is none
      }
    } by {
      // However the undecided plots turn out, each count stays within its range.
      no_false_alarm(household, shading, patch)
    }

    if household.contradiction(shading) is some(it) { found.push(:testimony(household, it)) }
  }

  if @objection_to_shape(shading) is some(it) { found.push(it) }
  found
}

fn Evidence.objection_to_shape(self, shading: Shading) -> Objection? {
  match (shading[@garden.sty_gate()], shading[@garden.shed_gate()]) {
    (:trampled, :trampled) => :both_gates
    (:spared, :spared) => :no_gate
    else => {
      (first, second) = try find_split(patch_of(shading), room_in(shading))
      :split(first, second)
    }
  }
}

// The court goes by the patch and the testimony alone. It never looks at a case's answer.
pub fn Evidence.rule_on(self, patch: Patch) -> Ruling {
  claim (result is :verdict(_)) == is_solution(self, patch)
  claim if result is :verdict(verdict) { (verdict == :guilty) == patch[@garden.sty_gate()] }
  claim if result is :overruled(objection) { objection.is_true_of(self, patch) }

  // The pig is never convicted of damage that leads to the goat.
  claim if patch[@garden.shed_gate()] { result != :verdict(:guilty) }

  shading = shading_of(patch)
  for household in @households {
    proof if household.fits(patch) {
      no_false_alarm(household, shading, patch)
    } else {
      no_missed_alarm(household, shading, patch)
    }

    if household.contradiction(shading) is some(it) { return :overruled(:testimony(household, it)) }
  }

  prove patch_of(shading) == patch and room_in(shading) == patch
  if @objection_to_shape(shading) is some(it) { return :overruled(it) }
  :verdict(if patch[@garden.sty_gate()] { :guilty } else { :not_guilty })
}
