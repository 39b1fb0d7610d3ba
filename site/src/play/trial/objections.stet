// What the court objects to, and whom and which plots it disputes.
part of trial

// What the court is judging. While an overruling stands, that has the undecided plots as spared.
pub spec fn Trial.shading_in_court(self) -> Shading {
  if @ruling is some(:overruled(_)) {
    shading_of(patch_of(@notes().shading))
  } else {
    @notes().shading
  }
}

// Marks are only the player's notes, so they never give rise to an objection.
pub fn Trial.objections(self) -> List<Objection> {
  // Nobody objects to a shading that can still be finished into a solution.
  claim every patch: Patch {
    if can_become(@shading_in_court(), patch) and is_solution(@case.evidence, patch) {
      result.is_empty()
    }
  }

  // A player who has made no slip never sees an objection, except beside an overruling's words.
  claim if can_become(@notes().shading, @case.damage) and not result.is_empty() {
    @ruling is some(:overruled(_)) and @hint is none
  }

  claim every objection in result {
    every patch: Patch {
      if can_become(@shading_in_court(), patch) { objection.is_true_of(@case.evidence, patch) }
    }
  }

  // An overruling gives its one reason, and otherwise every objection is made.
  claim if @ruling is some(:overruled(objection)) {
    result == [objection]
  } else {
    leaves_nothing_out(result, @case.evidence, @notes().shading)
  }

  if @ruling is some(:overruled(objection)) { return [objection] }
  @case.evidence.objections(@notes().shading)
}

pub fn Trial.is_disputed(self, witness: Witness) -> Bool {
  // Whoever is marked as disputed is at fault, however the undecided plots turn out.
  claim every patch: Patch {
    if result and can_become(@shading_in_court(), patch) {
      any household in @case.evidence.households { household.is_let_down_by(witness, patch) }
    }
  }

  @objections().any(it => it.is_against(witness))
}

// A household that's objected to has someone who is marked as disputed.
pub proof fn someone_is_disputed(trial: Trial) {
  claim every objection in trial.objections() {
    if objection is :testimony(household, _) {
      any member in household.members { trial.is_disputed(member) }
    }
  }

  // Each objection is true of the patch that's drawn, and so names someone in its household.
  drawn = patch_of(trial.notes().shading)
  prove every objection in trial.objections() {
    if objection is :testimony(household, _) {
      any member in household.members { objection.is_against(member) }
    }
  } by {
    names_a_member(objection, trial.case.evidence, drawn)
  }
}

pub fn Trial.disputed_plots(self) -> List<Plot> {
  // The plots that are outlined are the two ends of a split, or else the gates.
  spec gates = [@case.evidence.garden.sty_gate(), @case.evidence.garden.shed_gate()]
  claim every plot: Plot {
    result.has(plot) == any objection in @objections() {
      (objection is :split(first, second) and (plot == first or plot == second))
        or (objection is :both_gates | :no_gate and gates.has(plot))
    }
  }

  @objections().flat_map(it => it.plots(@case.evidence.garden))
}
