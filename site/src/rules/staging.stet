// The court goes by each witness's `sees` and by the list of households, but the player goes by
// posts, arrows, lanterns and hats. These rules keep the two the same.
import ./evidence { Evidence }
import ./garden { Garden, is_beside }
import ./plots { Spot }
import ./witness { Witness }

pub spec fn has_gates_by_buildings(garden: Garden) -> Bool {
  garden.is_at_side(garden.sty)
    and garden.is_bed(garden.sty_gate())
    and is_beside(garden.sty_gate(), garden.sty)
    and garden.is_at_side(garden.shed)
    and garden.is_bed(garden.shed_gate())
    and is_beside(garden.shed_gate(), garden.shed)
}

// Each witness stands on the path, clear of the buildings, and counts just what's in view from
// there.
pub spec fn has_true_views(evidence: Evidence) -> Bool {
  garden = evidence.garden
  every household in evidence.households {
    every witness in household.members {
      garden.is_on_path(witness.post)
        and witness.post != garden.sty
        and witness.post != garden.shed
        and garden.is_whole_view(witness.sees, witness.post, witness.gaze)
        and not witness.sees.is_empty()
    }
  }
}

// A witness's number decides their surname and their hat, which only their own household shares.
pub spec fn has_a_hat_per_household(evidence: Evidence) -> Bool {
  every here, household in evidence.households {
    every there, other in evidence.households {
      every a in household.members {
        every b in other.members { (a.family_number() == b.family_number()) == (here == there) }
      }
    }
  }
}

// No two witnesses share a post, or a number, and with it a name and a mark.
pub spec fn has_no_doubles(evidence: Evidence) -> Bool {
  witnesses = evidence.households.flat_map(it => it.members)
  every later, a in witnesses {
    every b in witnesses[..later] { a.who != b.who and a.post != b.post }
  }
}

pub fn is_well_staged(evidence: Evidence) -> Bool {
  claim if result { has_gates_by_buildings(evidence.garden) }
  claim if result { has_true_views(evidence) }
  claim if result { has_a_hat_per_household(evidence) }
  claim if result { has_no_doubles(evidence) }

  garden = evidence.garden
  witnesses = evidence.witnesses()
  can_have_building(garden, garden.sty)
    and can_have_building(garden, garden.shed)
    and witnesses.all(it => is_well_placed(it, garden))
    and are_hats_apart(evidence)
    and are_all_apart(witnesses)
}

fn can_have_building(garden: Garden, spot: Spot) -> Bool {
  garden.is_at_side(spot) and garden.is_bed(garden.nearest_plot(spot))
}

fn is_well_placed(witness: Witness, garden: Garden) -> Bool {
  Witness { post, gaze, sees, .. } = witness
  has_room = if gaze == :lantern { garden.is_at_side(post) } else { garden.is_on_path(post) }
  has_room
    and post != garden.sty
    and post != garden.shed
    and not sees.is_empty()
    and sees == garden.seen_from(post, gaze)
}

fn are_hats_apart(evidence: Evidence) -> Bool {
  claim if result { has_a_hat_per_household(evidence) }

  for here, household in evidence.households {
    for there, other in evidence.households {
      if not household.members.all(
        a => other.members.all(b => dress_alike(a, b) == (here == there))
      ) {
        return false
      }
    }
  }

  true
}

fn dress_alike(a: Witness, b: Witness) -> Bool { a.family_number() == b.family_number() }

fn are_all_apart(witnesses: [Witness]) -> Bool {
  for later, a in witnesses {
    if witnesses[..later].any(b => a.who == b.who or a.post == b.post) { return false }
  }

  true
}
