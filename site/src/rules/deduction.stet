// The plain steps of reasoning that a person takes, one at a time.
import ./evidence { Evidence }
import ./garden { Garden }
import ./household { Household }
import ./notes { Mark, Move, Notes }
import ./plots { Shade, Shading, all_plots, can_become, patch_of, plot_count, room_in }
import ./trail { find_split, is_connected, trail_from }
import ./truth { Truth, agrees_with, explains_household, explains_witness, is_possible, is_sound }
import ./witness { Count, CountRange, Witness }

pub type Reason =
  | count_is_forced(Witness, Mark, CountRange)
  | cannot_be_right(Witness, CountRange)
  | cannot_be_wrong(Witness)
  | mistake_is_found(Witness)
  | last_suspect(Witness)
  | other_gate
  | cut_off
  | only_way

pub data Step { move: Move, reason: Reason }

spec fn holds(step: Step?, truth: Truth) -> Bool {
  if step is some(it) { is_sound(it.move, truth) } else { true }
}

pub fn next_step(evidence: Evidence, notes: Notes) -> Step? {
  claim every truth: Truth {
    if is_possible(truth, evidence, notes) { holds(result, truth) }
  }

  for household in evidence.households {
    if by_elimination(household, notes) is some(step) { return step }
  }

  for household in evidence.households {
    for witness in household.members {
      if by_count(witness, notes) is some(step) { return step }
    }
  }

  by_gates(evidence.garden, notes.shading)
    else by_reach(notes.shading)
    else by_bridge(notes.shading)
}

fn by_elimination(household: Household, notes: Notes) -> Step? {
  claim every truth: Truth {
    if explains_household(truth, household) and agrees_with(notes, truth) { holds(result, truth) }
  }

  unmarked = household.members.filter(it => notes.mark_on(it) == :unmarked)
  if unmarked.is_empty() { return none }
  if household.members.first_where(it => notes.mark_on(it) == :mistaken) is some(mistaken) {
    return Step { move: :mark(unmarked, :reliable), reason: :mistake_is_found(mistaken) }
  }

  [last] = unmarked else return none
  Step { move: :mark([last], :mistaken), reason: :last_suspect(last) }
}

fn by_count(witness: Witness, notes: Notes) -> Step? {
  claim every truth: Truth {
    if explains_witness(truth, witness) and agrees_with(notes, truth) { holds(result, truth) }
  }

  range = witness.count_range(notes.shading)
  mark = notes.mark_on(witness)
  if mark == :unmarked and not range.allows(witness.count) {
    return Step { move: :mark([witness], :mistaken), reason: :cannot_be_right(witness, range) }
  }

  if range.least == range.most {
    if mark != :unmarked { return none }
    return Step { move: :mark([witness], :reliable), reason: :cannot_be_wrong(witness) }
  }

  shade = try forced_shade(witness.count, mark, range)
  undecided = witness.sees.filter(plot => notes.shading[plot] == :undecided)
  Step { move: :shade(undecided, shade), reason: :count_is_forced(witness, mark, range) }
}

// If the true count can only be at one end of the range, the undecided plots must all go one way.
fn forced_shade(count: Count, mark: Mark, range: CountRange) -> Shade? {
  (fewest, most) = match mark {
    :reliable => (count, count)
    :mistaken if not range.allows(count - 1) => (count + 1, count + 1)
    :mistaken if not range.allows(count + 1) => (count - 1, count - 1)
    else => (count - 1, count + 1)
  }

  if most == range.least { :spared } else if fewest == range.most { :trampled } else { none }
}

fn by_gates(garden: Garden, shading: Shading) -> Step? {
  claim every truth: Truth {
    if truth.patch[garden.sty_gate()] != truth.patch[garden.shed_gate()]
        and can_become(shading, truth.patch) {
      holds(result, truth)
    }
  }

  (sty, shed) = (garden.sty_gate(), garden.shed_gate())
  move: Move = match (shading[sty], shading[shed]) {
    (:trampled, :undecided) => :shade([shed], :spared)
    (:spared, :undecided) => :shade([shed], :trampled)
    (:undecided, :trampled) => :shade([sty], :spared)
    (:undecided, :spared) => :shade([sty], :trampled)
    else => return none
  }

  Step { move, reason: :other_gate }
}

// A plot that the damage can't reach was spared.
fn by_reach(shading: Shading) -> Step? {
  claim every truth: Truth {
    if is_connected(truth.patch) and can_become(shading, truth.patch) { holds(result, truth) }
  }

  start = try shading.find(:trampled)
  reached = trail_from(start, room_in(shading)).reached
  beyond = all_plots.filter(plot => shading[plot] == :undecided and not reached[plot])
  if beyond.is_empty() { return none }
  Step { move: :shade(beyond, :spared), reason: :cut_off }
}

// A plot without which the damage would be in pieces was trampled.
fn by_bridge(shading: Shading) -> Step? {
  claim every truth: Truth {
    if is_connected(truth.patch) and can_become(shading, truth.patch) { holds(result, truth) }
  }

  drawn = patch_of(shading)
  for plot in 0..plot_count {
    if shading[plot] != :undecided { continue }
    var room = room_in(shading)
    room[plot] = false
    if find_split(drawn, room) is not none {
      return Step { move: :shade([plot], :trampled), reason: :only_way }
    }
  }

  none
}
