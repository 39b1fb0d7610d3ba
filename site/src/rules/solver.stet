// Solves a case as a person would, by plain steps and, where those run out, by cross-examining a
// witness: supposing that they're reliable or mistaken, and following that to an absurdity.
import ./deduction { Step, next_step }
import ./evidence { Evidence, Objection }
import ./household { Contradiction, Household }
import ./notes { Mark, Move, Notes }
import ./truth { Truth, is_possible, is_sound }
import ./witness { Witness }

// A person can follow about this many steps in their head.
pub const longest_chain = 4

pub type Absurdity =
  | belied_mark(Witness, Mark)
  | objection(Objection)
  | clashing_marks(Household, Contradiction)

pub data Refutation { witness: Witness, supposed: Mark, chain: List<Step>, absurdity: Absurdity }

pub type Argument = plain(Step) | cross_examination(Refutation)

pub fn Argument.move(self) -> Move {
  match self {
    :plain(step) => step.move
    :cross_examination(it) =>
      :mark([it.witness], if it.supposed == :reliable { :mistaken } else { :reliable })
  }
}

// `suspense` is how many plots had been decided before either gate was.
pub data Attempt { notes: Notes, cross_examinations: Int, suspense: Int }

// Decides as many plots as it can, with no more cross-examinations than are allowed.
pub fn solve(evidence: Evidence, allowed: Int) -> Attempt {
  claim every truth: Truth {
    if is_possible(truth, evidence, Notes.blank(evidence.garden)) {
      is_possible(truth, evidence, result.notes)
    }
  }

  var notes = Notes.blank(evidence.garden)
  beds = notes.undecided_count()
  gates = [evidence.garden.sty_gate(), evidence.garden.shed_gate()]
  var cross_examinations = 0, suspense = 0
  while notes.undecided_count() > 0 {
    if gates.all(gate => notes.shading[gate] == :undecided) {
      suspense = beds - notes.undecided_count()
    }

    argument =
      next_argument(evidence, notes, may_cross_examine: cross_examinations < allowed) else break
    if argument is :cross_examination(_) { cross_examinations += 1 }
    notes.make(argument.move())
  }

  Attempt { notes, cross_examinations, suspense }
}

pub fn next_argument(
  evidence: Evidence,
  notes: Notes,
  may_cross_examine: Bool = true,
) -> Argument? {
  claim every truth: Truth {
    if is_possible(truth, evidence, notes) and result is some(argument) {
      is_sound(argument.move(), truth)
    }
  }

  if next_step(evidence, notes) is some(step) { return :plain(step) }
  if not may_cross_examine { return none }
  for household in evidence.households {
    for witness in household.members {
      if notes.mark_on(witness) != :unmarked { continue }

      // A witness is one or the other, so ruling out either settles it.
      prove every truth: Truth {
        if is_possible(truth, evidence, notes) { truth.marks[witness.who] is :reliable | :mistaken }
      }

      if refute(evidence, notes, witness, :reliable) is some(it) { return :cross_examination(it) }
      if refute(evidence, notes, witness, :mistaken) is some(it) { return :cross_examination(it) }
    }
  }

  none
}

fn refute(evidence: Evidence, notes: Notes, witness: Witness, supposed: Mark) -> Refutation? {
  claim every truth: Truth {
    if is_possible(truth, evidence, notes) and result is not none {
      truth.marks[witness.who] != supposed
    }
  }

  claim if result is some(it) { it.witness == witness and it.supposed == supposed }

  var imagined = copy notes
  imagined.make(:mark([witness], supposed))
  var chain = List<Step>()
  while chain.size < longest_chain {
    step = try next_step(evidence, imagined)
    imagined.make(step.move)
    chain.push(step)
    if find_absurdity(evidence, imagined) is some(absurdity) {
      return Refutation { witness, supposed, chain, absurdity }
    }
  }

  none
}

pub fn find_absurdity(evidence: Evidence, notes: Notes) -> Absurdity? {
  claim every truth: Truth {
    if is_possible(truth, evidence, notes) { result is none }
  }

  for household in evidence.households {
    for witness in household.members {
      if notes.belies_mark(witness) { return :belied_mark(witness, notes.mark_on(witness)) }
    }
  }

  :objection(try evidence.objections(notes.shading).first())
}
