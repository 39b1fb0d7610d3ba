// What the player is looking at. None of it is saved or undone.
import ../rules/plots { Plot }
import ../rules/witness { Witness }

// A witness who is `called` stays on the stand, and the other two follow the mouse.
pub data Attention { called: Witness? = none, pointed: Witness? = none, plot: Plot? = none }

// The witness whose view is lit up.
pub fn Attention.witness(self) -> Witness? { @pointed else @called }

pub fn Attention.call(edit self, witness: Witness) {
  // Whoever has just taken the stand is the one whose view is lit up.
  claim @called == witness and @witness() == witness

  @called = witness
  @pointed = none
}
