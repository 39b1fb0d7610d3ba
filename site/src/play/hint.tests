import random
import ../cases/casebook { chapters }
import ../rules/notes { Mark }
import ../rules/plots { patch_of }
import ../rules/sketch { read_sketch }

test "hints lead from any notes at all to the answer" (chapter: u8, seed: u32) {
  case =
    read_sketch(chapters[chapter % chapters.size].sketch) else panic("the sketch breaks a rule")
  var rng = random.new(seed)
  var notes = Notes.blank(case.evidence.garden)
  for plot in rng.sample(case.evidence.garden.beds(), rng.below(16)) {
    notes.shading[plot] = Shade.all[rng.below(3)]
  }

  for witness in rng.sample(case.evidence.witnesses(), rng.below(6)) {
    notes.marks[witness.who] = Mark.all[rng.below(3)]
  }

  // Each plot and each mark needs at most one hint to clear it, and one to set it.
  for _ in 0..2 * (notes.shading.size + notes.marks.size) {
    notes.make(hint_for(case, notes).move() else break)
  }

  expect hint_for(case, notes) == :finished and patch_of(notes.shading) == case.damage
}
