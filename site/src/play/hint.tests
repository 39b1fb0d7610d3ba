import random
import ../cases/casebook { chapters }
import ../rules/notes { Mark }
import ../rules/plots { patch_of }
import ../rules/samples { small_case }
import ../rules/sketch { read_sketch }
import ../rules/solver { solve }

test "hints lead from any notes at all to the answer" (chapter: u8, seed: u32) {
  case =
    read_sketch(chapters[chapter % chapters.size].sketch) else panic("the sketch breaks a rule")
  var rng = random.new(seed)
  var notes = Notes.blank(case.evidence.garden)
  for plot in rng.sample(case.evidence.garden.beds(), rng.below(16)) {
    notes.shading[plot] = Shade.all[rng.below(3)]
  }

  for witness in rng.sample(case.evidence.witnesses(), rng.below(6)) {
    notes.marks[witness.who] = Mark.all[rng.below(3)]
  }

  // Each plot and each mark needs at most one hint to clear it, and one to set it.
  for _ in 0..2 * (notes.shading.size + notes.marks.size) {
    notes.make(hint_for(case, notes).move() else break)
  }

  expect hint_for(case, notes) == :finished and patch_of(notes.shading) == case.damage
}

test "where no argument leads on, the clerk gives a plot away" {
  // This case has more than one answer, so the arguments run out with A1 still undecided.
  case = small_case()
  notes = solve(case.evidence, 9).notes
  expect hint_for(case, notes) == :tip_off(0, :spared)
  expect hint_for(case, notes).move() == :shade([0], :spared)
}
