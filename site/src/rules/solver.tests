import ./samples { small_case }
import ./sketch { read_sketch }

// Two witnesses face each other along the top row, and one says 0 where the other says 2.
const quarrel = """
  -    -    -    sty  -
  A0→  .    .    #    B2←
  -    T    #    #    A2←
  B0→  .    .    .    shed
  -    -    -    -    -
  """

test "when plain steps run out, a witness is cross-examined" {
  evidence = (read_sketch(quarrel) else panic("the sample breaks a rule")).evidence
  notes = Notes.blank(evidence.garden)
  expect next_argument(evidence, notes, may_cross_examine: false) is none

  argument = next_argument(evidence, notes) else panic("there's no argument")
  expect argument.move() == :mark([evidence.households[0].members[0]], :mistaken)
  expect solve(evidence, 0).notes == notes
  expect solve(evidence, 1).notes.shading[8] == :trampled
}

test "a case with two answers is left unsolved" {
  // The third trampled plot could be either B2 or C2.
  expect not small_case().is_fair()
  expect solve(small_case().evidence, 9).notes.shading[8] == :undecided
}
