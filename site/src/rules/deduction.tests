import ./plots { plot_name }
import ./samples { shaded, small_case }

fn describe(step: Step?) -> Text {
  match (step else return "stuck").move {
    :shade(plots, shade) => "{plots.map(plot_name).join(" ")} {shade.name}"
    :mark(witnesses, mark) => "{witnesses.map(it => "{it.who}").join(" ")} {mark.name}"
  }
}

test "each step leads to the next, until nothing more follows" {
  evidence = small_case().evidence
  var notes = Notes.blank(evidence.garden)
  expect describe(next_step(evidence, notes)) == "stuck"

  notes.marks[0] = :mistaken
  notes.marks[4] = :reliable
  var taken = List<Text>()
  while next_step(evidence, notes) is some(step) {
    notes.make(step.move)
    taken.push(describe(step))
  }

  expect taken == ["1 reliable", "5 mistaken", "A1 spared", "B1 C1 trampled", "C3 spared"]
}

test "even an unmarked witness is within one of the truth" {
  expect forced_shade(1, :unmarked, CountRange { least: 2, most: 4 }) == :spared
  expect forced_shade(5, :unmarked, CountRange { least: 2, most: 4 }) == :trampled
  expect forced_shade(2, :unmarked, CountRange { least: 2, most: 4 }) is none
  expect forced_shade(3, :mistaken, CountRange { least: 2, most: 4 }) is none
  expect forced_shade(2, :mistaken, CountRange { least: 2, most: 3 }) == :trampled
}

test "the shape of the patch decides some plots" {
  expect describe(by_reach(shaded("?.# T.? ?.?"))) == "A1 A3 spared"
  expect describe(by_bridge(shaded("#?? T?? ??#"))) == "B1 trampled"
  expect describe(by_bridge(shaded("##? T?? ??#"))) == "stuck"
}
