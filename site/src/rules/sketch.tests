import ./plots { all_plots, plot_name }
import ./samples { small_case, small_sketch }

test "a sketch gives the damage, and each witness's count and view" {
  case = small_case()
  expect all_plots.filter(plot => case.damage[plot]).map(plot_name) == ["B1", "C1", "B2"]
  expect case.evidence.witnesses()
      .map(it => "{it.who}: {it.count} in {it.sees.map(plot_name).join(" ")}")
    == ["0: 1 in A1", "1: 1 in C2 B2", "4: 2 in A1 B1 C1", "5: 0 in B2 C2 A3 B3 C3"]
}

test "there's no case unless each household has exactly one count that's off by one" {
  expect read_sketch(small_sketch.replace("A1↓", "A0↓")) is none
  expect read_sketch(small_sketch.replace("A1↓", "A2↓")) is none
  expect read_sketch(small_sketch.replace("A1←", "A2←")) is none
}

test "a malformed sketch is refused" {
  expect read_sketch(small_sketch.replace("A1↓", each("A", "Ax↓", "A1", "A1?"))) is none
  expect read_sketch(small_sketch.replace("sty", "-")) is none
  expect read_sketch("") is none
}
