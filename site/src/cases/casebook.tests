import ../rules/case { Case }
import ../rules/plots { all_plots, patch_of }
import ../rules/sketch { read_sketch }
import ../rules/solver { solve }
import ./plain_search { all_answers }

fn case_of(chapter: Chapter) -> Case {
  read_sketch(chapter.sketch) else panic("the sketch breaks a rule")
}

test "each case has exactly one answer, which can be reasoned out" {
  case = case_of(chapters[each(0..chapters.size)])
  expect all_answers(case.evidence)
    == [all_plots.filter(plot => case.damage[plot]).map(plot => Int(plot))]

  expect case.is_fair()
  notes = solve(case.evidence, 99).notes
  expect notes.undecided_count() == 0 and patch_of(notes.shading) == case.damage
}

test "no case needs cross-examination before it's taught, or where its lesson says not" {
  expect chapters.map(it => solve(case_of(it).evidence, 99).cross_examinations)
    == [0, 0, 0, 0, 0, 0, 0, 1, 2, 0, 2, 4]
}

test "the verdicts are those that the epilogues were written for" {
  convictions = chapters.filter(chapter => {
    case = case_of(chapter)
    case.evidence.rule_on(case.damage) == :verdict(:guilty)
  })

  expect convictions.map(it => it.title) == [
    "A Matter of Coleslaw",
    "By Lantern Light",
    "Four Large Families",
    "The Doctor’s Doubts",
    "The Squire’s Acre",
  ]
}
