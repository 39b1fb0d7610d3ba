import ../rules/plots { all_plots, patch_of }
import ./court { Court }
import ./plain_search { all_answers }

test "a plain search finds just the one answer that the generator meant" {
  set_time_limit(120s)
  case = generate(Court.all[each(0..4)].recipe(), each(0..6))
  expect all_answers(case.evidence)
    == [all_plots.filter(plot => case.damage[plot]).map(plot => Int(plot))]
}

test "a case follows its court's recipe, and nobody shares a post" {
  set_time_limit(120s)
  recipe = Court.all[each(0..4)].recipe()
  case = generate(recipe, 7)
  evidence = case.evidence
  expect evidence.garden.size == recipe.size
  expect evidence.households.map(it => Int(it.members.size)) == recipe.household_sizes

  posts = evidence.witnesses().map(it => it.post) + [evidence.garden.sty, evidence.garden.shed]
  expect Set.of(posts).size == posts.size

  attempt = solve(evidence, 99)
  expect attempt.cross_examinations == recipe.cross_examinations
  expect attempt.notes.undecided_count() == 0 and patch_of(attempt.notes.shading) == case.damage
}

test "a seed always gives the same case, and either animal may be to blame" {
  recipe = Court.petty.recipe()
  expect generate(recipe, 1) == generate(recipe, 1)

  cases = List.filled_by(20, seed => generate(recipe, seed))
  expect 5 <= cases.count(it => it.damage[it.evidence.garden.sty_gate()]) <= 15
}
