import ./garden { Gaze }
import ./plots { Spot }
import ./samples { small_case }

// Each change below leaves the sample's damage a solution, so only the staging can be at fault.
fn is_accepted(evidence: Evidence) -> Bool {
  damage = small_case().damage
  if evidence.rule_on(damage) is :overruled(_) { panic("the change broke another rule") }
  Case.of(evidence, damage) is not none
}

// Bert has a lantern below B3, and says 0 where the truth is 1.
fn with_bert_at(column: Int, row: Int, gaze: Gaze) -> Evidence {
  var evidence = small_case().evidence
  post = Spot { column, row }
  sees = evidence.garden.seen_from(post, gaze)
  edit bert = evidence.households[1].members[1]
  (bert.post, bert.gaze, bert.sees) = (post, gaze, sees)
  bert.count = bert.true_count(small_case().damage) + 1
  evidence
}

test "a witness has to count just what their arrow or lantern shows" {
  var evidence = small_case().evidence
  expect is_accepted(evidence)

  // Bess looks east along A1, B1 and C1, and A1 was spared.
  edit bess = evidence.households[1].members[0]
  match each(0..5) {
    0 => bess.sees = [1, 2]
    1 => bess.sees = [0, 0, 1, 2]
    2 => bess.sees = [0, 1, 2, 14]
    3 => bess.gaze = :lantern
    else => bess.post.row = 2
  }

  expect not is_accepted(evidence)
}

test "a witness needs a place of their own on the path, with something to see" {
  expect is_accepted(with_bert_at(-1, -1, :along(:southeast)))
  expect not is_accepted(with_bert_at(-1, -1, :lantern))
  expect not is_accepted(with_bert_at(0, 2, :along(:east)))    // This is in the garden.
  expect not is_accepted(with_bert_at(2, -1, :along(:south)))  // This is the sty.
  expect not is_accepted(with_bert_at(3, 2, :along(:west)))    // This is the shed.
  expect not is_accepted(with_bert_at(-1, 0, :lantern))        // Bess stands here.
  expect not is_accepted(with_bert_at(-1, 1, :along(:east)))   // This faces the tree.
}

test "a witness can't have a relation's name, or another household's hat" {
  var evidence = small_case().evidence
  evidence.households[1].members[1].who = 7
  expect is_accepted(evidence)
  evidence.households[1].members[1].who = each(4, 2, 8)
  expect not is_accepted(evidence)
}

test "each gate has to be a bed beside its building" {
  var evidence = Evidence { ..small_case().evidence, households: [] }
  evidence.garden.shed = Spot { column: 0, row: 3 }
  expect is_accepted(evidence)

  // These are by the tree, at a corner, away from the fence, and in the garden.
  (column, row) = each((-1, 1), (3, 3), (4, 2), (2, 2))
  evidence.garden.shed = Spot { column, row }
  expect not is_accepted(evidence)
  (evidence.garden.sty, evidence.garden.shed) = (evidence.garden.shed, evidence.garden.sty)
  expect not is_accepted(evidence)
}

test "the damage can't take in a tree, or a plot outside the fence" {
  case = small_case()
  var damage = copy case.damage
  damage[each(7, 3)] = true
  expect case.evidence.rule_on(damage) is :verdict(_) and Case.of(case.evidence, damage) is none
}
