import ./samples { shaded, small_case }

// With no witnesses, only the shape of the patch counts. The gates are C1 and C3.
fn ruling_on_shape(rows: Str) -> Ruling {
  Evidence { ..small_case().evidence, households: [] }.rule_on(patch_of(shaded(rows)))
}

test "the gate that the patch reaches decides the verdict" {
  expect ruling_on_shape(".## T#. ...") == :verdict(:guilty)
  expect ruling_on_shape(".#. T## ..#") == :verdict(:not_guilty)
}

test "there's no verdict on a patch that's in pieces, or reaches both gates or neither" {
  expect ruling_on_shape("..# T#. ...") == :overruled(:split(2, 8))
  expect ruling_on_shape("..# T.# ..#") == :overruled(:both_gates)
  expect ruling_on_shape(".#. T#. ...") == :overruled(:no_gate)
  expect ruling_on_shape("... T.. ...") == :overruled(:no_gate)
}

test "there's no verdict on a patch that doesn't suit a household" {
  evidence = small_case().evidence
  expect evidence.rule_on(patch_of(shaded(".## T#. ..."))) == :verdict(:guilty)
  expect evidence.rule_on(patch_of(shaded(".## T.. ...")))
    is :overruled(:testimony(_, :two_mistakes(_, _)))
}

test "pieces draw an objection only once they can't be joined" {
  evidence = Evidence { ..small_case().evidence, households: [] }
  expect evidence.objections(shaded("#?# T?? ???")) == []
  expect evidence.objections(shaded("#.# T?? ???")) == [:split(0, 2)]
}

test "each household that's contradicted has its own objection" {
  evidence = small_case().evidence
  (applebys, brambles) = (evidence.households[0], evidence.households[1])
  expect evidence.objections(shaded(".?? T## ???")) == [
    :testimony(applebys, :two_mistakes(applebys.members[0], applebys.members[1])),
    :testimony(brambles, :off_by_more(brambles.members[1])),
  ]

  // With A1 undecided, the Applebys' one mismatch can be their mistake.
  expect evidence.objections(shaded("??? T## ???"))
    == [:testimony(brambles, :off_by_more(brambles.members[1]))]
}
