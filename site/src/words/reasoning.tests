import ../rules/samples { small_case }

// Bess says 2, and sees three plots.
fn bess() -> Witness { small_case().evidence.households[1].members[0] }

test "an unmarked witness's count is explained as a bound" {
  expect explain_forced_count(bess(), :unmarked, CountRange { least: 3, most: 4 }, is_full: true)
    == "Bess Bramble says 2, so the truth is at most 3. That many are trampled already."
  expect explain_forced_count(bess(), :unmarked, CountRange { least: 0, most: 1 }, is_full: false)
    == "Bess Bramble says 2, so the truth is at least 1. That takes every plot left in view."
}

test "a mismatch is explained from the side that it's on" {
  expect explain_mismatch(bess(), CountRange { least: 0, most: 1 })
    == "at most 1 in view can be trampled"
  expect explain_mismatch(bess(), CountRange { least: 3, most: 3 })
    == "the view already has 3 trampled"
}
