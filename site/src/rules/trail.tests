fn patch_with(plots: [Plot]) -> Patch {
  var patch = [false; plot_count]
  for plot in plots { patch[plot] = true }
  patch
}

fn split(plots: [Plot]) -> (Plot, Plot)? { find_split(patch_with(plots), patch_with(plots)) }

test "plots join by their sides, and not by corners or round the edge of the grid" {
  expect split([0, 1, 8, 15, 14]) is none
  expect split([0, 8]) == (0, 8)
  expect split([6, 7]) == (6, 7)
  expect split([]) is none
}

test "two pieces aren't split while there's ground between them" {
  expect find_split(patch_with([0, 2]), patch_with([0, 7, 8, 9, 2])) is none
}

test "a trail visits each plot once" (patch: Patch, start: Plot) {
  trail = trail_from(start, patch).steps
  expect Set.of(trail.map(step => step.plot)).size == trail.size
}
