// Which trampled plots join up. An animal steps between plots that share a side.
import ./plots { Patch, Plot, grid_size, plot_count, spot_of }

// `from` is the position, in the same trail, of the step that this one was taken from.
pub data Footstep { key plot: Plot, from: Size }
pub data Trail { steps: List<Footstep>, reached: Patch }

pub fn share_a_side(a: Plot, b: Plot) -> Bool {
  (spot_of(a).column - spot_of(b).column).abs() + (spot_of(a).row - spot_of(b).row).abs() == 1
}

// At the edge of the grid, the plot itself stands in for the neighbor that's missing.
pub fn neighbors(plot: Plot) -> [Plot; 4] {
  claim every other in result { other == plot or share_a_side(plot, other) }
  claim every other: Plot {
    if share_a_side(plot, other) { result.has(other) }
  }

  spot = spot_of(plot)
  [
    if spot.row > 0 { plot - grid_size } else { plot },
    if spot.column < grid_size - 1 { plot + 1 } else { plot },
    if spot.row < grid_size - 1 { plot + grid_size } else { plot },
    if spot.column > 0 { plot - 1 } else { plot },
  ]
}

// Whether no step over `ground` leads out of `area`.
pub spec fn is_closed(area: Patch, ground: Patch) -> Bool {
  every a: Plot {
    every b: Plot {
      if area[a] and ground[a] and ground[b] and share_a_side(a, b) { area[b] }
    }
  }
}

// A patch is in one piece if no part of it can be closed off from the rest.
pub spec fn is_connected(patch: Patch) -> Bool {
  every area: Patch {
    every a: Plot {
      every b: Plot {
        if is_closed(area, patch) and patch[a] and patch[b] { area[a] == area[b] }
      }
    }
  }
}

// No walk over `ground` leads from one plot to the other, since the first can be closed off.
pub spec fn is_cut_off(from: Plot, to: Plot, ground: Patch) -> Bool {
  any area: Patch { is_closed(area, ground) and area[from] and not area[to] }
}

pub spec fn has_split(patch: Patch, ground: Patch) -> Bool {
  any a: Plot {
    any b: Plot { patch[a] and patch[b] and is_cut_off(a, b, ground) }
  }
}

// Each step after the first lands on the ground, beside a plot that was reached before it.
spec fn is_walkable(steps: [Footstep], ground: Patch) -> Bool {
  every at in 1..steps.size {
    ground[steps[at].plot]
      and steps[at].from < at
      and share_a_side(steps[steps[at].from].plot, steps[at].plot)
  }
}

// Walks from `start` to every plot that can be reached without leaving `ground`, nearest first.
pub fn trail_from(start: Plot, ground: Patch) -> Trail {
  claim result.steps.size > 0
    and result.steps[0].plot == start
    and is_walkable(result.steps, ground)
  claim every plot: Plot {
    result.reached[plot] == result.steps.any(it => it.plot == plot)
  }

  claim is_closed(result.reached, ground)

  var steps: List<Footstep> = [Footstep { plot: start, from: 0 }]
  var reached = [false; plot_count]
  reached[start] = true
  var at = 0
  while at < steps.size {
    here = steps[at].plot
    around = neighbors(here)
    for side, next in around {
      invariant at < steps.size
        and steps[at].plot == here
        and steps[0].plot == start
        and is_walkable(steps, ground)
      invariant every plot: Plot { reached[plot] == steps.any(it => it.plot == plot) }
      invariant every done in 0..at {
        every b: Plot {
          if ground[b] and share_a_side(steps[done].plot, b) { reached[b] }
        }
      }

      invariant every b in around[..side] {
        if ground[b] { reached[b] }
      }

      if ground[next] and not reached[next] {
        reached[next] = true
        steps.push(Footstep { plot: next, from: at })
      }
    }

    at += 1
  }

  Trail { steps, reached }
}

// Finds two plots of `patch` that can't be joined by walking over `ground`.
pub fn find_split(patch: Patch, ground: Patch) -> (Plot, Plot)? {
  claim if result is none and patch == ground { is_connected(patch) }

  // Trampling more of the ground can't mend a split.
  claim if result is not none {
    every larger: Patch {
      if is_within(patch, larger) and is_within(larger, ground) { not is_connected(larger) }
    }
  }

  // The two plots that are named are in the patch, and there's no way to join them.
  claim if result is some((from, to)) {
    patch[from] and patch[to] and every larger: Patch {
      if is_within(larger, ground) { is_cut_off(from, to, larger) }
    }
  }

  // No split is missed.
  claim if result is none and is_within(patch, ground) { not has_split(patch, ground) }

  first = try patch.find(true)
  trail = trail_from(first, ground)

  // What the trail reaches is closed off from any plot that it misses.
  prove every larger: Patch {
    if is_within(larger, ground) { is_closed(trail.reached, larger) }
  }

  for plot in 0..plot_count {
    if patch[plot] and not trail.reached[plot] { return (first, plot) }
  }

  prove every area: Patch {
    every at in 0..trail.steps.size {
      if ground[first] and is_closed(area, ground) { area[trail.steps[at].plot] == area[first] }
    }
  } by {
    stays_on_one_side(trail.steps, ground, area, at)
  }

  none
}

pub spec fn is_within(inner: Patch, outer: Patch) -> Bool {
  every plot: Plot {
    if inner[plot] { outer[plot] }
  }
}

// A walk never enters or leaves an area that's closed.
proof fn stays_on_one_side(steps: [Footstep], ground: Patch, area: Patch, at: Size) {
  require at < steps.size and ground[steps[0].plot]
  require is_walkable(steps, ground) and is_closed(area, ground)
  claim area[steps[at].plot] == area[steps[0].plot]
  decreases at

  if at > 0 { stays_on_one_side(steps, ground, area, steps[at].from) }
}
