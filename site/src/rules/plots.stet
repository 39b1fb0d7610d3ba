// Plots are numbered row by row on one grid, which is as large as the largest garden. A smaller
// garden uses its top left corner, so a plot's number means the same thing in every case.

pub const grid_size = 7
pub const plot_count = grid_size * grid_size

pub type Plot = Int where 0 <= it < plot_count

// What the player has decided about a plot.
pub type Shade = undecided | trampled | spared
pub type Shading = [Shade; plot_count]

pub fn Shade.opposite(self) -> Shade {
  match self {
    :undecided => :undecided
    :trampled => :spared
    :spared => :trampled
  }
}

// A whole account of the damage, which says of each plot whether it was trampled.
pub type Patch = [Bool; plot_count]

pub const all_plots: List<Plot> = List.filled_by(plot_count, plot => plot)

// A place on the grid, or just outside it, where the witnesses stand.
pub data Spot { column: Int, row: Int }

pub fn spot_of(plot: Plot) -> Spot { Spot { column: plot % grid_size, row: plot / grid_size } }

// Plots are named as on a map, so the third one in the second row is C2.
pub fn plot_name(plot: Plot) -> Text {
  spot = spot_of(plot)
  "{"ABCDEFG"[spot.column..spot.column + 1]}{spot.row + 1}"
}

// The patch that the player has drawn, in which an undecided plot counts as spared.
pub fn patch_of(shading: Shading) -> Patch {
  claim every plot: Plot { result[plot] == (shading[plot] == :trampled) }

  var patch = [false; plot_count]
  for plot in 0..plot_count { patch[plot] = shading[plot] == :trampled }
  patch
}

// Whether deciding the rest of the plots could turn this shading into this patch.
pub fn can_become(shading: Shading, patch: Patch) -> Bool {
  claim result == every plot: Plot {
    shading[plot] is :undecided or shading[plot] == shade_in(patch, plot)
  }

  for plot in 0..plot_count {
    if shading[plot] != :undecided and shading[plot] != shade_in(patch, plot) { return false }
  }

  true
}

pub fn shade_in(patch: Patch, plot: Plot) -> Shade {
  if patch[plot] { :trampled } else { :spared }
}

// The largest patch that the shading leaves room for.
pub fn room_in(shading: Shading) -> Patch {
  claim every plot: Plot { result[plot] == (shading[plot] != :spared) }

  var room = [false; plot_count]
  for plot in 0..plot_count { room[plot] = shading[plot] != :spared }
  room
}

pub fn shading_of(patch: Patch) -> Shading {
  claim every plot: Plot { result[plot] == shade_in(patch, plot) }

  var shading = [Shade.spared; plot_count]
  for plot in 0..plot_count { shading[plot] = shade_in(patch, plot) }
  shading
}
