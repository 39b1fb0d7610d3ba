// The lie of the land: where the cabbages grow, and what can be seen from the fence.
import ./plots { Patch, Plot, Shade, Shading, Spot, all_plots, grid_size, plot_count, spot_of }

pub type GardenSize = Int where 3 <= it <= grid_size

// The sty and the goat shed stand outside the fence, and each has a gate onto the plot beside it.
pub data Garden { size: GardenSize, trees: List<Plot>, sty: Spot, shed: Spot }

pub table Heading | across: Int | down: Int | arrow: Str {
  north           | 0           | -1        | "↑"
  northeast       | 1           | -1        | "↗"
  east            | 1           | 0         | "→"
  southeast       | 1           | 1         | "↘"
  south           | 0           | 1         | "↓"
  southwest       | -1          | 1         | "↙"
  west            | -1          | 0         | "←"
  northwest       | -1          | -1        | "↖"
}

// A witness either looks along a line, or holds up a lantern over the nearest plots.
pub type Gaze = along(Heading) | lantern

pub fn Garden.plot_at(self, spot: Spot) -> Plot? {
  if not (0 <= spot.column < @size and 0 <= spot.row < @size) { return none }
  spot.row * grid_size + spot.column
}

// A bed is a plot of the garden that has no tree on it. Only a bed can be trampled.
spec fn Garden.has_bed_at(self, column: Int, row: Int) -> Bool {
  0 <= column < @size
    and 0 <= row < @size
    and every tree in @trees { tree != row * grid_size + column }
}

pub fn Garden.is_bed(self, plot: Plot) -> Bool {
  claim result == @has_bed_at(plot % grid_size, plot / grid_size)

  @plot_at(spot_of(plot)) is not none and not @trees.has(plot)
}

pub fn Garden.beds(self) -> List<Plot> {
  claim every plot: Plot { result.has(plot) == @is_bed(plot) }
  claim every later in 0..result.size {
    every earlier in 0..later { result[earlier] < result[later] }
  }

  all_plots.filter(plot => @is_bed(plot))
}

// The patch has no tree in it, and nothing outside the fence.
pub spec fn Garden.holds(self, patch: Patch) -> Bool {
  every plot: Plot {
    if patch[plot] { @is_bed(plot) }
  }
}

pub fn Garden.blank_shading(self) -> Shading {
  claim every plot: Plot {
    result[plot] == if @is_bed(plot) { Shade.undecided } else { :spared }
  }

  @beds_only([Shade.undecided; plot_count])
}

pub fn Garden.beds_only(self, shading: Shading) -> Shading {
  claim every plot: Plot {
    result[plot] == if @is_bed(plot) { shading[plot] } else { :spared }
  }

  var kept = [Shade.spared; plot_count]
  for plot in 0..plot_count {
    if @is_bed(plot) { kept[plot] = shading[plot] }
  }

  kept
}

// The path runs right round the garden, just outside the fence.
pub fn Garden.is_on_path(self, spot: Spot) -> Bool {
  -1 <= spot.column <= @size and -1 <= spot.row <= @size and @plot_at(spot) is none
}

// This is all of the path but its four corners.
pub fn Garden.is_at_side(self, spot: Spot) -> Bool {
  @is_on_path(spot) and (0 <= spot.column < @size or 0 <= spot.row < @size)
}

pub spec fn is_beside(plot: Plot, spot: Spot) -> Bool {
  (plot % grid_size - spot.column).abs() + (plot / grid_size - spot.row).abs() == 1
}

pub fn Garden.nearest_plot(self, spot: Spot) -> Plot {
  claim if @is_at_side(spot) { is_beside(result, spot) }

  spot.row.clamp(0, @size - 1) * grid_size + spot.column.clamp(0, @size - 1)
}

pub fn Garden.sty_gate(self) -> Plot { @nearest_plot(@sty) }
pub fn Garden.shed_gate(self) -> Plot { @nearest_plot(@shed) }

// The rule for what a witness sees.
pub spec fn Garden.is_in_view(self, plot: Plot, post: Spot, gaze: Gaze) -> Bool {
  (column, row) = (plot % grid_size, plot / grid_size)
  @has_bed_at(column, row) and match gaze {
    // It's some steps away along the arrow, with nothing but beds on the way.
    :along(heading) => any steps in 1..=grid_size {
      column == post.column + heading.across * steps
        and row == post.row + heading.down * steps
        and every step in 1..steps {
          @has_bed_at(post.column + heading.across * step, post.row + heading.down * step)
        }
    }

    // It's at most two plots in from the witness's side of the garden, and one to their left or
    // right.
    :lantern => if post.row == -1 or post.row == @size {
      (row - post.row).abs() <= 2 and (column - post.column).abs() <= 1
    } else {
      (column - post.column).abs() <= 2 and (row - post.row).abs() <= 1
    }
  }
}

// The list has each bed that's in view, once, and nothing else.
pub spec fn Garden.is_whole_view(self, plots: [Plot], post: Spot, gaze: Gaze) -> Bool {
  (every plot: Plot { plots.has(plot) == @is_in_view(plot, post, gaze) })
    and every later in 0..plots.size {
      every earlier in 0..later { plots[earlier] != plots[later] }
    }
}

// The beds that a witness sees from a post outside the fence.
pub fn Garden.seen_from(self, post: Spot, gaze: Gaze) -> List<Plot> {
  // A lantern at a corner faces neither side, and no case has one.
  claim if gaze != :lantern or @is_at_side(post) { @is_whole_view(result, post, gaze) }

  match gaze {
    :along(heading) => @line_of_sight(post, heading)
    :lantern => @lantern_light(post)
  }
}

// A line of sight ends at the first tree, or else at the far fence.
fn Garden.line_of_sight(self, post: Spot, heading: Heading) -> List<Plot> {
  claim @is_whole_view(result, post, :along(heading))

  var seen = List<Plot>()
  for distance in 1..=@size {
    column = post.column + heading.across * distance
    row = post.row + heading.down * distance
    plot = @plot_at(Spot { column, row }) else break
    if @trees.has(plot) { break }
    seen.push(plot)
  }

  seen
}

// A lantern lights a block that's three plots wide and two deep, and no tree hides any of it.
fn Garden.lantern_light(self, post: Spot) -> List<Plot> {
  (columns, rows) = if 0 <= post.column < @size { (1, 2) } else { (2, 1) }
  @beds().filter(plot => {
    spot = spot_of(plot)
    (spot.column - post.column).abs() <= columns and (spot.row - post.row).abs() <= rows
  })
}
