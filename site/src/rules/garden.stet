// The lie of the land: where the cabbages grow, and what can be seen from the fence.
import ./plots { Plot, Shade, Shading, Spot, all_plots, grid_size, plot_count, spot_of }

pub type GardenSize = Int where 3 <= it <= grid_size

// The sty and the goat shed stand outside the fence, and each has a gate onto the plot beside it.
pub data Garden { size: GardenSize, trees: List<Plot>, sty: Spot, shed: Spot }

pub table Heading | across: Int | down: Int | arrow: Str {
  north           | 0           | -1        | "↑"
  northeast       | 1           | -1        | "↗"
  east            | 1           | 0         | "→"
  southeast       | 1           | 1         | "↘"
  south           | 0           | 1         | "↓"
  southwest       | -1          | 1         | "↙"
  west            | -1          | 0         | "←"
  northwest       | -1          | -1        | "↖"
}

// A witness either looks along a line, or holds up a lantern over the nearest plots.
pub type Gaze = along(Heading) | lantern

pub fn Garden.plot_at(self, spot: Spot) -> Plot? {
  if not (0 <= spot.column < @size and 0 <= spot.row < @size) { return none }
  spot.row * grid_size + spot.column
}

// A bed is a plot of the garden that has no tree on it. Only a bed can be trampled.
pub fn Garden.is_bed(self, plot: Plot) -> Bool {
  @plot_at(spot_of(plot)) is not none and not @trees.has(plot)
}

pub fn Garden.beds(self) -> List<Plot> { all_plots.filter(plot => @is_bed(plot)) }

pub fn Garden.blank_shading(self) -> Shading {
  var shading = [Shade.spared; plot_count]
  for plot in @beds() { shading[plot] = :undecided }
  shading
}

pub fn Garden.nearest_plot(self, spot: Spot) -> Plot {
  spot.row.clamp(0, @size - 1) * grid_size + spot.column.clamp(0, @size - 1)
}

pub fn Garden.sty_gate(self) -> Plot { @nearest_plot(@sty) }
pub fn Garden.shed_gate(self) -> Plot { @nearest_plot(@shed) }

// The beds that a witness sees from a post outside the fence.
pub fn Garden.seen_from(self, post: Spot, gaze: Gaze) -> List<Plot> {
  match gaze {
    :along(heading) => @line_of_sight(post, heading)
    :lantern => @lantern_light(post)
  }
}

// A line of sight ends at the first tree, or else at the far fence.
fn Garden.line_of_sight(self, post: Spot, heading: Heading) -> List<Plot> {
  var seen = List<Plot>()
  for distance in 1..=@size {
    column = post.column + heading.across * distance
    row = post.row + heading.down * distance
    plot = @plot_at(Spot { column, row }) else break
    if @trees.has(plot) { break }
    seen.push(plot)
  }

  seen
}

// A lantern lights a block that's three plots wide and two deep, and no tree hides any of it.
fn Garden.lantern_light(self, post: Spot) -> List<Plot> {
  (columns, rows) = if 0 <= post.column < @size { (1, 2) } else { (2, 1) }
  @beds().filter(plot => {
    spot = spot_of(plot)
    (spot.column - post.column).abs() <= columns and (spot.row - post.row).abs() <= rows
  })
}
