// Which plots a drag of the brush changes, and to what.
import ../rules/garden { Garden }
import ../rules/plots { Plot, Shade, Shading, Spot, spot_of }
import ./notebook { Notebook }

// A stroke only changes plots that are as its first plot was, so a sweep along a row leaves
// earlier work alone. It becomes a step to undo when it first changes one.
pub data Stroke { from: Shade, to: Shade, last: Spot, has_drawn: Bool = false }

// Beginning on a plot that already has the brush's shade rubs it out. A stroke that begins on
// locked ink is for the undecided plots beyond it.
pub fn Stroke.new(plot: Plot, brush: Shade, notebook: Notebook) -> Stroke {
  from = if notebook.is_plot_locked(plot) {
    Shade.undecided
  } else {
    notebook.notes().shading[plot]
  }

  to = if from == brush { Shade.undecided } else { brush }
  Stroke { from, to, last: spot_of(plot) }
}

// A quick drag skips over plots, so this fills in the line from where it last was. Either end may
// be outside the fence.
pub fn Stroke.plots_up_to(self, spot: Spot, garden: Garden, shading: Shading) -> List<Plot> {
  garden.beds().filter(it => lies_on_line(spot_of(it), @last, spot) and shading[it] == @from)
}

// Only a row or a column is filled in, since it isn't plain which plots a slanting line crosses.
fn lies_on_line(spot: Spot, from: Spot, to: Spot) -> Bool {
  if from.row != to.row and from.column != to.column { return spot == to }
  min(from.row, to.row) <= spot.row <= max(from.row, to.row)
    and min(from.column, to.column) <= spot.column <= max(from.column, to.column)
}
