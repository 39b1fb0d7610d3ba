// Where things go in the drawing of a garden. Its top left plot begins at the origin.
import ../rules/garden { Garden }
import ../rules/plots { Plot, Spot, spot_of }

pub const plot_width = 100

// The path has room for a witness, and for a name tag on their far side.
pub const path_width = 156

// How far from the beds the witnesses and the buildings stand.
const standoff = 82

pub data Point { x: Int, y: Int }

pub fn beds_width(garden: Garden) -> Int { garden.size * plot_width }
pub fn board_width(garden: Garden) -> Int { beds_width(garden) + 2 * path_width }

pub fn center_of(spot: Spot) -> Point {
  Point { x: spot.column * plot_width + plot_width / 2, y: spot.row * plot_width + plot_width / 2 }
}

pub fn plot_center(plot: Plot) -> Point { center_of(spot_of(plot)) }

pub fn post_center(garden: Garden, post: Spot) -> Point {
  center = center_of(post)
  Point { x: step_back(center.x, beds_width(garden)), y: step_back(center.y, beds_width(garden)) }
}

// The part of the fence that's in front of a post.
pub fn on_fence(garden: Garden, post: Spot) -> Point {
  (from, to) = (center_of(post), plot_center(garden.nearest_plot(post)))
  Point { x: (3 * from.x + 2 * to.x) / 5, y: (3 * from.y + 2 * to.y) / 5 }
}

fn step_back(at: Int, width: Int) -> Int {
  if at < 0 { -standoff } else if at > width { width + standoff } else { at }
}

pub fn move_to(point: Point) -> Text { "translate({point.x} {point.y})" }

// A length in the drawing as a percentage of the board, to lay buttons over it.
pub fn percent(garden: Garden, length: Int) -> F64 {
  100.0 * F64(length) / F64(board_width(garden))
}
