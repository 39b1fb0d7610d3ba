// Once the verdict is in, the culprit's prints appear one by one, from its gate across the patch.
import ../rules/garden { Garden }
import ../rules/plots { Patch }
import ../rules/trail { trail_from }
import ./layout { Point, center_of, move_to, plot_center }

pub view Hoofprints(garden: Garden, patch: Patch) {
  home = if patch[garden.sty_gate()] { garden.sty } else { garden.shed }
  steps = trail_from(garden.nearest_plot(home), patch).steps

  <g class="hoofprints" fill={if home == garden.sty { "#f8bcc0" } else { "#e4eef3" }}>
    for at, step in steps {
      from = if at == 0 { center_of(home) } else { plot_center(steps[step.from].plot) }
      to = plot_center(step.plot)
      <g transform="{move_to(to)} rotate({bearing(from, to)})" style.animation-delay="{at * 90}ms">
        <Print at={Point { x: -12, y: 19 }}/>
        <Print at={Point { x: 12, y: -17 }}/>
      </g>
    }
  </g>
}

view Print(at: Point) {
  <path
    transform={move_to(at)}
    d="M-3-14C-14-4-14 12-6 12Q0 12-3-14ZM3-14C14-4 14 12 6 12Q0 12 3-14Z"
  />
}

// In degrees, clockwise from the top of the drawing.
fn bearing(from: Point, to: Point) -> Int {
  if to.x > from.x { 90 } else if to.x < from.x { 270 } else if to.y > from.y { 180 } else { 0 }
}
