// Draws the plots as the player has shaded them. Pencil is a sketch on paper, with a dashed edge.
import ../art/plants { AppleTree, Cabbage, SketchedCabbage, TornLeaves, UnknownCabbage }
import ../play/notebook { Notebook }
import ../rules/garden { Garden }
import ../rules/plots { Shading, all_plots, grid_size, plot_name }
import ../rules/trail { neighbors }
import ./layout { Point, move_to, on_fence, plot_center, plot_width }

pub view Beds(garden: Garden, notebook: Notebook) {
  shading = notebook.notes().shading

  for plot in garden.beds() {
    <rect
      class="soil soil-{shading[plot].name}"
      class.paper={notebook.is_plot_in_pencil(plot)}
      transform={move_to(plot_center(plot))}
      x="-48"
      y="-48"
      width="96"
      height="96"
      rx="9"
    />
  }
  if notebook.supposition is not none { <Hatching shading={shading}/> }
  <Mud shading={notebook.ink.shading}/>
  for plot in garden.beds() {
    is_in_pencil = notebook.is_plot_in_pencil(plot)
    <g
      class="bed bed-{shading[plot].name}"
      class.pencil={is_in_pencil}
      transform={move_to(plot_center(plot))}
    >
      <rect
        class="edge"
        x={-plot_width / 2}
        y={-plot_width / 2}
        width={plot_width}
        height={plot_width}
      />
      // Each plant is turned its own way, so that the rows don't look stamped out.
      <g transform="rotate({plot * 137})">
        match shading[plot] {
          :undecided => <UnknownCabbage/>
          :trampled if is_in_pencil => {}
          :spared if is_in_pencil => <SketchedCabbage/>
          :trampled => <g class="pop"><TornLeaves/></g>
          :spared => <g class="pop"><Cabbage/></g>
        }
      </g>
      <text x="-43" y="-32">{plot_name(plot)}</text>
    </g>
  }
  for plot in garden.trees {
    <g class="tree" transform={move_to(plot_center(plot))}><AppleTree/></g>
  }
  <GateTag at={on_fence(garden, garden.sty)} label="sty" color="#f8bcc0"/>
  <GateTag at={on_fence(garden, garden.shed)} label="shed" color="#c9dce6"/>
}

view GateTag(at: Point, label: Str, color: Literal) {
  <g class="gate" transform={move_to(at)}>
    <rect x="-29" y="-11" width="58" height="22" rx="11" fill={color}/>
    <text y="6">{label}</text>
  </g>
}

// This lies under the mud, so it shows only where the damage is in pencil, and joins that to the
// ink.
view Hatching(shading: Shading) {
  outline = mud_path(shading)

  <pattern
    id="hatching"
    width="13"
    height="13"
    patternUnits="userSpaceOnUse"
    patternTransform="rotate(45)"
  >
    <rect width="13" height="13" fill="#e9dcc8"/>
    <rect width="6" height="13" fill="#3d4450"/>
  </pattern>
  <path
    class="hatching"
    d={outline}
    stroke="url(#hatching)"
    stroke-width="68"
    stroke-linecap="round"
  />
}

view Mud(shading: Shading) {
  outline = mud_path(shading)

  <filter id="churned" filterUnits="userSpaceOnUse" x="-10" y="-10" width="720" height="720">
    <feTurbulence type="fractalNoise" baseFrequency=".035" numOctaves="2"/>
    <feDisplacementMap in="SourceGraphic" scale="15" xChannelSelector="R" yChannelSelector="G"/>
  </filter>
  <g filter="url(#churned)" stroke-linecap="round">
    <path d={outline} stroke="#8d6440" stroke-width="90"/>
    <path class="mud" d={outline} stroke="#654126" stroke-width="77"/>
  </g>
}

// The mud is one thick line that joins each trampled plot to its trampled neighbors, so plots look
// joined just when the rules say that they are.
fn mud_path(shading: Shading) -> Text {
  var path = ""
  for plot in all_plots.filter(it => shading[it] == :trampled) {
    from = plot_center(plot)
    path.add("M{from.x} {from.y}h0")
    onward = neighbors(plot).filter(it => it > plot and shading[it] == :trampled)
    for next in onward {
      path.add("M{from.x} {from.y}{if next == plot + 1 { "h" } else { "v" }}{plot_width}")
    }

    // A square of four would otherwise have a hole in its middle.
    if onward.size == 2 and shading[plot + grid_size + 1] == :trampled {
      path.add("M{from.x} {from.y}l{plot_width} {plot_width}")
    }
  }

  path
}
