// The grass, the fence and the tracks to the gates.
import ../rules/garden { Garden }
import ../rules/plots { Spot }
import ./layout { beds_width, board_width, path_width, plot_center, plot_width, post_center }

pub view Grounds(garden: Garden) {
  width = beds_width(garden)

  <defs>
    <pattern id="grass" width="170" height="150" patternUnits="userSpaceOnUse">
      <path
        d="M20 30l-4-9m8 9v-12m4 12l4-9M110 95l-4-9m8 9v-12m4 12l4-9M60 135l-3-8m7 8l3-9"
        stroke="#8fb463"
        stroke-width="2.5"
        stroke-linecap="round"
      />
      <path d="M135 28h0M45 82h0" stroke="#fffbe9" stroke-width="9" stroke-linecap="round"/>
      <path d="M135 28h0M45 82h0" stroke="#eab934" stroke-width="4" stroke-linecap="round"/>
    </pattern>
  </defs>
  <rect
    x={-path_width}
    y={-path_width}
    width={board_width(garden)}
    height={board_width(garden)}
    fill="url(#grass)"
  />
  <rect
    x="-8"
    y="-8"
    width={width + 16}
    height={width + 16}
    rx="6"
    fill="#d2bb88"
    stroke="#8b6238"
    stroke-width="7"
  />
  for nth in 0..=garden.size {
    at = nth * plot_width
    <path
      d="M{at} -8h0M{at} {width + 8}h0M-8 {at}h0M{width + 8} {at}h0"
      stroke="#6d4a28"
      stroke-width="13"
      stroke-linecap="round"
    />
  }
  <GatePath garden={garden} home={garden.sty}/>
  <GatePath garden={garden} home={garden.shed}/>
}

// A track from a building, through a gap in the fence.
view GatePath(garden: Garden, home: Spot) {
  from = post_center(garden, home)
  to = plot_center(garden.nearest_plot(home))

  <path d="M{from.x} {from.y}L{to.x} {to.y}" stroke="#e4d2a2" stroke-width="74"/>
}
