// Outlines that draw the eye to some of the plots.
import ../rules/plots { Plot }
import ./layout { move_to, plot_center }

pub type Purpose = seen | disputed | hinted

pub view Highlight(plots: [Plot], purpose: Purpose) {
  <g class="highlight highlight-{purpose.name}">
    for plot in plots {
      <rect transform={move_to(plot_center(plot))} x="-46" y="-46" width="92" height="92" rx="11"/>
    }
  </g>
}
