// A grid of clear buttons that lies over the beds, for the pointer, the keys and screen readers.
import ../play/trial { Trial }
import ../rules/garden { Garden, Heading }
import ../rules/plots { Plot, Shade, Spot, plot_name, spot_of }
import ./layout { path_width, percent }

// `pointed` is the plot that's under the mouse or the keyboard's cursor.
pub view PlotButtons(edit trial: Trial, brush: Shade, edit pointed: Plot?) {
  live garden = @trial.case.evidence.garden
  var cursor: Plot = @garden.beds()[0]

  // The pointer that's drawing. Any other, such as a second finger, is ignored.
  var drawing_with: Int? = none

  fn press(event: PointerEvent) {
    if @drawing_with is some(id) and id != event.id { return }
    shade = shade_for(event, brush) else return
    plot = plot_under(@garden, event) else return
    @drawing_with = event.id
    @trial.begin_stroke(plot, shade)
  }

  fn move(event: PointerEvent) {
    if not event.touch { @pointed = plot_under(@garden, event) }
    if @drawing_with == event.id and spot_under(@garden, event) is some(spot) {
      @trial.extend_stroke(spot)
    }
  }

  fn release(event: PointerEvent) {
    if @drawing_with != event.id { return }
    @drawing_with = none
    @trial.end_stroke()
  }

  fn dab(plot: Plot, shade: Shade) {
    @trial.begin_stroke(plot, shade)
    @trial.end_stroke()
  }

  fn step(from: Plot, heading: Heading) {
    next = next_bed(@garden, from, heading) else return
    Window.focus("plot-{next}")
  }

  fn press_key(plot: Plot, event: KeyEvent) {
    if event.ctrl or event.meta or event.alt { return }
    match event.key {
      "ArrowUp" => step(plot, :north)
      "ArrowRight" => step(plot, :east)
      "ArrowDown" => step(plot, :south)
      "ArrowLeft" => step(plot, :west)
      "t" | "T" if not event.repeat => dab(plot, :trampled)
      "s" | "S" if not event.repeat => dab(plot, :spared)
      else => return
    }

    event.prevent_default()
  }

  <div
    class="plots"
    role="group"
    aria-label="The garden"
    style.inset="{percent(@garden, path_width)}%"
    style.grid-template="repeat({@garden.size}, 1fr) / repeat({@garden.size}, 1fr)"
    on.pointerdown={press(event)}
    on.pointermove={move(event)}
    on.pointerup={release(event)}
    on.pointercancel={release(event)}
    on.pointerleave={@pointed = none}
    on.contextmenu={event.prevent_default()}
  >
    for plot in @garden.beds() {
      pencil_note = if @trial.notebook.is_plot_in_pencil(plot) { " in pencil" } else { "" }
      <button
        id="plot-{plot}"
        aria-label="{plot_name(plot)}{gate_note(@garden, plot)}, {@trial.notes().shading[plot].name}{pencil_note}"
        tabindex={if plot == @cursor { 0 } else { -1 }}
        style.grid-area="{spot_of(plot).row + 1} / {spot_of(plot).column + 1}"
        on.focus={@cursor = plot}
        on.keydown={press_key(plot, event)}
        on.keyup={@pointed = plot}
        on.blur={if @pointed == plot { @pointed = none }}
        // A pointer's click has been dealt with as a stroke. One with no count is from a key.
        on.click={if event.click_count == 0 { dab(plot, brush) }}
      ></button>
    }
  </div>
}

// Only the left and right buttons paint. A finger's touch counts as the left.
fn shade_for(press: PointerEvent, brush: Shade) -> Shade? {
  match press.button {
    0 => if press.shift or press.ctrl { brush.opposite() } else { brush }
    2 => brush.opposite()
    else => none
  }
}

fn gate_note(garden: Garden, plot: Plot) -> Str {
  if plot == garden.sty_gate() {
    " by the sty"
  } else if plot == garden.shed_gate() {
    " by the shed"
  } else {
    ""
  }
}

fn spot_under(garden: Garden, event: PointerEvent) -> Spot? {
  column = try (event.x / event.width * F64(garden.size)).floor().to_int()
  row = try (event.y / event.height * F64(garden.size)).floor().to_int()
  Spot { column, row }
}

fn plot_under(garden: Garden, event: PointerEvent) -> Plot? {
  garden.plot_at(try spot_under(garden, event))
}

// The arrow keys hop over trees.
fn next_bed(garden: Garden, from: Plot, heading: Heading) -> Plot? {
  spot = spot_of(from)
  next =
    try garden.plot_at(Spot { column: spot.column + heading.across, row: spot.row + heading.down })
  if garden.is_bed(next) { next } else { next_bed(garden, next, heading) }
}
