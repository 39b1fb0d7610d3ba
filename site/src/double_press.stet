// A button may scroll the page or change the screen, and the second half of a double press then
// lands on something that the player never saw. Stet drops such a click, but the garden shades as
// the pointer goes down, so this stops the whole press before any view hears it.
import browser

const max_gap = 500ms
const max_slip_pixels = 30.0

// The last press, for as long as it could be the first half of a double one.
data Opening { control: browser.Element, click: MouseEvent }

var opening: Opening? = none
var is_ignoring_press = false

pub view DoublePressGuard() {
  task listen {
    document.on_pointerdown(event => begin_press(event), capture: true)
    document.on_mousedown(event => stop_if_ignored(event), capture: true)
    document.on_click(event => end_press(event), capture: true)

    // The listeners last as long as this task does.
    await until false
  }
}

fn begin_press(event: MouseEvent) {
  @is_ignoring_press = @opening is some(opening) and opening.is_doubled_by(event)
  if not @is_ignoring_press { @opening = none }
  stop_if_ignored(event)
}

fn end_press(click: MouseEvent) {
  // A click with no count is from a key.
  if click.detail == 0 { return }
  stop_if_ignored(click)
  if not @is_ignoring_press and control_under(click) is some(control) {
    watch_after(Opening { control, click })
  }

  @is_ignoring_press = false
}

action watch_after(latest: Opening) {
  restart if running

  @opening = latest

  // On a slow phone, answering the first half could use up the time before the second is heard.
  _ = await Window.next_frame()
  await sleep(max_gap)
  @opening = none
}

fn stop_if_ignored(event: MouseEvent) {
  if not @is_ignoring_press { return }
  event.stop_propagation()
  event.prevent_default()
}

fn Opening.is_doubled_by(self, press: MouseEvent) -> Bool {
  control_under(press) != @control
    and (press.client_x - @click.client_x).hypot(press.client_y - @click.client_y)
      <= max_slip_pixels
}

// Plots and witnesses are left out, since they're meant to be pressed quickly. A press outside a
// dialog, which closes it, is on the dialog.
fn control_under(event: MouseEvent) -> browser.Element? {
  target = try event.target?.as<browser.Element>()
  target.closest("button:not(.plots *, .witness), a, dialog")
}
