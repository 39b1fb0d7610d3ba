// A mouse or a finger that goes to a place in the window, whatever the page puts there. The
// library's steps follow their target if it moves, which a hand doesn't.
import test_tabs { BoundingBox, BrowserTab, css, wait }

pub data Place { x: F64, y: F64 }

pub fn middle(box: BoundingBox) -> Place {
  Place { x: box.x + box.width / 2.0, y: box.y + box.height / 2.0 }
}

pub type Pointer = mouse | finger

pub fn Pointer.down(self, tab: BrowserTab, at: Place) {
  (surface, x, y) = on_surface(tab, at)
  if self == :finger { return tab.finger_down(surface, x, y) }
  tab.point_at(surface, x, y)
  tab.pointer_down()
}

pub fn Pointer.move(self, tab: BrowserTab, to: Place) {
  (surface, x, y) = on_surface(tab, to)
  if self == :finger { tab.finger_move(surface, x, y) } else { tab.point_at(surface, x, y) }
}

pub fn Pointer.up(self, tab: BrowserTab) {
  if self == :finger { tab.finger_up() } else { tab.pointer_up() }
}

pub fn Pointer.press(self, tab: BrowserTab, at: Place) {
  @down(tab, at)
  @up(tab)
}

pub fn Pointer.double_press(self, tab: BrowserTab, at: Place) {
  @press(tab, at)
  wait(150ms)
  @press(tab, at)
}

// A step needs an element to measure from, and can't use one that's behind a dialog.
fn on_surface(tab: BrowserTab, place: Place) -> (Text, F64, F64) {
  surface = css(if tab.count(css("dialog")) > 0 { "dialog" } else { "html" })
  box = tab.bounding_box(surface)
  (surface, place.x - box.x, place.y - box.y)
}

pub fn scroll(tab: BrowserTab, pixels: F64) { tab.scroll_by(css("main"), 0.0, pixels) }
