// A mouse or a finger that goes to a place in the window, whatever the page puts there. The
// library's steps follow their target if it moves, which a hand doesn't.
import test_tabs { BoundingBox, BrowserTab, css }

pub data Place { x: F64, y: F64 }

pub fn middle(box: BoundingBox) -> Place {
  Place { x: box.x + box.width / 2.0, y: box.y + box.height / 2.0 }
}

pub type Pointer = mouse | finger

pub fn Pointer.down(self, tab: BrowserTab, at: Place) {
  (x, y) = on_page(tab, at)
  if self == :finger { return tab.finger_down(css("html"), x, y) }
  tab.point_at(css("html"), x, y)
  tab.pointer_down()
}

pub fn Pointer.move(self, tab: BrowserTab, to: Place) {
  (x, y) = on_page(tab, to)
  if self == :finger { tab.finger_move(css("html"), x, y) } else { tab.point_at(css("html"), x, y) }
}

pub fn Pointer.up(self, tab: BrowserTab) {
  if self == :finger { tab.finger_up() } else { tab.pointer_up() }
}

fn on_page(tab: BrowserTab, place: Place) -> (F64, F64) {
  page = tab.bounding_box(css("html"))
  (place.x - page.x, place.y - page.y)
}

pub fn scroll(tab: BrowserTab, pixels: F64) { tab.scroll_by(css("main"), 0.0, pixels) }
