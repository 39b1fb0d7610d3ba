// The name tags on the witnesses around the garden.
import test_tabs { BoundingBox, css, open_tab, wait }
import ../../cases/casebook { chapters }
import ../helpers/screens { small_phone }

with test_tabs

fn is_within(inner: BoundingBox, outer: BoundingBox) -> Bool {
  inner.x >= outer.x
    and inner.y >= outer.y
    and inner.x + inner.width <= outer.x + outer.width
    and inner.y + inner.height <= outer.y + outer.height
}

test "a hint's tags leave the top row's signs clear, and the bottom row's are whole" {
  tab = small_phone.open("12")
  tab.click("Ask for a hint")
  tags = tab.bounding_boxes(css(".board .name"))

  // These are Hetty's lantern, Bess's arrow, Dot's lantern and Ada's arrow.
  for x in [150, 250, 350, 550] {
    sign = tab.bounding_box(css(".gaze [transform^='translate({x} -10)']"))
    expect not tags.any(it => it.overlaps(sign))
  }

  board = tab.bounding_box(css(".board"))
  for name in "Davy Agnes Gus Fern Dulcie Cora".words() {
    expect is_within(tab.bounding_box(css(".board .name", text: name)), board)
  }
}

test "in every garden and on any screen, each tag is whole, and covers no evidence or other tag" {
  set_time_limit(120s)
  ids = List.filled_by(chapters.size, at => "{at + 1}") + ["high-1", "petty-3", "petty-4"]
  tab = open_tab("/?case={ids[each(0..ids.size)]}")
  wait(1s)
  tab.press("h")
  for (width, height) in [(320, 640), (360, 740), (390, 750), (860, 500), (1280, 800)] {
    tab.resize(width, height)
    board = tab.bounding_box(css(".board"))
    evidence = tab.bounding_boxes(css(".board .count, .gaze"))
    tags = tab.bounding_boxes(css(".board .name"))
    expect tags.size == tab.count(css(".board .witness"))
    for tag in tags {
      expect is_within(tag, board) and not evidence.any(it => it.overlaps(tag))
      expect tags.count(it => it.overlaps(tag)) == 1
    }
  }
}
