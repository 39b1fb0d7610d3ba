// A fresh case takes a while to make, and the player may be busy with something else by then.
import test_tabs { BoundingBox, BrowserTab, css, wait }
import ../helpers/case_list { choose_case, entry }
import ../helpers/pointer { Pointer, middle }
import ../helpers/screens { large_phone }

with test_tabs

const recess = "Rounding up the witnesses…"

test "Cases stays where it's been scrolled to, when a case finishes loading behind it" {
  set_time_limit(120s)
  tab = large_phone.start_loading("high-1")
  tab.click("Cases")
  tab.focus(entry("Petty Sessions"))
  place = tab.bounding_box(entry("Petty Sessions"))
  expect tab.count(css(".recess"), showing: recess) == 1

  wait(1s)
  expect tab.count(css(".board")) == 1 and tab.bounding_box(entry("Petty Sessions")) == place
  expect tab.is_focused(entry("Petty Sessions"))
  Pointer.finger.press(tab, middle(place))
  expect tab.address().starts_with("/?case=petty-")
}

// All that a player has put in place: the focus, and how far each thing on show has been scrolled.
fn surroundings(tab: BrowserTab) -> (Text, List<BoundingBox>) {
  has_dialog = tab.count(css("dialog")) > 0
  (tab.name_of(css(":focus")), if has_dialog { tab.bounding_boxes(css("dialog li")) } else { [] })
}

test "wherever the focus and the scrolling have been put, they stay there when a case is ready" {
  set_time_limit(120s)
  (button, keys) = each(
    ("Cases", ""),
    ("How to play", ""),
    ("Cases", "enter" + " tab".repeat(9)),
    ("How to play", "enter"),
  )

  tab = large_phone.start_loading("petty-1")
  tab.focus(button)
  for key in keys.words() { tab.press(key) }
  if keys != "" { tab.scroll_by(css("dialog"), 0.0, 200.0) }
  before = surroundings(tab)
  expect tab.count(css(".recess"), showing: recess) == 1

  wait(1s)
  expect tab.count(css(".board")) == 1 and tab.count(css(":focus")) == 1
  expect surroundings(tab) == before

  // Closing a dialog gives the focus back, and the case's shortcuts work from there.
  tab.press("escape")
  expect tab.is_focused(button)
  tab.press("h")
  expect tab.count(css(".advice")) == 1
}

test "a dialog stays as it is when Back changes the case behind it" {
  tab = large_phone.open("1")
  choose_case(tab, "Coleslaw")
  tab.press_in(each("Cases", "How to play"), "enter")
  tab.scroll_by(css("dialog"), 0.0, 200.0)
  before = surroundings(tab)
  tab.back()
  expect tab.address() == "/?case=1" and surroundings(tab) == before
}
