// A fresh case takes a while to make, and the player may be busy with something else by then.
import test_tabs { css, wait }
import ./player { entry, open_at }
import ./pointer { Pointer, middle }

with test_tabs

const recess = "Rounding up the witnesses…"

test "Cases stays where it's been scrolled to, when a case finishes loading behind it" {
  set_time_limit(120s)
  tab = open_at("high-1", 390, 750)
  tab.click("Cases")
  tab.focus(entry("Petty Sessions"))
  place = tab.bounding_box(entry("Petty Sessions"))
  expect tab.count(css(".recess"), showing: recess) == 1

  wait(1s)
  expect tab.count(css(".board")) == 1 and tab.bounding_box(entry("Petty Sessions")) == place
  expect tab.is_focused(entry("Petty Sessions"))
  Pointer.finger.press(tab, middle(place))
  expect tab.address().starts_with("/?case=petty-")
}
