// Shading changes what the court says, and so the page's length, but never moves the garden.
import test_tabs { css }
import ../helpers/player { plot, trample, trampled }
import ../helpers/pointer { Place, Pointer, middle, scroll }
import ../helpers/screens { Screen }

with test_tabs

test "a stroke that dismisses a hint stays on its row, at the bottom of a wide page" {
  set_time_limit(120s)
  (pointer, width) = each((Pointer.mouse, 1920), (Pointer.finger, 1366))
  tab = Screen { width, height: 950 }.open("12")
  tab.click("Ask for a hint")
  scroll(tab, 2000.0)
  garden = tab.bounding_box(css(".board"))
  (from, to) = (middle(tab.bounding_box(plot("C3"))), middle(tab.bounding_box(plot("F3"))))
  is_slip = each(false, true)

  pointer.down(tab, from)
  pointer.move(tab, if is_slip { Place { ..from, x: from.x + 1.0 } } else { to })
  pointer.up(tab)
  expect trampled(tab) == if is_slip { "C3" } else { "C3 D3 E3 F3" }
  expect tab.bounding_box(css(".board")) == garden
}

test "rubbing out a plot withdraws an objection, and leaves the garden where it was" {
  tab = Screen { width: 1920, height: 950 }.open("12")
  trample(tab, "A6 A7 B6 B7 G6 G7")
  scroll(tab, 2000.0)
  garden = tab.bounding_box(css(".board"))
  trample(tab, "G7")
  expect trampled(tab) == "A6 B6 G6 A7 B7" and tab.bounding_box(css(".board")) == garden
}

// There are windows that the page overflows, that it just about fills, and that it falls short of,
// and some that are too low for the garden. phone.tests has the upright phones.
test "in any window, scrolled anywhere, the garden stays put as the court says more or less" {
  set_time_limit(240s)
  (id, width, height) = each(
    ("12", 1920, 1200),
    ("12", 1920, 950),
    ("1", 1440, 900),
    ("12", 860, 700),
    ("12", 932, 430),
    ("1", 800, 1200),
    ("12", 750, 340),
  )

  tab = Screen { width, height }.open(id)
  (sty, shed) = (css(".plots [aria-label*='the sty']"), css(".plots [aria-label*='the shed']"))
  for scrolled in [30.0, 200.0, 3000.0] {
    tab.press("h")

    // These dismiss the hint, raise an objection, withdraw it, and leave the garden blank.
    for (gate, objections) in [(sty, 0), (shed, 1), (shed, 0), (sty, 0)] {
      tab.focus(gate)
      scroll(tab, -3000.0)
      scroll(tab, scrolled)
      garden = tab.bounding_box(css(".board"))
      tab.press("t")
      expect tab.count(css(".advice")) == 0 and tab.count(css(".objection")) == objections
      if garden.y + garden.height > 0.0 { expect tab.bounding_box(css(".board")) == garden }
    }
  }
}
