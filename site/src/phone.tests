// What the court says has to be seen on a phone, where it's below the garden.
import test_tabs { BoundingBox, BrowserTab, css, open_tab, wait }
import ./player { plot, trample }

with test_tabs

data Phone { width: Int, height: Int }

const large = Phone { width: 390, height: 750 }
const small = Phone { width: 360, height: 740 }

fn Phone.open(self, id: Str) -> BrowserTab {
  tab = open_tab("/?case={id}")
  tab.resize(@width, @height)
  wait(1s)
  tab
}

fn Phone.shows(self, box: BoundingBox) -> Bool {
  box.y >= 0.0 and box.y + box.height <= F64(@height)
}

test "asking for a hint brings its words on screen" {
  (phone, id, first_line, last_line) = each(
    (large, "1", "Clara Cobb says 5, but can see only 4 plots.", "So Clara is mistaken."),
    (small, "12", "Suppose that Bess Bramble is reliable.", "So Bess is mistaken."),
  )

  tab = phone.open(id)
  tab.click("Ask for a hint")
  advice = tab.texts(css(".advice"))[0]
  expect advice.starts_with(first_line) and advice.ends_with(last_line)
  expect phone.shows(tab.bounding_box(css(".advice")))
}

test "an objection is read beside the garden, which stays where it is and can all be pressed" {
  tab = large.open("11")
  trample(tab, "B1")
  before = tab.bounding_box(plot("B2"))
  trample(tab, "B2")
  words = css("p", showing: "Clara Cobb would be off by more than one.")
  expect tab.bounding_boxes(words).any(it => large.shows(it))

  // Pointing at a plot fails if something covers it.
  for label in tab.texts(css(".bed")) { tab.point_at(plot(label), 15.0, 15.0) }
  expect tab.bounding_box(plot("B2")) == before
}

fn scroll(tab: BrowserTab, pixels: F64) { tab.scroll_by(css("main"), 0.0, pixels) }

// The last of these phones is on its side, where a cross-examination doesn't fit.
test "however a hint is asked for, it shows from its first line, as far as it fits" {
  set_time_limit(120s)
  phone = each(large, small, Phone { width: 480, height: 220 })
  tab = phone.open(each("1", "12"))
  for scrolled in [-2000.0, 2000.0] {
    for is_by_key in [true, false] {
      scroll(tab, scrolled)
      if is_by_key { tab.press("h") } else { tab.click("Ask for a hint") }
      advice = tab.bounding_box(css(".advice"))
      heading = tab.bounding_box(css(".advising"))
      expect phone.shows(heading) and (phone.shows(advice) or heading.y < 20.0)
      tab.click("Follow the hint")
      tab.press("ctrl+z")
    }
  }
}

// These cases have the smallest garden, the largest, and the tallest heading.
test "wherever the garden is scrolled to, the first objection shows, and doesn't move or cover it" {
  set_time_limit(120s)
  phone = each(large, small)
  tab = phone.open(each("1", "12", "quarter-999999"))
  tab.press_in(css(".plots [aria-label*='by the sty']"), "t")
  tab.focus(css(".plots [aria-label*='by the shed']"))
  scroll(tab, -2000.0)
  for _ in 0..12 {
    garden = tab.bounding_box(css(".board"))
    if garden.y + garden.height < 0.0 { break }
    tab.press("t")
    words = tab.bounding_boxes(css("p", showing: tab.texts(css(".objection"))[0]))
    expect words.any(it => phone.shows(it)) and not words.any(it => it.overlaps(garden))
    expect tab.bounding_box(css(".board")) == garden
    tab.press("t")
    expect tab.bounding_box(css(".board")) == garden
    scroll(tab, 50.0)
  }
}

// A page that gets shorter pulls everything down, if it was scrolled near to its end.
test "the garden stays put when shading it dismisses a long hint, however little of it shows" {
  tab = each(large, small).open("12")
  tab.press_in(plot("B7"), "h")
  at_first = tab.bounding_box(css(".board"))
  scroll(tab, at_first.y + at_first.height - each(5.0, 100.0))
  garden = tab.bounding_box(css(".board"))
  tab.press("t")
  expect tab.count(css(".advice")) == 0 and tab.bounding_box(css(".board")) == garden
}
