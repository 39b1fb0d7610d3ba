// What the court says has to be seen on a phone, where it's below the garden.
import test_tabs { BrowserTab, css, open_tab }
import ../../cases/answers { first_answer }
import ../helpers/player { notes, plot, spare, trample, witness }
import ../helpers/pointer { scroll }
import ../helpers/screens { Screen, large_phone, small_phone }

with test_tabs

test "asking for a hint brings its words on screen" {
  (phone, id, first_line, last_line) = each(
    (large_phone, "1", "Clara Cobb says 5, but can see only 4 plots.", "So Clara is mistaken."),
    (small_phone, "12", "Suppose that Bess Bramble is reliable.", "So Bess is mistaken."),
  )

  tab = phone.open(id)
  tab.click("Ask for a hint")
  advice = tab.texts(css(".advice"))[0]
  expect advice.starts_with(first_line) and advice.ends_with(last_line)
  expect phone.shows(tab.bounding_box(css(".advice")))
}

test "an objection is read beside the garden, which stays where it is and can all be pressed" {
  tab = large_phone.open("11")
  trample(tab, "B1")
  before = tab.bounding_box(plot("B2"))
  trample(tab, "B2")
  words = css("p", showing: "Clara Cobb would be off by more than one.")
  expect tab.bounding_boxes(words).any(it => large_phone.shows(it))

  // Pointing at a plot fails if something covers it.
  for label in tab.texts(css(".bed")) { tab.point_at(plot(label), 15.0, 15.0) }
  expect tab.bounding_box(plot("B2")) == before
}

// The last of these phones is on its side, where a cross-examination doesn't fit.
test "however a hint is asked for, it shows from its first line, as far as it fits" {
  set_time_limit(120s)
  phone = each(large_phone, small_phone, Screen { width: 480, height: 220 })
  tab = phone.open(each("1", "12"))
  for scrolled in [-2000.0, 2000.0] {
    for is_by_key in [true, false] {
      scroll(tab, scrolled)
      if is_by_key { tab.press("h") } else { tab.click("Ask for a hint") }
      advice = tab.bounding_box(css(".advice"))
      heading = tab.bounding_box(css(".advising"))
      expect phone.shows(heading) and (phone.shows(advice) or heading.y < 20.0)
      tab.click("Follow the hint")
      tab.press("ctrl+z")
    }
  }
}

// These cases have the smallest garden, the largest, and the tallest heading.
test "wherever the garden is scrolled to, the first objection shows, and doesn't move or cover it" {
  set_time_limit(120s)
  phone = each(large_phone, small_phone)
  tab = phone.open(each("1", "12", "quarter-999999"))
  tab.press_in(css(".plots [aria-label*='by the sty']"), "t")
  tab.focus(css(".plots [aria-label*='by the shed']"))
  scroll(tab, -2000.0)
  for _ in 0..12 {
    garden = tab.bounding_box(css(".board"))
    if garden.y + garden.height < 0.0 { break }
    tab.press("t")
    words = tab.bounding_boxes(css("p", showing: tab.texts(css(".objection"))[0]))
    expect words.any(it => phone.shows(it)) and not words.any(it => it.overlaps(garden))
    expect tab.bounding_box(css(".board")) == garden
    tab.press("t")
    expect tab.bounding_box(css(".board")) == garden
    scroll(tab, 50.0)
  }
}

// A page that gets shorter pulls everything down, if it was scrolled near to its end.
test "the garden stays put when shading it dismisses a long hint, however little of it shows" {
  tab = each(large_phone, small_phone).open("12")
  tab.press_in(plot("B7"), "h")
  at_first = tab.bounding_box(css(".board"))
  scroll(tab, at_first.y + at_first.height - each(5.0, 100.0))
  garden = tab.bounding_box(css(".board"))
  tab.press("t")
  expect tab.count(css(".advice")) == 0 and tab.bounding_box(css(".board")) == garden
}

fn Screen.shows_garden_with(self, tab: BrowserTab, target: Str) -> Bool {
  @shows(tab.bounding_box(css(".board"))) and @shows(tab.bounding_box(target))
}

test "a witness is cross-examined with the whole garden on screen, and shading doesn't move it" {
  set_time_limit(120s)
  phone = each(large_phone, small_phone)
  tab = phone.open("12")
  tab.tap(witness("Bess"))
  expect phone.shows_garden_with(tab, css(".cross-examination"))
  tab.tap("Suppose reliable")
  garden = tab.bounding_box(css(".board"))
  for name in "C1 C2 C3 C4 C5 C6 C7 F1".words() {
    tab.tap(plot(name))
    expect tab.bounding_box(css(".board")) == garden
    expect phone.shows_garden_with(tab, css(".cross-examination"))
  }

  expect tab.has_text(css(".finding"), "That breaks a rule: Gert and Gus Gosling")
  for label in tab.texts(css(".bed")) { tab.point_at(plot(label), 15.0, 15.0) }
  tab.tap("Conclude")
  expect notes(tab) == "Bess mistaken" and tab.bounding_box(css(".board")) == garden
}

// The first of these has the tallest heading, and the second the longest name.
test "from anywhere on the page, supposing brings the garden and all its endings on screen" {
  set_time_limit(120s)
  phone = each(large_phone, small_phone)
  (id, name) = each(("quarter-999999", "Ada"), ("12", "Fern"))
  tab = phone.open(id)
  for place in [".board", ".roll"] {
    tab.press_in(css("{place} .witness[aria-label^='{name} ']"), "enter")
    tab.press_in("Suppose mistaken", "enter")
    expect phone.shows_garden_with(tab, css(".cross-examination"))
    tab.press("ctrl+z")
    tab.press_in(witness("Bess"), "enter")
    scroll(tab, 2000.0)
  }
}

test "Show me brings the garden on screen, with the supposition and the start of the hint" {
  phone = each(large_phone, small_phone)
  tab = phone.open("12")
  tab.click("Ask for a hint")
  expect phone.shows(tab.bounding_box("Show me"))
  tab.click("Show me")
  expect phone.shows_garden_with(tab, css(".cross-examination"))
  expect phone.shows(tab.bounding_box(css(".advice li:first-child")))
}

// A Foxglove's name makes the longest reason.
test "nothing below the garden moves as witnesses are called and marked, or as a rule breaks" {
  set_time_limit(120s)
  tab = each(large_phone, small_phone).open("12")
  height = tab.bounding_box(css(".cross-examination")).height
  for _ in 0..3 {
    tab.click(witness("Fern"))
    expect tab.bounding_box(css(".cross-examination")).height == height
  }

  spare(tab, "B7 C7 D7 E7 F7 D6 E6")
  expect tab.has_text(css(".notice"), "Fern Foxglove is mistaken, yet 0 couldn’t be off by one.")
  expect tab.bounding_box(css(".cross-examination")).height == height

  tab.click("Start over")
  tab.click("Suppose mistaken")
  open_height = tab.bounding_box(css(".cross-examination")).height
  spare(tab, "B7 C7 D7 E7 F7 D6 E6")
  expect tab.has_text(css(".finding"), "Fern Foxglove is mistaken, yet 0 couldn’t be off by one.")
  expect tab.bounding_box(css(".cross-examination")).height == open_height
}

test "the largest garden and the longest name fit a small phone" {
  tab = open_tab("/?case=11")
  tab.resize(340, 700)
  tab.click(witness("Dulcie"))
  expect not tab.overflows_horizontally(css("html"))
    and not tab.overflows_horizontally(css(".stand"))
}

test "the verdict is brought into view on a phone" {
  tab = open_tab("/")
  tab.resize(390, 720)
  trample(tab, first_answer)
  tab.click("Rest your case")
  verdict = tab.bounding_box(css(".verdict"))
  expect 0.0 < verdict.y and verdict.y + verdict.height < 720.0
}
