// What the court says has to be seen on a phone, where it's below the garden.
import test_tabs { BoundingBox, BrowserTab, css, open_tab }
import ./player { plot, trample }

with test_tabs

data Phone { width: Int, height: Int }

const large = Phone { width: 390, height: 750 }
const small = Phone { width: 360, height: 740 }

fn Phone.open(self, id: Str) -> BrowserTab {
  tab = open_tab("/?case={id}")
  tab.resize(@width, @height)
  tab
}

fn Phone.shows(self, box: BoundingBox) -> Bool {
  box.y >= 0.0 and box.y + box.height <= F64(@height)
}

test "asking for a hint brings its words on screen" {
  (phone, id, first_line, last_line) = each(
    (large, "1", "Clara Cobb says 5, but can see only 4 plots.", "So Clara is mistaken."),
    (small, "12", "Suppose that Bess Bramble is reliable.", "So Bess is mistaken."),
  )

  tab = phone.open(id)
  tab.click("Ask for a hint")
  advice = tab.texts(css(".advice"))[0]
  expect advice.starts_with(first_line) and advice.ends_with(last_line)
  expect phone.shows(tab.bounding_box(css(".advice")))
}

test "an objection is read beside the garden, which stays where it is and can all be pressed" {
  tab = large.open("11")
  trample(tab, "B1")
  before = tab.bounding_box(plot("B2"))
  trample(tab, "B2")
  words = css("p", showing: "Clara Cobb would be off by more than one.")
  expect tab.bounding_boxes(words).any(it => large.shows(it))

  // Pointing at a plot fails if something covers it.
  for label in tab.texts(css(".bed")) { tab.point_at(plot(label), 15.0, 15.0) }
  expect tab.bounding_box(plot("B2")) == before
}
