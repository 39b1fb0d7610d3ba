// Ways to play a case, and to read the garden back.
import test_tabs { BrowserTab, css, wait }
import ../../cases/answers { answer_to }

// The button for a plot such as "C2".
pub fn plot(name: Str) -> Text { css(".plots [aria-label^='{name}']") }

// This loads the page again, and waits until the case is ready to play.
pub fn open_case(tab: BrowserTab, id: Str) {
  tab.visit("/?case={id}")
  wait(1s)
}

pub fn trample(tab: BrowserTab, names: Str) {
  for name in names.words() { tab.click(plot(name)) }
}

// As with a click, this rubs out a plot that's trampled already.
pub fn trample_by_key(tab: BrowserTab, names: Str) {
  for name in names.words() { tab.press_in(plot(name), "t") }
}

pub fn spare(tab: BrowserTab, names: Str) {
  for name in names.words() { tab.right_click(plot(name)) }
}

// Asks for a hint, follows it, and gives its words.
pub fn follow_hint(tab: BrowserTab) -> ignorable Text {
  tab.click("Ask for a hint")
  advice = tab.texts(css(".advice")).join("")
  tab.click("Follow the hint")
  advice
}

// Tramples these plots, and rests the case, which has to bring a verdict.
pub fn rest_on(tab: BrowserTab, plots: Str) {
  trample_by_key(tab, plots)
  tab.click("Rest your case")
  expect tab.count(css(".verdict")) == 1
}

pub fn win(tab: BrowserTab, id: Str, with_hint: Bool = false) {
  open_case(tab, id)
  if with_hint { tab.click("Ask for a hint") }
  rest_on(tab, answer_to(id))
}

// These two read the drawing, and not the buttons that lie over it.
pub fn trampled(tab: BrowserTab) -> Text { tab.texts(css(".bed-trampled")).join(" ") }
pub fn spared(tab: BrowserTab) -> Text { tab.texts(css(".bed-spared")).join(" ") }

pub fn witness(name: Str) -> Text { css(".board .witness[aria-label^='{name} ']") }

// The plots that have an outline for this purpose, found by where the outlines are drawn.
pub fn highlighted(tab: BrowserTab, purpose: Str) -> Text {
  var names = List<Text>()
  for nth in 1..=tab.count(css(".highlight-{purpose} rect")) {
    transform = tab.attribute(css(".highlight-{purpose} rect:nth-child({nth})"), "transform")
    for row in 0..7 {
      for column, letter in "ABCDEFG".bytes {
        if transform == "translate({column * 100 + 50} {row * 100 + 50})" {
          names.push("{Char(letter)}{row + 1}")
        }
      }
    }
  }

  names.sorted().join(" ")
}

pub fn suppose(tab: BrowserTab, name: Str, mark: Str) {
  tab.click(witness(name))
  tab.click("Suppose {mark}")
}

// All that's said about cross-examining, apart from the buttons.
pub fn cross_examination(tab: BrowserTab) -> List<Text> {
  tab.texts(css(".cross-examination :is(h2, p)"))
}

// Every plot and witness that has a note, by their labels, as in "C2 trampled, Ada reliable in
// pencil".
pub fn notes(tab: BrowserTab) -> Text {
  var found = List<Text>()
  for part in tab.screen().split('[') {
    label = part.cut(']').0.cut(':').0
    (subject, some(state)) = label.cut_text(", ") else continue
    note = "{subject.cut(' ').0} {state}"
    if ["trampled", "spared", "reliable", "mistaken"].any(it => state.starts_with(it))
        and not found.has(note) {
      found.push(note)
    }
  }

  found.join(", ")
}
