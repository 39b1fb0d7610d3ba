// What the page tests share: ways to play, and to read the garden back.
import test_tabs { BrowserTab, css }

// The button for a plot such as "C2".
pub fn plot(name: Str) -> Text { css(".plots [aria-label^='{name}']") }

pub fn trample(tab: BrowserTab, names: Str) {
  for name in names.words() { tab.click(plot(name)) }
}

pub fn spare(tab: BrowserTab, names: Str) {
  for name in names.words() { tab.right_click(plot(name)) }
}

// These two read the drawing, and not the buttons that lie over it.
pub fn trampled(tab: BrowserTab) -> Text { tab.texts(css(".bed-trampled")).join(" ") }
pub fn spared(tab: BrowserTab) -> Text { tab.texts(css(".bed-spared")).join(" ") }
