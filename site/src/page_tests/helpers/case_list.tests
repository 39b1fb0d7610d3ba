// Reads the list of cases, and chooses from it.
import test_tabs { BrowserTab, css }

pub fn entry(title: Str) -> Text { css(".cases a", showing: title) }

// This doesn't load the page again, so the tab keeps what it hasn't saved.
pub fn choose_case(tab: BrowserTab, title: Str) {
  tab.click("Cases")
  tab.click(entry(title))
}

// Opens the list, reads it, and closes it again.
fn read_cases(tab: BrowserTab, look: fn() -> List<Text>) -> List<Text> {
  tab.click("Cases")
  found = look()
  tab.press("escape")
  found
}

// These texts are in lower case, since a stamp is drawn in capitals.
pub fn listed(tab: BrowserTab, target: Str) -> List<Text> {
  read_cases(tab, () => tab.texts(target).map(it => it.lower_ascii()))
}

pub fn stamps(tab: BrowserTab) -> List<Text> { listed(tab, css(".cases .stamp")) }

pub fn adjourned(tab: BrowserTab) -> List<Text> {
  read_cases(tab, () => tab.texts(css(".adjourned b")))
}

pub fn tallies(tab: BrowserTab) -> List<Text> { read_cases(tab, () => tallies_on_show(tab)) }

// Each tally in a list that's open already, after its entry's title.
pub fn tallies_on_show(tab: BrowserTab) -> List<Text> {
  titles = tab.texts(css(".cases a:has(.tally) b"))
  lines = tab.texts(css(".cases .tally"))
  List.filled_by(lines.size, at => "{titles[at]} | {lines[at]}")
}
