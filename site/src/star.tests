// A case that has had a hint never earns a star at its first win.
import json
import test_tabs { BrowserTab, css, open_tab, wait }
import ./play/archive { Archive, Win }
import ./player { first_answer, trample }

with test_tabs

const key = "pigs-day-in-court"

fn follow_a_hint(tab: BrowserTab) {
  tab.click("Ask for a hint")
  tab.click("Follow the hint")
}

// Shades the rest of case 1's answer, rests, and gives the stamp in the list of cases.
fn stamp_for_winning(tab: BrowserTab, plots: Str = first_answer) -> Text {
  trample(tab, plots)
  tab.click("Rest your case")
  tab.click("Cases")
  tab.texts(css(".cases .stamp")).join(", ").lower_ascii()
}

test "taking back a hint's move doesn't bring back the star" {
  tab = open_tab("/")
  follow_a_hint(tab)
  tab.click(each("Undo", "Start over"))
  if each(false, true) { tab.reload() }
  expect stamp_for_winning(tab) == "not guilty"
}

test "a case that's dropped from Adjourned still counts its hint" {
  tab = open_tab("/?case=petty-1")
  wait(1s)
  follow_a_hint(tab)
  tab.click("Start over")
  tab.click("Cases")
  expect tab.count(css(".adjourned")) == 0
  tab.reload()
  wait(1s)
  trample(tab, "A1 B1 C1 D1 A2 C2 A3 C3 D3 A4 B4")
  tab.click("Rest your case")
  expect tab.texts(css(".verdict")) == ["Guilty! The trail leads to the sty."]

  saved = json.decode<Archive>(tab.stored(:local, key) else panic("nothing was saved"))
  expect saved.win(:sitting(:petty, 1)) == Win { verdict: :guilty, was_unaided: false }
}
