import test_tabs { css, open_tab, wait }
import ./player { first_answer, spared, trample, trampled }

with test_tabs

fn entry(title: Str) -> Text { css(".cases a", showing: title) }

test "the casebook stamps each verdict, and stars those reached without a hint" {
  tab = open_tab("/")
  trample(tab, first_answer)
  tab.click("Rest your case")
  tab.click("Next case")
  tab.click("Ask for a hint")
  trample(tab, "C1 C2 D2 B3 C3 D3 C4")
  tab.click("Rest your case")
  tab.click("Next case")
  trample(tab, "A1")

  tab.click("Cases")
  expect tab.texts(css(".closed"))[0].starts_with("2 of 12 cases closed.")
  expect tab.texts(css(".cases li"))[..4].map(it => it.lower_ascii()) == [
    "the vicar’s savoys no. 1 not guilty ★",
    "a matter of coleslaw no. 2 guilty",
    "the miller’s midnight no. 3 begun",
    "sidelong glances no. 4",
  ]
}

test "choosing from the list opens a case, and Back returns to the last" {
  tab = open_tab("/")
  tab.click("Cases")
  tab.click(entry("Today’s case"))
  wait(1s)
  expect tab.address() == "/?case=2027-03-01" and tab.count(css("dialog")) == 0

  tab.click("Cases")
  tab.click(entry("Quarter Sessions"))
  wait(1s)
  expect tab.has_text(css("h1"), "Quarter Sessions") and tab.count(css(".bed, .tree")) == 36
  tab.back()
  wait(1s)
  expect tab.count(css(".bed, .tree")) == 25
}

test "a fresh case that's left unfinished can be found again" {
  tab = open_tab("/?case=petty-9")
  wait(1s)
  tab.click("Ask for a hint")
  tab.click("Follow the hint")
  tab.visit("/?case=2")
  tab.click("Ask for a hint")
  tab.click("Cases")
  expect tab.texts(css(".adjourned b")) == ["Petty Sessions, No. 9"]
  tab.click(css(".adjourned a"))
  wait(1s)
  expect tab.count(css(".board .mark-mistaken")) == 1
}

test "the shortcuts work with nothing focused, but not behind a dialog" {
  tab = open_tab("/")
  tab.press("b")
  trample(tab, "A1 B1")
  tab.press("ctrl+z")
  expect spared(tab) == "A1"

  tab.click("How to play")
  tab.press("ctrl+z")
  tab.press("escape")
  expect spared(tab) == "A1"
  tab.press("ctrl+shift+z")
  expect spared(tab) == "A1 B1"

  for _ in 0..6 { tab.press("h") }
  expect trampled(tab) == "C1 C2 C3 C4"
}

test "a newcomer is told the rules beside the garden, until they've won a case" {
  tab = open_tab("/")
  expect tab.count(css(".primer")) == 1
  trample(tab, first_answer)
  tab.click("Rest your case")
  tab.click("Next case")
  expect tab.count(css(".primer")) == 0
}
