// Asking for hints, and following them.
import test_tabs { css, open_tab, wait }
import ../../cases/answers { first_answer }
import ../helpers/player { follow_hint, highlighted, trample, trampled, witness }

with test_tabs

test "the clerk explains each step, and the steps solve the case" {
  tab = open_tab("/")
  expect follow_hint(tab) == "Clara Cobb says 5, but can see only 4 plots. So Clara is mistaken."
  expect follow_hint(tab) == "Clara has made the Cobbs’ one mistake. So Cyril is reliable."
  expect follow_hint(tab)
    == "Clara Cobb’s 5 is off by one, and only 4 is possible. That takes every plot left in view. So C4, C3, C2 and C1 are trampled."
  expect follow_hint(tab)
    == "Bess Bramble says 0, but the view already has 1 trampled. So Bess is mistaken."
  while tab.count(css(".bed-undecided")) > 0 { follow_hint(tab) }
  expect trampled(tab) == first_answer

  tab.click("Ask for a hint")
  expect tab.texts(css(".advice")) == ["There’s nothing left to find. Rest your case."]
}

test "the clerk points out a wrong plot, and then a wrong mark" {
  tab = open_tab("/")
  tab.click(witness("Bert"))
  tab.click("Mistaken")
  trample(tab, "C1 B2")
  tab.click("Ask for a hint")
  expect highlighted(tab, "hinted") == "B2"
  tab.click("Follow the hint")
  expect trampled(tab) == "C1"
  expect follow_hint(tab) == "I’d look again at your mark on Bert Bramble."
  expect tab.name_of(witness("Bert")) == "Bert Bramble says 1, unmarked"
}

test "a hint changes nothing by itself, and goes once it's out of date" {
  tab = open_tab("/")
  tab.click("Ask for a hint")
  expect tab.is_disabled("Undo") and tab.texts(css(".board .hinted .name")) == ["Clara"]
  trample(tab, "A1")
  expect tab.count(css(".advice, .hinted")) == 0
}

test "a cross-examination is set out step by step" {
  tab = open_tab("/?case=12")
  for _ in 0..2 { follow_hint(tab) }
  tab.click("Ask for a hint")
  expect tab.texts(css(".advice p, .advice li")) == [
    "Suppose that Fern Foxglove is mistaken.",
    "Fern has made the Foxgloves’ one mistake. So Flo and Fred are reliable.",
    "Fred Foxglove is reliable, and says 0. So A5, A6, B6, A7 and B7 are spared.",
    "That breaks a rule: Flo Foxglove is reliable, yet 3 couldn’t be right. So Fern is reliable.",
  ]
}

test "where a right move leaves no short argument, the clerk gives a plot with no reason" {
  set_time_limit(120s)
  tab = open_tab("/?case=assizes-29")
  wait(1s)
  trample(tab, "A2")
  for _ in 0..3 { follow_hint(tab) }
  expect follow_hint(tab) == "Between ourselves, I went and looked. C1 is trampled."
  expect trampled(tab) == "B1 C1 A2 B2"
}
