// The list of cases, with its stamps and its adjourned cases.
import test_tabs { css, open_tab, wait }
import ../../cases/answers { answer_to, first_answer }
import ../helpers/case_list { choose_case, entry, listed }
import ../helpers/player { follow_hint, spare, trample, witness }

with test_tabs

test "the casebook stamps each verdict, and stars those reached without a hint" {
  tab = open_tab("/")
  trample(tab, first_answer)
  tab.click("Rest your case")
  tab.click("Next case")
  tab.click("Ask for a hint")
  trample(tab, answer_to("2"))
  tab.click("Rest your case")
  tab.click("Next case")
  trample(tab, "A1")

  tab.click("Cases")
  expect tab.texts(css(".closed"))[0].starts_with("2 of 12 cases closed.")
  expect tab.texts(css(".cases li"))[..4].map(it => it.lower_ascii()) == [
    "the vicar’s savoys no. 1 not guilty ★",
    "a matter of coleslaw no. 2 guilty",
    "the miller’s midnight no. 3 begun",
    "sidelong glances no. 4",
  ]
}

test "choosing from the list opens a case, and Back returns to the last" {
  tab = open_tab("/")
  choose_case(tab, "Today’s case")
  wait(1s)
  expect tab.address() == "/?case=2027-03-01" and tab.count(css("dialog")) == 0

  choose_case(tab, "Quarter Sessions")
  wait(1s)
  expect tab.has_text(css("h1"), "Quarter Sessions") and tab.count(css(".bed, .tree")) == 36
  tab.back()
  wait(1s)
  expect tab.count(css(".bed, .tree")) == 25
}

test "a fresh case that's left unfinished can be found again" {
  tab = open_tab("/?case=petty-9")
  wait(1s)
  follow_hint(tab)
  tab.visit("/?case=2")
  tab.click("Ask for a hint")
  tab.click("Cases")
  expect tab.texts(css(".adjourned b")) == ["Petty Sessions, No. 9"]
  tab.click(css(".adjourned a"))
  wait(1s)
  expect tab.count(css(".board .mark-mistaken")) == 1
}

test "starting over drops a case from Adjourned, and undo or a new move lists it again" {
  tab = open_tab("/?case=petty-1")
  wait(1s)
  trample(tab, "A1")
  expect listed(tab, css(".adjourned li")) == ["petty sessions, no. 1 begun"]
  tab.click("Start over")
  expect listed(tab, css(".adjourned")) == []
  match each("undo", "spare", "mark") {
    "undo" => tab.click("Undo")
    "spare" => spare(tab, "A1")
    else => tab.double_click(witness("Ada"))
  }

  expect listed(tab, css(".adjourned li")) == ["petty sessions, no. 1 begun"]
}

test "a case with nothing shaded or marked isn't labeled as begun, but a win keeps its stamp" {
  tab = open_tab("/")
  trample(tab, first_answer)
  tab.click("Rest your case")
  tab.click("Start over")
  expect listed(tab, entry("Savoys")) == ["the vicar’s savoys no. 1 not guilty ★"]

  tab.visit("/?case=2")
  tab.click("Ask for a hint")
  expect listed(tab, entry("Coleslaw")) == ["a matter of coleslaw no. 2"]
  tab.click("Follow the hint")
  expect listed(tab, entry("Coleslaw")) == ["a matter of coleslaw no. 2 begun"]
  tab.click("Start over")
  expect listed(tab, entry("Coleslaw")) == ["a matter of coleslaw no. 2"]
}
