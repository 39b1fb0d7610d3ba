// Where the page explains its rules.
import test_tabs { css, open_tab }
import ../../cases/answers { first_answer }
import ../helpers/player { trample }

with test_tabs

test "a newcomer is told the rules beside the garden, until they've won a case" {
  tab = open_tab("/")
  expect tab.count(css(".primer")) == 1
  trample(tab, first_answer)
  tab.click("Rest your case")
  tab.click("Next case")
  expect tab.count(css(".primer")) == 0
}

test "How to play and case 8's lesson explain the pencil, by its buttons' names" {
  tab = open_tab("/?case=8")
  words = ["Suppose reliable", "Suppose mistaken", "in pencil", "Withdraw", "Keep", "Conclude"]
  expect words.all(it => tab.has_text(css(".speech"), it))
  tab.click("How to play")
  expect words.all(it => tab.has_text(css("dialog"), it)) and tab.has_text(css("dialog"), "Show me")
}
