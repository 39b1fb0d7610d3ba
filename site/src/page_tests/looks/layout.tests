import test_tabs { css, open_tab }
import ../../cases/answers { first_answer }
import ../helpers/player { plot, trample, witness }

with test_tabs

test "the largest garden and the longest name fit a small phone" {
  tab = open_tab("/?case=11")
  tab.resize(340, 700)
  tab.click(witness("Dulcie"))
  expect not tab.overflows_horizontally(css("html"))
    and not tab.overflows_horizontally(css(".stand"))
}

test "the verdict is brought into view on a phone" {
  tab = open_tab("/")
  tab.resize(390, 720)
  trample(tab, first_answer)
  tab.click("Rest your case")
  verdict = tab.bounding_box(css(".verdict"))
  expect 0.0 < verdict.y and verdict.y + verdict.height < 720.0
}

test "each witness stands in line with what they see, and each button lies over its bed" {
  tab = open_tab("/")
  (ada, clara) = (tab.bounding_box(witness("Ada")), tab.bounding_box(witness("Clara")))
  for bed in [tab.bounding_box(plot("C2")), tab.bounding_box(css(".bed", text: "C2"))] {
    expect (ada.y + ada.height / 2.0 - bed.y - bed.height / 2.0).abs() < 2.0
    expect (clara.x + clara.width / 2.0 - bed.x - bed.width / 2.0).abs() < 2.0
  }
}

test "the signs on the fence show how each witness looks" {
  tab = open_tab("/?case=5")

  // Bess looks southeast from the top left corner, and Bert southwest from above E1.
  expect tab.count(css(".gaze.family-bramble [transform='translate(-10 -10) rotate(135)']")) == 1
  expect tab.count(css(".gaze.family-bramble [transform='translate(410 -10) rotate(225)']")) == 1

  // Bridie has a lantern below E5.
  expect tab.count(css(".gaze.family-bramble [transform='translate(450 510)'] circle")) == 1
}

test "each animal and its gate's tag are beside the plot that would convict it" {
  tab = open_tab("/")
  expect tab.attribute(css(".gate", text: "sty"), "transform") == "translate(410 350)"
  expect tab.attribute(css(".gate", text: "shed"), "transform") == "translate(410 150)"
  expect tab.count(css("[transform='translate(482 350)'] .pig")) == 1
  expect tab.count(css("[transform='translate(482 150)'] .goat")) == 1
}

test "random use never breaks the page" {
  set_time_limit(120s)
  open_tab("/").run_random_steps(60)
}

test "random use never breaks the page under a supposition" {
  set_time_limit(120s)
  tab = open_tab("/?case=12")
  tab.click("Ask for a hint")
  tab.click("Show me")
  tab.run_random_steps(40)
}
