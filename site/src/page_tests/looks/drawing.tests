// Where the beds, the witnesses and the animals are drawn.
import test_tabs { css, open_tab }
import ../helpers/player { plot, witness }

with test_tabs

test "each witness stands in line with what they see, and each button lies over its bed" {
  tab = open_tab("/")
  (ada, clara) = (tab.bounding_box(witness("Ada")), tab.bounding_box(witness("Clara")))
  for bed in [tab.bounding_box(plot("C2")), tab.bounding_box(css(".bed", text: "C2"))] {
    expect (ada.y + ada.height / 2.0 - bed.y - bed.height / 2.0).abs() < 2.0
    expect (clara.x + clara.width / 2.0 - bed.x - bed.width / 2.0).abs() < 2.0
  }
}

test "each animal and its gate's tag are beside the plot that would convict it" {
  tab = open_tab("/")
  expect tab.attribute(css(".gate", text: "sty"), "transform") == "translate(410 350)"
  expect tab.attribute(css(".gate", text: "shed"), "transform") == "translate(410 150)"
  expect tab.count(css("[transform='translate(482 350)'] .pig")) == 1
  expect tab.count(css("[transform='translate(482 150)'] .goat")) == 1
}

test "the first case is drawn with its beds, its tree and its witnesses' counts" {
  tab = open_tab("/")
  expect tab.count(css(".bed")) == 15 and tab.count(css(".tree")) == 1
  expect tab.texts(css(".board .count")) == ["1", "0", "0", "1", "5", "2"]
}
