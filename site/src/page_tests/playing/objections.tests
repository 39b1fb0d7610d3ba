// What the judge objects to as the garden is shaded.
import test_tabs { BrowserTab, css, open_tab }
import ../helpers/player { highlighted, spare, trample, witness }

with test_tabs

fn objections(tab: BrowserTab) -> List<Text> { tab.texts(css(".objection")) }

test "a first mismatch only makes a witness sweat, and a second is objected to" {
  tab = open_tab("/")
  trample(tab, "C2 D2")
  expect objections(tab) == []
  expect tab.texts(css(".board .witness:has(.sweat) .count")) == ["1", "5"]

  trample(tab, "A3")
  expect objections(tab) == ["Ada and Alf Appleby can’t both have miscounted."]
  expect tab.texts(css(".board .disputed .count")) == ["1", "0"]
  tab.click("Undo")
  expect objections(tab) == [] and tab.count(css(".disputed")) == 0
}

test "a count that's off by two is objected to, as is a household with no mistake" {
  tab = open_tab("/")
  trample(tab, "B1 C1 C2")
  spare(tab, "A1 A2 A3 A4 B2")
  expect objections(tab) == ["Bess Bramble would be off by more than one."]
  spare(tab, "D2")
  expect objections(tab) == [
    "One of the Applebys miscounted, yet they’d all be right.",
    "Bess Bramble would be off by more than one.",
  ]
}

test "marks never turn a mismatch into an objection" {
  tab = open_tab("/")
  tab.click(witness("Alf"))
  tab.click("Mistaken")
  tab.click(witness("Ada"))
  tab.click("Reliable")
  trample(tab, "C2 D2")
  expect objections(tab) == []
  expect tab.texts(css(".board .witness:has(.query) .count")) == ["1"]
}

test "pieces that can't be joined are objected to, and pointed out" {
  tab = open_tab("/")
  trample(tab, "A3 C3")
  spare(tab, "A2")
  expect objections(tab) == []
  spare(tab, "B4")
  expect objections(tab) == ["The damage is one patch, yet A3 is cut off from C3."]
  expect highlighted(tab, "disputed") == "A3 C3"
}

test "the patch can't reach both gates, and an animal worries when it reaches theirs" {
  tab = open_tab("/")
  trample(tab, "D4")
  expect tab.count(css(".board .pig-worried")) == 1 and tab.count(css(".board .goat-calm")) == 1
  trample(tab, "D2")
  expect objections(tab) == ["The patch can’t reach both the sty and the shed."]
  expect highlighted(tab, "disputed") == "D2 D4"
}

test "the patch has to reach a gate, and no witness is blamed if it can't" {
  tab = open_tab("/")
  spare(tab, "D2 D4")
  expect objections(tab) == ["The patch has to reach the sty or the shed."]
  expect highlighted(tab, "disputed") == "D2 D4" and tab.count(css(".witness.disputed")) == 0
}
