// Cross-examining a witness in pencil.
import test_tabs { BrowserTab, css, open_tab }
import ../../cases/answers { first_answer }
import ../helpers/case_list { stamps }
import ../helpers/player { cross_examination, notes, plot, spare, suppose, trample, witness }

with test_tabs

const no_rule_is_broken =
  "No rule is broken so far. New shading and marks go in pencil, and your ink is locked."

const nobody_to_suppose = "Call an unmarked witness to cross-examine them in pencil."

fn in_pencil(names: Str, state: Str) -> Text {
  names.words().list().map(it => "{it} {state} in pencil").join(", ")
}

fn offers_to_suppose(tab: BrowserTab) -> Bool { tab.count(css("button"), showing: "Suppose") == 2 }

test "a supposition that breaks a rule is concluded, and one Undo brings it back" {
  tab = open_tab("/?case=12")
  expect not offers_to_suppose(tab)
  tab.click(witness("Bess"))
  expect offers_to_suppose(tab)
  tab.click("Suppose reliable")
  trample(tab, "C1 C2 C3 C4 C5 C6 C7")
  expect cross_examination(tab) == ["Supposing that Bess Bramble is reliable.", no_rule_is_broken]
  expect tab.is_disabled("Conclude")

  trample(tab, "F1")
  broken: List<Text> = [
    "Supposing that Bess Bramble is reliable.",
    "That breaks a rule: Gert and Gus Gosling can’t both have miscounted.",
  ]

  expect cross_examination(tab) == broken
  expect tab.texts(css(".objection")) == ["Gert and Gus Gosling can’t both have miscounted."]
  tab.click("Conclude")
  expect notes(tab) == "Bess mistaken" and cross_examination(tab) == [nobody_to_suppose]
  tab.click("Undo")
  expect cross_examination(tab) == broken
  expect notes(tab) == "{in_pencil("C1 F1 C2 C3 C4 C5 C6 C7", "trampled")}, Bess reliable in pencil"
}

test "ink is locked under a supposition, which outlasts a reload, and Withdraw leaves just the ink" {
  tab = open_tab("/")
  trample(tab, "C1 C2")
  spare(tab, "A1")
  tab.click(witness("Clara"))
  tab.click("Mistaken")
  expect not offers_to_suppose(tab)

  suppose(tab, "Ada", "reliable")
  tab.click("Spared")
  tab.hover(plot("A2"))
  tab.pointer_down()
  tab.point_at(plot("D2"), 20.0, 20.0)
  tab.pointer_up()
  pencilled = "A1 spared, C1 trampled, {in_pencil("A2 B2", "spared")}, C2 trampled, D2 spared in pencil, Ada reliable in pencil, Clara mistaken"
  expect notes(tab) == pencilled
  expect tab.texts(css(".in-view"))
    == ["Of 4 plots in view, you have 1 trampled and 0 undecided. That matches."]

  tab.click(plot("C1"))
  for name in ["Clara", "Ada"] {
    for _ in 0..2 { tab.click(witness(name)) }
    expect tab.is_disabled("Reliable") and tab.is_disabled("Mistaken")
  }

  tab.click(witness("Alf"))
  expect notes(tab) == pencilled and not offers_to_suppose(tab) and tab.is_enabled("Reliable")
  said = cross_examination(tab)
  tab.reload()
  expect notes(tab) == pencilled and cross_examination(tab) == said
  tab.click("Withdraw")
  expect notes(tab) == "A1 spared, C1 trampled, C2 trampled, Clara mistaken"
}

test "marks break rules without an objection, and nobody is supposed while the ink breaks one" {
  tab = open_tab("/")
  suppose(tab, "Bess", "reliable")
  trample(tab, "C1")
  expect cross_examination(tab)[1]
    == "That breaks a rule: Bess Bramble is reliable, yet 0 couldn’t be right."
  expect tab.count(css(".objection")) == 0 and tab.count(css(".board .query")) == 1
  trample(tab, "C1")
  expect cross_examination(tab)[1] == no_rule_is_broken
  tab.click(witness("Bert"))
  tab.click("Reliable")
  expect cross_examination(tab)[1]
    == "That breaks a rule: One of the Brambles miscounted, yet they’d all be right."
  expect tab.count(css(".objection")) == 0 and tab.texts(css(".roll p"))[1] == "Brambles 0 suspects"

  tab.click("Withdraw")
  expect offers_to_suppose(tab)
  trample(tab, "A1 B1")
  expect tab.texts(css(".objection")) == ["Bess Bramble would be off by more than one."]
  for name in "Ada Alf Bess Bert Clara Cyril".words() {
    tab.click(witness(name))
    expect not offers_to_suppose(tab)
  }

  expect cross_examination(tab) == [
    "Nobody can be supposed while your notes break a rule: Bess Bramble would be off by more than one.",
  ]
}

test "Keep turns pencil to ink, and both it and Start over can be undone" {
  tab = open_tab("/")
  suppose(tab, "Ada", "mistaken")
  trample(tab, "C2 D2")
  tab.click("Keep")
  expect notes(tab) == "C2 trampled, D2 trampled, Ada mistaken"
  tab.click("Undo")
  open = (notes(tab), cross_examination(tab)[0])
  expect open.0 == "{in_pencil("C2 D2", "trampled")}, Ada mistaken in pencil"
  expect open.1 == "Supposing that Ada Appleby is mistaken."
  tab.click("Start over")
  expect notes(tab) == "" and offers_to_suppose(tab)
  tab.click("Undo")
  expect (notes(tab), cross_examination(tab)[0]) == open
}

test "an overruling leaves a supposition open, and a verdict ends it, with a star" {
  tab = open_tab("/")
  suppose(tab, "Ada", "reliable")
  trample(tab, "C1")
  tab.click("Rest your case")
  expect tab.texts(css(".speech :is(h2, p)"))[..2]
    == ["Overruled!", "Bess and Bert Bramble can’t both have miscounted."]
  expect cross_examination(tab) == ["Supposing that Ada Appleby is reliable.", no_rule_is_broken]
  expect tab.is_disabled("Conclude")

  trample(tab, "C2 D2 C3 D3 C4")
  expect cross_examination(tab)[1]
    == "That breaks a rule: Ada Appleby is reliable, yet 1 couldn’t be right."
  tab.click("Rest your case")
  expect tab.texts(css(".verdict")) == ["Not guilty! The trail leads to the goat shed."]
  expect not notes(tab).contains("pencil") and cross_examination(tab) == []
  expect tab.name_of(witness("Ada")) == "Ada Appleby says 1, mistaken"
  expect stamps(tab) == ["not guilty ★"]
}

test "pencil is drawn in other shapes than ink, and joins up with it, until it's kept" {
  tab = open_tab("/")
  trample(tab, "C1")
  spare(tab, "A1")
  for _ in 0..3 { tab.click(witness("Clara")) }
  suppose(tab, "Ada", "reliable")
  trample(tab, "C2")
  spare(tab, "A2")
  expect tab.texts(css(".bed.pencil")) == ["A2", "C2"] and tab.count(css(".paper")) == 2
  expect tab.attribute(css(".mud"), "d") == "M250 50h0"
  expect tab.attribute(css(".hatching"), "d") == "M250 50h0M250 50v100M250 150h0"
  for place in [".board", ".roll", ".stand"] {
    expect tab.texts(css("{place} .person:has(.slip) .count")) == ["1"]
  }

  expect tab.attribute("Reliable", "aria-description") == "in pencil"
  tab.click("Keep")
  expect tab.count(css(".pencil, .paper, .hatching, .slip")) == 0
  expect tab.attribute(css(".mud"), "d") == "M250 50h0M250 50v100M250 150h0"
}

test "Show me pencils in a hint's argument, in place of any supposition, and leaves its words" {
  tab = open_tab("/?case=12")
  if each(false, true) {
    suppose(tab, "Dot", "mistaken")
    trample(tab, "A7")
  }

  before = notes(tab)
  tab.click("Ask for a hint")
  advice = tab.texts(css(".advice"))
  for _ in 0..2 { tab.click("Show me") }
  expect notes(tab)
    == [
      in_pencil("C1 F1 C2 F2 C3 F3 C4 F4 C5 F5 C6 C7", "trampled"),
      in_pencil("Ada Alf", "reliable"),
      in_pencil("Agnes", "mistaken"),
      in_pencil("Bess", "reliable"),
    ].join(", ")

  expect tab.texts(css(".advice")) == advice
  expect cross_examination(tab)[0] == "Supposing that Bess Bramble is reliable."
  expect advice[0].contains(cross_examination(tab)[1])

  tab.click(each("Conclude", "Follow the hint"))
  expect notes(tab) == "Bess mistaken" and cross_examination(tab).size == 1
  for _ in 0..2 { tab.click("Undo") }
  expect notes(tab) == before
}

test "a hint looks only at the ink, and following it withdraws the supposition in the same step" {
  tab = open_tab("/")
  suppose(tab, "Alf", "mistaken")
  trample(tab, "A1")
  tab.click("Ask for a hint")
  expect tab.texts(css(".advice"))
    == ["Clara Cobb says 5, but can see only 4 plots. So Clara is mistaken."]
  expect not tab.is_visible("Show me")
  expect notes(tab) == "A1 trampled in pencil, Alf mistaken in pencil"
  tab.click("Follow the hint")
  expect notes(tab) == "Clara mistaken"
  tab.click("Undo")
  expect notes(tab) == "A1 trampled in pencil, Alf mistaken in pencil"

  tab.click("Withdraw")
  trample(tab, first_answer)
  tab.click("Rest your case")
  expect stamps(tab) == ["not guilty"]
}
