// Calling witnesses to the stand, and marking them.
import test_tabs { css, open_tab }
import ../helpers/player { highlighted, plot, spare, trample, witness }

with test_tabs

test "a witness who is called testifies, and their view stays lit while plots are shaded" {
  tab = open_tab("/")
  tab.click(witness("Ada"))
  expect tab.has_text(css(".statement"), "From A2 to D2 I saw 1 trampled plot.")
  trample(tab, "C2 C3")
  spare(tab, "A2")
  expect highlighted(tab, "seen") == "A2 B2 C2 D2"
  expect tab.texts(css(".in-view")) == ["Of 4 plots in view, you have 1 trampled and 2 undecided."]

  tab.hover(witness("Cyril"))
  expect highlighted(tab, "seen") == "D1 D2 D3 D4"
}

test "pointing at a plot picks out those who can see it" {
  tab = open_tab("/")
  tab.hover(plot("C2"))
  expect tab.texts(css(".board .watching .count")) == ["1", "5"]
}

test "further presses go round the marks, and the roll adds them up" {
  tab = open_tab("/")
  for (mark, roll) in [
    ("unmarked", "2 suspects"), ("reliable", "1 suspect"), ("mistaken", "1 named"),
    ("unmarked", "2 suspects"),
  ] {
    tab.click(witness("Clara"))
    expect tab.name_of(witness("Clara")) == "Clara Cobb says 5, {mark}"
    expect tab.texts(css(".roll p"))
      == ["Applebys 2 suspects", "Brambles 2 suspects", "Cobbs {roll}"]
  }
}

test "the stand's buttons set and clear a mark, and a mark can be undone" {
  tab = open_tab("/")
  tab.click(css(".roll [aria-label^='Bert']"))
  tab.click("Mistaken")
  expect tab.name_of(witness("Bert")) == "Bert Bramble says 1, mistaken"
  tab.click("Mistaken")
  expect tab.name_of(witness("Bert")) == "Bert Bramble says 1, unmarked"
  tab.click("Undo")
  expect tab.name_of(witness("Bert")) == "Bert Bramble says 1, mistaken"
}

test "the stand says whether a mismatch can be the household's one mistake" {
  tab = open_tab("/")
  tab.click(witness("Ada"))
  trample(tab, "C2 D2")
  expect tab.texts(css(".in-view b"))
    == ["That’s off, but no single count rules it out as the Applebys’ one mistake."]
  trample(tab, "A3")
  expect tab.texts(css(".in-view b")) == ["That’s off, and it can’t be the Applebys’ one mistake."]
  spare(tab, "A2 B2 C2")
  expect tab.texts(css(".in-view b")) == ["That matches."]
  tab.click("Mistaken")
  expect tab.texts(css(".in-view b")) == ["That matches. Your mark disagrees."]
}

// It can't be Ada's mistake, since Alf would then need D5 spared and Agnes would need it trampled.
test "the stand promises no more than the judge finds, taking each view by itself" {
  tab = open_tab("/?case=4")
  trample(tab, "B1")
  spare(tab, "D2")
  tab.click(witness("Ada"))
  expect tab.count(css(".objection")) == 0
  expect tab.texts(css(".in-view")) == [
    "Of 2 plots in view, you have 1 trampled and 1 undecided. That’s off, but no single count rules it out as the Applebys’ one mistake.",
  ]
}

test "a witness with a lantern says so, and lights the beds around a tree" {
  tab = open_tab("/?case=12")
  tab.click(witness("Fred"))
  expect tab.has_text(css(".statement"), "By my lantern I saw 0 trampled plots.")
  expect highlighted(tab, "seen") == "A5 A6 A7 B6 B7"
}

test "a witness who is called by a key has their view lit, though the mouse rests on another" {
  tab = open_tab("/")
  tab.hover(witness("Cyril"))
  tab.press_in(witness("Ada"), "enter")
  expect tab.texts(css(".stand h2")) == ["Ada Appleby"]
  expect highlighted(tab, "seen") == "A2 B2 C2 D2"
}
