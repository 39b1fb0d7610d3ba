// Resting a case, to a verdict or an overruling.
import test_tabs { css, open_tab }
import ../../cases/answers { first_answer }
import ../helpers/case_list { stamps }
import ../helpers/player { notes, spared, trample, trampled, witness }
import ../helpers/screens { large_phone }

with test_tabs

test "the right patch clears the pig, and shows who miscounted whatever the marks said" {
  tab = open_tab("/")
  tab.click(witness("Ada"))
  tab.click("Reliable")
  trample(tab, first_answer)
  expect tab.count(css(".verdict")) == 0
  tab.click("Rest your case")

  expect tab.texts(css(".verdict")) == ["Not guilty! The trail leads to the goat shed."]
  expect tab.texts(css(".miscounts"))
    == ["Ada said 1 for 2, Bess said 0 for 1, Clara said 5 for 4."]
  expect tab.texts(css(".board .mark-mistaken .count")) == ["1", "0", "5"]
  expect spared(tab) == "A1 B1 D1 A2 B2 A3 A4 B4 D4"
  expect tab.count(css(".board .pig-glad")) == 1 and tab.count(css(".board .goat-worried")) == 1

  // The prints begin on D2, heading west from the shed.
  expect tab.count(css(".hoofprints > g")) == 6
  expect tab.attribute(css(".hoofprints > g:first-child"), "transform")
    == "translate(350 150) rotate(270)"
}

test "a wrong patch is overruled with a reason, which goes at the next change" {
  tab = open_tab("/")
  trample(tab, "C1 C2 C3 C4 D2")
  tab.click("Rest your case")
  expect tab.is_visible("Overruled!") and tab.count(css(".verdict")) == 0
  expect tab.texts(css(".speech p")) == [
    "Clara and Cyril Cobb can’t both have miscounted.",
    "The court took your 10 undecided plots as spared.",
  ]
  expect tab.texts(css(".board .disputed .count")) == ["5", "2"]
  trample(tab, "D3")
  expect not tab.is_visible("Overruled!")
}

test "asking for a hint withdraws an overruling, and leaves nobody wrongly disputed" {
  tab = open_tab("/")
  trample(tab, "C1 C2 C3 C4 D2")
  tab.click("Rest your case")
  expect tab.texts(css(".board .disputed .count")) == ["5", "2"]
  tab.click("Ask for a hint")
  expect tab.count(css(".advice")) == 1 and not tab.is_visible("Overruled!")
  expect tab.texts(css(".disputed .count")) == []
}

test "a real contradiction is still marked once a hint has withdrawn the overruling" {
  tab = open_tab("/")
  trample(tab, "B1 C1 C2")
  tab.click("Rest your case")

  // The Applebys would all be right if the rest were spared, but Bess is two out whatever happens.
  expect tab.texts(css(".board .disputed .count")) == ["1", "0"]
  tab.click("Ask for a hint")
  expect tab.texts(css(".board .disputed .name")) == ["Bess"]
}

test "a closed case can't be changed until it's started over" {
  tab = open_tab("/")
  trample(tab, first_answer)
  tab.click("Rest your case")
  trample(tab, "A1 C1")
  tab.click(witness("Ada"))
  tab.click(witness("Ada"))
  expect trampled(tab) == first_answer and tab.is_disabled("Undo") and tab.is_disabled("Reliable")
  expect tab.name_of(witness("Ada")) == "Ada Appleby says 1, mistaken"

  tab.click("Start over")
  trample(tab, "A1")
  expect trampled(tab) == "A1" and tab.count(css(".verdict")) == 0
}

test "Enter twice leaves the verdict showing, and then Tab and Enter open the next case" {
  tab = large_phone.open("1")
  trample(tab, first_answer)
  tab.press_in("Rest your case", "enter")
  tab.press("enter")
  expect tab.texts(css(".verdict")) == ["Not guilty! The trail leads to the goat shed."]
  tab.press("tab")
  tab.press("enter")
  expect tab.texts(css("h1")) == ["2. A Matter of Coleslaw"]
}

test "however the case is rested, the ruling stays, and Tab goes to the motion beside it" {
  (patch, ruling, next) = each(
    (first_answer, "Not guilty! The trail leads to the goat shed.", "Next case"),
    ("C1", "Overruled!", "Ask for a hint"),
  )

  tab = open_tab("/")
  trample(tab, patch)
  match each("click", "double click", "enter", "space") {
    "click" => tab.click("Rest your case")
    "double click" => tab.double_click("Rest your case")
    key => {
      tab.focus("Rest your case")
      tab.key_down(key)
      for _ in 0..3 { tab.key_repeat(key) }
      tab.key_up(key)
      if each(false, true) { tab.press(key) }
    }
  }

  expect tab.texts(css(".speech h2")) == [ruling]
  tab.press("tab")
  expect tab.is_focused(next)
}

test "undoing Start over on a closed case brings back its notes, and it has to be rested again" {
  tab = open_tab("/")
  trample(tab, first_answer)
  tab.click("Rest your case")
  tab.click("Start over")
  tab.click("Undo")
  expect trampled(tab) == first_answer and spared(tab) == "A1 B1 D1 A2 B2 A3 A4 B4 D4"
  expect notes(tab).ends_with(
    "Ada mistaken, Alf reliable, Bess mistaken, Bert reliable, Clara mistaken, Cyril reliable"
  )

  expect tab.count(css(".verdict")) == 0
  expect stamps(tab) == ["not guilty ★"]
  tab.click("Rest your case")
  expect tab.texts(css(".verdict")) == ["Not guilty! The trail leads to the goat shed."]
}
