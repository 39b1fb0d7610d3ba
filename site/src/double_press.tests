import test_tabs { css, wait }
import ./player { cross_examination, entry, first_answer, notes, open_at, plot, trample, trampled }
import ./pointer { Pointer, middle, scroll }

with test_tabs

test "a double click on a case opens it as it was, and quick clicks on its plots then all count" {
  set_time_limit(120s)
  tab = open_at("7", 1280, 800)
  trample(tab, "C3 D3")
  tab.visit("/?case=1")
  tab.click("Cases")
  wait(1s)
  Pointer.mouse.double_press(tab, middle(tab.bounding_box(entry("Four Large Families"))))
  expect tab.address() == "/?case=7" and notes(tab) == "C3 trampled, D3 trampled"
  if each(false, true) { tab.reload() }
  expect notes(tab) == "C3 trampled, D3 trampled"

  wait(1s)
  for name in ["A5", "B5", "C5"] {
    tab.click(plot(name))
    wait(150ms)
  }

  expect trampled(tab) == "C3 D3 A5 B5 C5"
}

test "a double tap on Suppose shades nothing, though it brings the garden under the finger" {
  tab = open_at("1", 390, 750)
  scroll(tab, 2000.0)
  tab.tap(css(".roll [aria-label^='Bess']"))
  wait(1s)
  Pointer.finger.double_press(tab, middle(tab.bounding_box("Suppose reliable")))
  expect notes(tab) == "Bess reliable in pencil"
  expect cross_examination(tab)[1].starts_with("No rule is broken")

  wait(1s)
  tab.tap(plot("A1"))
  expect notes(tab) == "A1 trampled in pencil, Bess reliable in pencil"
}

test "a double tap on Next case leaves that case unbegun" {
  tab = open_at("1", 390, 750)
  trample(tab, first_answer)
  tab.click("Rest your case")
  scroll(tab, middle(tab.bounding_box("Next case")).y - 300.0)
  wait(1s)
  Pointer.finger.double_press(tab, middle(tab.bounding_box("Next case")))
  expect tab.address() == "/?case=2" and notes(tab) == ""
  tab.click("Cases")
  expect tab.texts(entry("Coleslaw")) == ["A Matter of Coleslaw No. 2"]
}
