import test_tabs { BrowserTab, css, wait }
import ../../cases/answers { first_answer }
import ../helpers/case_list { entry }
import ../helpers/player { cross_examination, notes, plot, trample, trampled, witness }
import ../helpers/pointer { Place, Pointer, middle, scroll }
import ../helpers/screens { Screen, desktop, large_phone }

with test_tabs

test "a double click on a case opens it as it was, and quick clicks on its plots then all count" {
  set_time_limit(120s)
  tab = desktop.open("7")
  trample(tab, "C3 D3")
  tab.visit("/?case=1")
  tab.click("Cases")
  wait(1s)
  Pointer.mouse.double_press(tab, middle(tab.bounding_box(entry("Four Large Families"))))
  expect tab.address() == "/?case=7" and notes(tab) == "C3 trampled, D3 trampled"
  if each(false, true) { tab.reload() }
  expect notes(tab) == "C3 trampled, D3 trampled"

  wait(1s)
  for name in ["A5", "B5", "C5"] {
    tab.click(plot(name))
    wait(150ms)
  }

  expect trampled(tab) == "C3 D3 A5 B5 C5"
}

test "a double tap on Suppose shades nothing, though it brings the garden under the finger" {
  tab = large_phone.open("1")
  scroll(tab, 2000.0)
  tab.tap(css(".roll [aria-label^='Bess']"))
  wait(1s)
  Pointer.finger.double_press(tab, middle(tab.bounding_box("Suppose reliable")))
  expect notes(tab) == "Bess reliable in pencil"
  expect cross_examination(tab)[1].starts_with("No rule is broken")

  wait(1s)
  tab.tap(plot("A1"))
  expect notes(tab) == "A1 trampled in pencil, Bess reliable in pencil"
}

test "a double tap on Next case leaves that case unbegun" {
  tab = large_phone.open("1")
  trample(tab, first_answer)
  tab.click("Rest your case")
  scroll(tab, middle(tab.bounding_box("Next case")).y - 300.0)
  wait(1s)
  Pointer.finger.double_press(tab, middle(tab.bounding_box("Next case")))
  expect tab.address() == "/?case=2" and notes(tab) == ""
  tab.click("Cases")
  expect tab.texts(entry("Coleslaw")) == ["A Matter of Coleslaw No. 2"]
}

// A hand wanders a little between the halves of a double press.
fn press_twice(tab: BrowserTab, pointer: Pointer, at: Place) {
  pointer.press(tab, at)
  wait(300ms)
  pointer.press(tab, Place { x: at.x + 10.0, y: at.y + 6.0 })
}

test "wherever a button is on a phone's screen, a double press does just what one press does" {
  set_time_limit(240s)
  (pointer, button, before) = each(
    (Pointer.mouse, "Suppose reliable", "Bess"),
    (Pointer.finger, "Suppose mistaken", "Bess"),
    (Pointer.mouse, "Show me", "Ask for a hint"),
    (Pointer.finger, "Show me", "Ask for a hint"),
  )

  tab = large_phone.open("12")
  for height in [30.0, 120.0, 210.0, 300.0, 390.0] {
    var screens = List<Text>()
    for is_double in [false, true] {
      tab.visit("/?case=12")
      tab.press_in(if before == "Bess" { witness("Bess") } else { before }, "enter")
      scroll(tab, middle(tab.bounding_box(button)).y - height)
      at = middle(tab.bounding_box(button))
      if is_double { press_twice(tab, pointer, at) } else { pointer.press(tab, at) }
      screens.push(tab.screen())
      tab.press_in("Start over", "enter")
    }

    expect screens[1] == screens[0]
  }
}

// The list closes at a press on a case or outside it, and stays at a press on its own words.
test "a double press that closes the list of cases touches no plot or witness that was behind it" {
  set_time_limit(240s)
  (pointer, width, height) = each((Pointer.mouse, 1920, 950), (Pointer.finger, 390, 750))
  tab = Screen { width, height }.open("12")
  var closings = 0
  for nth, box in tab.bounding_boxes(css(".board button")) {
    if nth % 4 != 0 { continue }
    tab.visit("/?case=12")
    tab.press_in("Cases", "enter")
    press_twice(tab, pointer, middle(box))
    if tab.count(css("dialog")) > 0 { continue }
    closings += 1
    wait(1s)
    expect notes(tab) == "" and tab.count(css(".called")) == 0
  }

  expect closings >= 10
}

test "quick presses all count if they begin on a plot or a witness, or stay on one button" {
  set_time_limit(120s)
  pointer = each(Pointer.mouse, Pointer.finger)
  tab = large_phone.open("12")
  for target in [witness("Bess"), witness("Bess"), witness("Bess"), plot("C1"), plot("C1")] {
    pointer.press(tab, middle(tab.bounding_box(target)))
  }

  expect notes(tab) == "Bess mistaken"

  // These two presses are a few pixels apart, on either side of the line between two plots.
  box = tab.bounding_box(plot("D3"))
  press_twice(tab, pointer, Place { x: box.x - 5.0, y: middle(box).y })
  expect trampled(tab) == "C3 D3"
  pointer.double_press(tab, middle(tab.bounding_box("Undo")))
  expect notes(tab) == "Bess mistaken"

  // Nor does a button hold up a press somewhere else.
  for target in ["Spared", plot("G7")] { pointer.press(tab, middle(tab.bounding_box(target))) }
  expect notes(tab) == "G7 spared, Bess mistaken"
}

test "a press on Redo is ignored if it's just after one on Undo, and close by" {
  tab = desktop.open("1")
  trample(tab, "A1 B1 C1")
  (undo, redo) = (tab.bounding_box("Undo"), tab.bounding_box("Redo"))
  on_redo = Place { x: redo.x + 5.0, y: middle(redo).y }
  Pointer.mouse.press(tab, Place { x: undo.x + undo.width - 5.0, y: middle(undo).y })
  wait(150ms)
  Pointer.mouse.press(tab, on_redo)
  expect trampled(tab) == "A1 B1"
  wait(1s)
  Pointer.mouse.press(tab, on_redo)
  expect trampled(tab) == "A1 B1 C1"
}

test "two quick presses on Ask for a hint follow the hint" {
  tab = desktop.open("1")
  Pointer.mouse.double_press(tab, middle(tab.bounding_box("Ask for a hint")))
  expect notes(tab) == "Clara mistaken"
}
