// The keyboard shortcuts, and keys that are held down.
import test_tabs { css, open_tab, wait }
import ../../play/commands { commands }
import ../helpers/player { plot, spared, trample, trample_by_key, trampled }

with test_tabs

test "the shortcuts work with nothing focused, but not behind a dialog" {
  tab = open_tab("/")
  tab.press("b")
  trample(tab, "A1 B1")
  tab.press("ctrl+z")
  expect spared(tab) == "A1"

  tab.click("How to play")
  tab.press("ctrl+z")
  tab.press("escape")
  expect spared(tab) == "A1"
  tab.press("ctrl+shift+z")
  expect spared(tab) == "A1 B1"

  for _ in 0..6 { tab.press("h") }
  expect trampled(tab) == "C1 C2 C3 C4"
}

test "a shortcut does nothing to a case that's still loading" {
  tab = open_tab("/?case=petty-1")
  tab.press("h")
  expect tab.is_visible("Rounding up the witnesses…")
  wait(1s)
  expect tab.count(css(".board")) == 1 and tab.count(css(".advice")) == 0
}

test "a key that's held down shades its plot once" {
  tab = open_tab("/")
  tab.focus(plot("A1"))
  tab.key_down("t")
  tab.key_repeat("t")
  tab.key_up("t")
  expect trampled(tab) == "A1"
}

test "a key that's held down does just what one press does, apart from undo and redo" {
  shortcuts = commands.filter(it => it.id is not :undo | :redo).map(it => Text(it.keys))
  keys = shortcuts + ["t", "s"]
  key = keys[each(0..keys.size)]
  (pressed, held) = (open_tab("/"), open_tab("/", browser: "other"))
  pressed.press_in(plot("A1"), key)
  held.focus(plot("A1"))
  held.key_down(key)
  for _ in 0..3 {
    held.key_repeat(key)
    expect held.screen() == pressed.screen()
  }
}

test "undo and redo go on for as long as they're held" {
  tab = open_tab("/")
  trample_by_key(tab, "A1 B1 C1")
  tab.key_down("ctrl")
  tab.key_down("z")
  for _ in 0..2 { tab.key_repeat("z") }
  expect trampled(tab) == ""
  tab.key_up("z")
  tab.key_down("shift")
  tab.key_down("z")
  tab.key_repeat("z")
  expect trampled(tab) == "A1 B1"
}

test "holding H down shows one hint, and doesn't give the case away" {
  tab = open_tab("/")
  tab.key_down("h")
  for _ in 0..30 { tab.key_repeat("h") }
  tab.key_up("h")
  expect trampled(tab) == "" and tab.count(css(".advice")) == 1
}
