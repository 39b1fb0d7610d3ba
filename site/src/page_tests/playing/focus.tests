// Cross-examining by keyboard, and what becomes of the focus when a button goes.
import test_tabs { BrowserTab, css, open_tab }
import ../helpers/player { cross_examination, notes, plot, suppose, trample, witness }

with test_tabs

fn tab_to(tab: BrowserTab, target: Str, key: Str = "tab") {
  for _ in 0..40 {
    if tab.is_focused(target) { return }
    tab.press(key)
  }

  panic("{key} doesn't reach {target}")
}

fn press_keys(tab: BrowserTab, keys: Str) {
  for key in keys.words() { tab.press(key) }
}

test "a witness is cross-examined by keyboard alone" {
  set_time_limit(120s)
  tab = open_tab("/?case=12")
  tab_to(tab, witness("Bess"))
  tab.press("enter")
  tab_to(tab, "Suppose reliable")
  tab.press("enter")
  tab_to(tab, plot("A1"), key: "shift+tab")
  press_keys(tab, "right right t" + " down t".repeat(6))
  expect tab.is_disabled("Conclude")
  press_keys(tab, "up ".repeat(6) + "right right right t")
  expect cross_examination(tab)[1]
    == "That breaks a rule: Gert and Gus Gosling can’t both have miscounted."
  tab_to(tab, "Conclude")
  tab.press("space")
  expect notes(tab) == "Bess mistaken" and tab.is_focused(css(".cross-examination"))
  tab.press("ctrl+z")
  expect tab.count(css(".bed.pencil")) == 8 and tab.is_focused(css(".cross-examination"))
}

// A rule is broken, by the last move.
fn supposing_bess() -> BrowserTab {
  tab = open_tab("/")
  suppose(tab, "Bess", "reliable")
  trample(tab, "C1")
  tab
}

test "a button that's pressed twice, or held, makes one move and leaves the focus beside it" {
  set_time_limit(120s)
  (button, expected) = each(
    ("Suppose reliable", "Bess reliable in pencil"),
    ("Suppose mistaken", "Bess mistaken in pencil"),
    ("Withdraw", ""),
    ("Keep", "C1 trampled, Bess reliable"),
    ("Conclude", "Bess mistaken"),
  )

  tab = supposing_bess()
  if button.starts_with("Suppose") { tab.click("Withdraw") }
  if each(true, false) {
    tab.double_click(button)
  } else {
    tab.focus(button)
    tab.key_down("enter")
    for _ in 0..3 { tab.key_repeat("enter") }
    tab.key_up("enter")
  }

  expect notes(tab) == expected and tab.count(css(".cross-examination:focus-within")) == 1
}

test "the focus stays nearby when a shortcut or another tab takes its button away" {
  set_time_limit(120s)
  tab = supposing_bess()
  tab.press_in("Conclude", "ctrl+z")
  expect tab.is_disabled("Conclude") and tab.is_focused(css(".cross-examination"))
  tab.press_in("Keep", "ctrl+z")
  expect tab.is_focused(css(".cross-examination"))
  tab.press_in("Reliable", "ctrl+shift+z")
  expect tab.is_disabled("Reliable") and tab.is_focused(css(".stand"))

  tab.focus("Withdraw")
  other = open_tab("/")
  other.click("Keep")
  expect tab.is_focused(css(".cross-examination"))
}

test "the focus stays nearby when Undo, Redo or Start over has nothing more to do" {
  tab = open_tab("/")
  suppose(tab, "Bess", "reliable")
  for button in ["Undo", "Redo", "Start over"] {
    tab.press_in(button, "enter")
    expect tab.is_disabled(button) and tab.is_focused(css(".history"))
  }
}

test "Show me takes the focus to the supposition, or leaves it with the court if the hint goes" {
  tab = open_tab("/?case=12")
  tab.press_in("Ask for a hint", "enter")
  tab_to(tab, "Show me")
  (key, place) = each(("enter", ".cross-examination"), ("h", ".bench"))
  tab.press(key)
  expect tab.is_focused(css(place))
}
