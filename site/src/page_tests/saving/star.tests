// A case that has had a hint never earns a star at its first win.
import json
import test_tabs { css, open_tab, wait }
import ../../cases/answers { answer_to, first_answer }
import ../../play/archive { Win }
import ../helpers/case_list { stamps }
import ../helpers/player { follow_hint, plot, rest_on, trample, trample_by_key, trampled }
import ../helpers/stored { copy_saves, saved_archive }

with test_tabs

test "taking back a hint's move doesn't bring back the star" {
  tab = open_tab("/")
  follow_hint(tab)
  tab.click(each("Undo", "Start over"))
  if each(false, true) { tab.reload() }
  rest_on(tab, first_answer)
  expect stamps(tab) == ["not guilty"]
}

test "a case that's dropped from Adjourned still counts its hint" {
  tab = open_tab("/?case=petty-1")
  wait(1s)
  follow_hint(tab)
  tab.click("Start over")
  tab.click("Cases")
  expect tab.count(css(".adjourned")) == 0
  tab.reload()
  wait(1s)
  trample(tab, answer_to("petty-1"))
  tab.click("Rest your case")
  expect tab.texts(css(".verdict")) == ["Guilty! The trail leads to the sty."]

  expect saved_archive(tab).win(:sitting(:petty, 1)) == Win { verdict: :guilty, has_star: false }
}

test "a hint still counts, and shows, when its tab catches up with work that it had missed" {
  (tab, other) = (open_tab("/"), open_tab("/", browser: "other"))
  trample(other, "C1")
  copy_saves(from: other, to: tab, is_heard: false)
  tab.click("Ask for a hint")
  expect trampled(tab) == "C1"
  advice = tab.texts(css(".advice"))
  if each(false, true) { tab.reload() }
  rest_on(tab, "C2 D2 C3 D3 C4")
  expect stamps(tab) == ["not guilty"]
  expect advice
    == ["Bess Bramble says 0, but the view already has 1 trampled. So Bess is mistaken."]
}

test "a hint still counts when a tab that never knew of it saves the same case" {
  (tab, other) = (open_tab("/"), open_tab("/", browser: "other"))
  tab.click("Ask for a hint")
  trample(other, "C1")
  copy_saves(from: other, to: tab, is_heard: true)
  rest_on(tab, "C2 D2 C3 D3 C4")
  expect stamps(tab) == ["not guilty"]
}

test "a hint is saved, whatever another tab saves before or after it, heard or not" {
  (tab, other) = (open_tab("/"), open_tab("/", browser: "other"))
  trample_by_key(other, "C1")
  for turn in each("hint heard", "hint unheard", "heard hint", "unheard hint").words() {
    match turn {
      "hint" => tab.press("h")
      else => copy_saves(from: other, to: tab, is_heard: turn == "heard")
    }
  }

  tab.press_in(plot("C2"), each("t", "s"))
  expect saved_archive(tab).progress_on(:chapter(1)) is some(progress) and progress.has_had_hint
}
